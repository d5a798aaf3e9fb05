// The squares that are waiting for the viewer, whichever week they're from.
import ../../src/weeks { Week }
import ./finishes { Stakes }
import ./move_buttons { MoveButtons }
import ./square_dialog { SquareSummary }
import ./week_words

pub view InHand(week: Week) {
  live can_claim = week.board?.tiles.any(tile => tile.moves.has(:claim)) else false
  live has_locks = week.board?.tiles.any(tile => tile.is_locked) else false

  if week.in_hand.is_empty() and not @can_claim { return }
  <section class="panel in-hand">
    <h2>
      if week.is_parent { "Ready to check" } else { "Your square" }
    </h2>
    if week.in_hand.is_empty() {
      which = if @has_locks { "without a lock" } else { "on the board" }
      <p class="muted">"Tap any free square {which} to make it yours."</p>
    }
    for tile in week.in_hand key (tile.square.week, tile.square.position, tile.square.stage) {
      <div class="held">
        <SquareSummary chosen={tile}/>
        if tile.square.week != week.monday {
          <a href="/week/{tile.square.week}">"From {week_words.dates_of(tile.square.week)}"</a>
        }
        <Stakes tile={tile} is_parent={week.is_parent}/>
        if tile.square.stage is :ready and not week.is_parent {
          <p class="muted">"Nice work! Now a parent has to check it."</p>
        }
        <MoveButtons tile={tile} is_parent={week.is_parent}/>
      </div>
    }
  </section>
}
