// One square of the bingo card.
import icons { Icon }
import ../../src/tiles { Tile }
import ./finishes
import ./ideas

pub view SquareTile(tile: Tile, ...button) {
  live square = tile.square
  live flag = finishes.flag_words(tile)

  <button
    class="plain tile tile-{@square.stage.name} mascot-{@square.child?.mascot.name else "none"}"
    class.winning={tile.is_in_won_line}
    class.glowing={@flag is not none}
    aria-description={@flag}
    aria-label="{@square.chore}: {stage_words(tile)}"
    ...
  >
    <span class="picture">{ideas.chore_emoji(@square.chore)}</span>
    <span class="chore">{@square.chore}</span>
    if @square.child is some(child) {
      <span class="stamp">{child.mascot.emoji}</span>
      <span class="who">
        match @square.stage {
          :approved => <Icon name={icons.check}/>
          :ready => <Icon name={icons.hourglass}/>
          :sent_back => <Icon name={icons.undo_2}/>
          else => <Icon name={icons.hand}/>
        }
        <span class="wide-only">{stage_words(tile)}</span>
        <span class="narrow-only">{child.name}</span>
      </span>
    }
    if @flag is some(words) { <span class="flag">{words}</span> }
  </button>
}

pub fn stage_words(tile: Tile) -> Text {
  name = tile.square.child?.name else ""
  match tile.square.stage {
    :open if tile.is_this_week => "Up for grabs"
    :open => "Not claimed"
    :claimed => "{name} is on it"
    :ready => "{name} is ready"
    :sent_back => "Back to {name}"
    :approved => "{name} did it"
  }
}
