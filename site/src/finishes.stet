// What the page says about the squares that would finish a line.
import locale
import ../../share/grid
import ../../src/tiles { Finish, Tile, Winners }
import ./ideas
import ./line_icon { LineIcon }

pub fn who_words(winners: Winners) -> Text {
  match winners {
    :anyone | :anyone_picks => "anyone"
    :only(names) if names.is_empty() => "another child"
    :only(names) => locale.list(names, :disjunction)
  }
}

// The few words that fit on a highlighted square.
pub fn flag_words(tile: Tile) -> Text? {
  winners = try tile.best_winners
  if tile.square.child is not none and tile.finishes.any(finish => finish.would_win == true) {
    return "Bingo next!"
  }

  match winners {
    :anyone => "Anyone wins!"
    :anyone_picks => "Pick a treat!"
    :only(_) => "Needs {who_words(winners)}"
  }
}

pub view OneToGo(tiles: List<Tile>, on.choose: Size) {
  <section class="panel one-to-go">
    <h2>"One square to go"</h2>
    if tiles.all(tile => tile.finishes.is_empty()) {
      <p class="muted">
        "A line wins when it's all done and at least two children helped. Squares glow when they would finish one."
      </p>
    }
    for tile in tiles key tile.square.position {
      for finish in tile.finishes {
        <button class="plain finish" on.click={on.choose(tile.square.position)}>
          <LineIcon side={finish.side} line={finish.line}/>
          <span>
            <b>"{finish.treat} {ideas.treat_emoji(finish.treat)}"</b>
            <small>{condition_words(tile, finish)}</small>
          </span>
        </button>
      }
    }
  </section>
}

fn condition_words(tile: Tile, finish: Finish) -> Text {
  if tile.square.child is some(holder) and finish.would_win == true {
    return "once {holder.name}'s “{tile.square.chore}” is approved"
  }

  "if {who_words(finish.winners)} does “{tile.square.chore}”"
}

// What's at stake on one square.
pub view Stakes(tile: Tile, is_parent: Bool) {
  for finish in tile.finishes {
    <p class="stake" class.lost={finish.would_win == false}>
      <LineIcon side={finish.side} line={finish.line}/>
      <span>{stake_words(tile, finish, is_parent)}</span>
    </p>
  }
}

fn stake_words(tile: Tile, finish: Finish, is_parent: Bool) -> Text {
  line = grid.line_name(finish.side, finish.line)
  needs: Text = "To win “{finish.treat}”, {who_words(finish.winners)} has to do this."
  is_viewers = not is_parent and not tile.moves.is_empty()
  child = if is_viewers { "You" } else { tile.square.child?.name else "" }
  match finish.would_win {
    some(true) => "This finishes {line}, and wins “{finish.treat}”!"
    some(false) => "{child} did the rest of {line} alone. {needs}"
    none if finish.winners is :anyone => "Anyone who does this wins “{finish.treat}”."
    none => needs
  }
}
