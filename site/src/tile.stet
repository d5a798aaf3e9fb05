// One square of the bingo card.
import icons { Icon }
import ../../src/tiles { Tile }
import ./finishes
import ./ideas
import ./limit_words { BriefLimits }

pub view SquareTile(tile: Tile, ...button) {
  live square = tile.square
  live flag = finishes.flag_words(tile)

  // The chosen children's mascots would make it hard to see who did an approved square.
  live shows_limits = @square.stage is not :approved
  live limits = if @shows_limits { limit_words.in_full_if_any(tile.terms) } else { none }
  live notes = [@flag, @limits].filter_map(words => words)
  live is_missed = @square.stage is :open and tile.terms.timing is :too_late

  <button
    class="plain tile tile-{@square.stage.name} mascot-{@square.child?.mascot.name else "none"}"
    class.winning={tile.is_in_won_line}
    class.glowing={@flag is not none}
    class.dimmed={tile.is_locked or @is_missed}
    aria-description={if not @notes.is_empty() { @notes.join(" · ") }}
    aria-label="{@square.chore}: {stage_words(tile)}"
    ...
  >
    <span class="picture">{ideas.chore_emoji(@square.chore)}</span>
    <span class="chore">{@square.chore}</span>
    if @shows_limits {
      <BriefLimits limits={tile.terms.limits} children={tile.terms.chosen}/>
    }
    if tile.is_locked { <span class="lock"><Icon name={icons.lock}/></span> }
    if @is_missed { <span class="missed">"Missed"</span> }
    if @square.child is some(child) {
      <span class="stamp">{child.mascot.emoji}</span>
      <span class="who">
        match @square.stage {
          :approved => <Icon name={icons.check}/>
          :ready => <Icon name={icons.hourglass}/>
          :sent_back => <Icon name={icons.undo_2}/>
          else => <Icon name={icons.hand}/>
        }
        <span class="wide-only">{stage_words(tile)}</span>
        <span class="narrow-only">{child.name}</span>
      </span>
    }
    if @flag is some(words) { <span class="flag">{words}</span> }
  </button>
}

pub fn stage_words(tile: Tile) -> Text {
  name = tile.square.child?.name else ""
  match tile.square.stage {
    :open => free_words(tile)
    :claimed => "{name} is on it"
    :ready => "{name} is ready"
    :sent_back => "Back to {name}"
    :approved => "{name} did it"
  }
}

fn free_words(tile: Tile) -> Text {
  match tile.terms.timing {
    :other_week => "Not claimed"
    :too_late => "Missed"
    _ if limit_words.has_no_child(tile.terms.limits, tile.terms.chosen) => "Nobody can claim it"
    :later => "Not today"
    :today if tile.is_locked => "For someone else"
    :today => "Up for grabs"
  }
}
