// What opens when someone taps a square.
import icons { Icon }
import widgets/dialog
import widgets/relative_time { RelativeTime }
import ../../src/tiles { Tile }
import ./finishes { Stakes }
import ./ideas
import ./limit_words
import ./move_buttons { MoveButtons }
import ./tile { stage_words }

pub view SquareDialog(chosen: Tile, is_parent: Bool, on.close) {
  <dialog.Dialog aria-label={chosen.square.chore} on.close={on.close()}>
    <div class="stack">
      <SquareSummary chosen={chosen}/>
      <Stakes tile={chosen} is_parent={is_parent}/>
      if chosen.why_not is some(reason) { <p class="muted">{reason}</p> }
      <MoveButtons tile={chosen} is_parent={is_parent} on.moved={on.close()}/>
    </div>
    <button class="ghost icon close" aria-label="Close" on.click={on.close()}>
      <Icon name={icons.x}/>
    </button>
  </dialog.Dialog>
}

pub view SquareSummary(chosen: Tile) {
  square = chosen.square

  <div class="summary">
    <span
      class="picture mascot-{square.child?.mascot.name else "none"}"
      class.taken={square.child is not none}
      aria-hidden="true"
    >
      {ideas.chore_emoji(square.chore)}
    </span>
    <div>
      <h3>{square.chore}</h3>
      <p class="muted">
        {stage_words(chosen)}
        if square.since is some(at) { " · " <RelativeTime at={at} is_past={true}/> }
      </p>
      if limit_words.in_full_if_any(chosen.terms) is some(words) { <p class="limits">{words}</p> }
    </div>
  </div>
  if not square.note.is_blank() { <p class="alert warning note">"“{square.note}”"</p> }
}
