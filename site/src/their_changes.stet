// What the planner says when another parent has saved the board meanwhile.
import ../../src/shown { ShownChild }
import ./limit_words
import ./plan_merge { Entry }
import ./typed_plan { Part }

pub view TheirChanges(changes: List<Entry>, children: List<ShownChild>, ...div) {
  <div class="alert warning their-changes" role="alert" tabindex="-1" ...>
    <p>
      "That wasn't saved, because another parent changed the board while you were editing. "
      "Check their changes, and save again."
    </p>
    <Entries entries={changes} children={children}/>
  </div>
}

pub view Clash(
  part: Part,
  undone: List<Entry>,
  children: List<ShownChild>,
  on.keep_mine,
  on.use_theirs,
) {
  <div class="alert danger clash" role="group" aria-label={part.label}>
    <p>
      "{part.label}: This changed while you were editing."
      if not undone.is_empty() { " Keeping yours would undo what they saved:" }
    </p>
    <Entries entries={undone} children={children}/>
    <div class="row">
      <button type="button" on.click={on.keep_mine()}>"Keep mine"</button>
      <button type="button" on.click={on.use_theirs()}>"Use theirs"</button>
    </div>
  </div>
}

view Entries(entries: List<Entry>, children: List<ShownChild>) {
  if entries.is_empty() { return }
  <ul>
    for at, entry in entries key at {
      <li>
        match entry {
          :size(side) => "Size: {side} × {side}"
          :chore(
            place, chore,
          ) => "{place}: “{chore.text}”. {limit_words.in_full(chore.limits, children)}"
          :treat(line, treat) => "Treat for {line}: “{treat}”"
        }
      </li>
    }
  </ul>
}
