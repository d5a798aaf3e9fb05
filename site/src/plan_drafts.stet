// The planner's shortcuts, each of which edits the form's draft.
import editing { Draft }
import random
import ../../share/grid { Side }
import ../../src/plans { Plan, Planning }
import ./ideas { Idea }

// What's in the fields, which may be blank or too long.
data Typed { chores: List<Text>, treats: List<Text> }

fn typed_in(draft: Draft<Plan?>) -> Typed {
  Typed {
    chores: draft.chores.map(chore => Text(chore.text())),
    treats: draft.treats.map(treat => Text(treat.text())),
  }
}

fn retype(edit draft: Draft<Plan?>, typed: Typed) {
  draft.chores.clear()
  for chore in typed.chores { editing.enter(edit draft.chores.add(), chore) }
  draft.treats.clear()
  for treat in typed.treats { editing.enter(edit draft.treats.add(), treat) }
}

// Keeps each chore and treat where it is, as far as the new size has room for it.
pub fn resize(edit draft: Draft<Plan?>, side: Side) {
  (typed, was) = (typed_in(draft), draft.side.value() else side)
  chores = grid.positions(side).map(at => {
    (row, column) = (at / side, at % side)
    Text(if column < was { typed.chores.get(row * was + column) else "" } else { "" })
  })

  treats = grid.lines(side).map(line => {
    same = grid.lines(was).first_where(it => grid.direction(was, it) == grid.direction(side, line))
    Text(if same is some(at) { typed.treats.get(at) else "" } else { "" })
  })

  draft.side.set(side)
  retype(edit draft, Typed { chores, treats })
}

pub fn fill_blanks(edit draft: Draft<Plan?>, seed: u64) {
  var typed = typed_in(draft)
  fill_from(edit typed.chores, ideas.chores, seed)
  fill_from(edit typed.treats, ideas.treats, seed)
  retype(edit draft, typed)
}

fn fill_from(edit texts: List<Text>, among: [Idea], seed: u64) {
  var unused = among.filter(idea => not texts.has(idea.text)), dice = random.new(seed)
  dice.shuffle(edit unused)
  for edit text in texts {
    if text.is_blank() and unused.pop() is some(idea) { text = idea.text }
  }
}

pub fn shuffle(edit draft: Draft<Plan?>, seed: u64) {
  var typed = typed_in(draft), dice = random.new(seed)
  dice.shuffle(edit typed.chores)
  retype(edit draft, typed)
}

// A child may claim a square while a parent is editing. Its field is then disabled, so whatever was
// typed or shuffled there has to be put back for them.
pub fn restore_fixed(edit draft: Draft<Plan?>, planning: Planning) {
  saved = planning.plan else return
  if planning.fixed_chores.is_empty() { return }

  // If another parent resized the board, the draft may have their size with this one's fields.
  fits = draft.chores.size == saved.chores.size and draft.treats.size == saved.treats.size
  if not fits { resize(edit draft, saved.side) }

  var typed = typed_in(draft)
  for at in planning.fixed_chores {
    moved_to = grid.positions(saved.side).first_where(other => {
      typed.chores[other] == saved.chores[at] and typed.chores[other] != saved.chores[other]
    })

    if typed.chores[at] != saved.chores[at] and moved_to is some(other) {
      typed.chores.swap(at, other)
    }

    typed.chores[at] = saved.chores[at]
  }

  for line in planning.fixed_treats { typed.treats[line] = saved.treats[line] }
  if typed != typed_in(draft) { retype(edit draft, typed) }
}
