// Brings another parent's saved changes into a plan that's being edited. `base` is the saved plan
// as far as `mine` has taken it in, and `theirs` is the saved plan as it is now.
import ../../share/grid { Side }
import ./typed_plan { Part, TypedChore, TypedPlan }

// Returns a list with both parents' changes, or none if they can't both be kept.
fn merged<T: Equal + Copy + Owned>(base: List<T>, mine: List<T>, theirs: List<T>) -> List<T>? {
  spec is_aligned = mine.size == base.size and theirs.size == base.size
  claim if result is some(both) and is_aligned {
    both.size == base.size and every at, item in both {
      (item == theirs[at] or theirs[at] == base[at])
        and (item == mine[at] or mine[at] == base[at])
        and (item == mine[at] or item == theirs[at])
    }
  }

  claim if is_aligned {
    (result is none) == any at, was in base {
      mine[at] != was and theirs[at] != was and mine[at] != theirs[at]
    }
  }

  claim if result is some(both) and not is_aligned {
    (both == theirs or theirs == base) and (both == mine or mine == base)
  }

  if theirs == base { return mine }
  if mine == base or mine == theirs { return theirs }
  if mine.size != base.size or theirs.size != base.size { return none }
  for at, was in base {
    if mine[at] != was and theirs[at] != was and mine[at] != theirs[at] { return none }
  }

  List.filled_by(base.size, at => if mine[at] == base[at] { theirs[at] } else { mine[at] })
}

// Takes in each list that can be merged. `base` stays behind in one that can't.
pub fn take_in(edit base: TypedPlan, edit mine: TypedPlan, theirs: TypedPlan) {
  if mine.side != base.side and mine.side != theirs.side { return }
  (base.side, mine.side) = (theirs.side, theirs.side)
  if merged(base.chores, mine.chores, theirs.chores) is some(both) {
    (base.chores, mine.chores) = (theirs.chores, both)
  }

  if merged(base.treats, mine.treats, theirs.treats) is some(both) {
    (base.treats, mine.treats) = (theirs.treats, both)
  }
}

// The lists that haven't been taken in.
pub fn clashes(base: TypedPlan, theirs: TypedPlan) -> List<Part> {
  Part.all.filter(part => match part {
    :chores => base.chores != theirs.chores
    :treats => base.treats != theirs.treats
  })
}

// What a plan has in one place. A square or a line is named alike at every size.
pub type Entry = size(Side) | chore(place: Text, chore: TypedChore) | treat(line: Text, treat: Text)

fn entries_of(plan: TypedPlan, part: Part) -> List<Entry> {
  var entries: List<Entry> = [:size(plan.side)]
  if part is :chores and plan.side_of_chores() is some(side) {
    for at, chore in plan.chores { entries.push(:chore(grid.square_name(side, at), chore)) }
  }

  if part is :treats and plan.side_of_treats() is some(side) {
    for line, treat in plan.treats { entries.push(:treat(grid.line_name(side, line), treat)) }
  }

  entries
}

pub fn changes(before: TypedPlan, after: TypedPlan, part: Part) -> List<Entry> {
  earlier = entries_of(before, part)
  entries_of(after, part).filter(entry => not earlier.has(entry))
}

// The saved changes that keeping this list of mine would undo.
pub fn undone(base: TypedPlan, mine: TypedPlan, theirs: TypedPlan, part: Part) -> List<Entry> {
  kept = entries_of(mine, part)
  changes(base, theirs, part).filter(entry => not kept.has(entry))
}

// The changes since `told`, apart from those that a question lists.
pub fn news(told: TypedPlan, base: TypedPlan, mine: TypedPlan, theirs: TypedPlan) -> List<Entry> {
  asked = Part.all.flat_map(part => undone(base, mine, theirs, part))
  var found = List<Entry>()
  for entry in Part.all.flat_map(part => changes(told, theirs, part)) {
    if not (asked.has(entry) or found.has(entry)) { found.push(entry) }
  }

  found
}
