// Merging two parents' lists, and saying how two plans differ. plan_state.stet decides when.
import ../../share/grid { Side }
import ./typed_plan { Part, TypedChore, TypedPlan }

// Returns a list with both parents' changes, or none if they can't both be kept. `base` is the
// list that each began from.
pub fn merged<T: Equal + Copy + Owned>(base: List<T>, mine: List<T>, theirs: List<T>) -> List<T>? {
  spec is_aligned = mine.size == base.size and theirs.size == base.size
  claim if result is some(both) and is_aligned {
    both.size == base.size and every at, item in both {
      (item == theirs[at] or theirs[at] == base[at])
        and (item == mine[at] or mine[at] == base[at])
        and (item == mine[at] or item == theirs[at])
    }
  }

  claim if is_aligned {
    (result is none) == any at, was in base {
      mine[at] != was and theirs[at] != was and mine[at] != theirs[at]
    }
  }

  claim if result is some(both) and not is_aligned {
    (both == theirs or theirs == base) and (both == mine or mine == base)
  }

  if theirs == base { return mine }
  if mine == base or mine == theirs { return theirs }
  if mine.size != base.size or theirs.size != base.size { return none }
  for at, was in base {
    if mine[at] != was and theirs[at] != was and mine[at] != theirs[at] { return none }
  }

  List.filled_by(base.size, at => if mine[at] == base[at] { theirs[at] } else { mine[at] })
}

// What a plan has in one place. A square or a line is named alike at every size.
pub type Entry = size(Side) | chore(place: Text, chore: TypedChore) | treat(line: Text, treat: Text)

pub fn entries_of(plan: TypedPlan, part: Part) -> List<Entry> {
  var entries: List<Entry> = [:size(plan.side)]
  if part is :chores and plan.side_of_chores() is some(side) {
    for at, chore in plan.chores { entries.push(:chore(grid.square_name(side, at), chore)) }
  }

  if part is :treats and plan.side_of_treats() is some(side) {
    for line, treat in plan.treats { entries.push(:treat(grid.line_name(side, line), treat)) }
  }

  entries
}

pub fn changes(before: TypedPlan, after: TypedPlan, part: Part) -> List<Entry> {
  earlier = entries_of(before, part)
  entries_of(after, part).filter(entry => not earlier.has(entry))
}
