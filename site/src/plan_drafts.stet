// Reading and rewriting the draft that the planner's form edits.
import editing { Draft }
import ../../share/chore_limits { Limits }
import ../../src/plans { Plan, PlannedChore }
import ./typed_plan { TypedChore, TypedPlan }

pub fn typed_in(draft: Draft<Plan>) -> TypedPlan {
  TypedPlan {
    side: draft.side.value() else 3,
    chores: draft.chores.map(chore => TypedChore {
      text: chore.text.text(),
      limits: limits_in(chore),
    }),
    treats: draft.treats.map(treat => Text(treat.text())),
  }
}

pub fn limits_in(chore: Draft<PlannedChore>) -> Limits {
  chore.limits.value() else panic("limits are only ever set whole")
}

pub fn retype(edit draft: Draft<Plan>, typed: TypedPlan) {
  draft.side.set(typed.side)
  draft.chores.clear()
  for chore in typed.chores {
    edit added = draft.chores.add()
    editing.enter(edit added.text, chore.text)
    added.limits.set(chore.limits)
  }

  draft.treats.clear()
  for treat in typed.treats { editing.enter(edit draft.treats.add(), treat) }
}
