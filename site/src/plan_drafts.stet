// Reading and editing the planner form's draft. What can displace words returns them.
import editing { Draft }
import ../../share/chore_limits { Limits }
import ../../src/plans { Plan, PlannedChore, Planning }
import ./ideas
import ./plan_merge
import ./typed_plan { Part, TypedChore, TypedPlan, laid_out }

pub fn typed_in(draft: Draft<Plan>) -> TypedPlan {
  TypedPlan {
    side: draft.side.value() else 3,
    chores: draft.chores.map(chore => TypedChore {
      text: chore.text.text(),
      limits: limits_in(chore),
    }),
    treats: draft.treats.map(treat => Text(treat.text())),
  }
}

pub fn limits_in(chore: Draft<PlannedChore>) -> Limits {
  chore.limits.value() else panic("limits are only ever set whole")
}

pub fn starting_point(planning: Planning) -> TypedPlan {
  planning.plan.map(plan => TypedPlan(plan)) else laid_out(planning.previous?.side else 3, [])
}

fn displaced(before: TypedPlan, after: TypedPlan) -> List<Text> {
  before.words().filter(text => not after.words().has(text))
}

pub fn retype(edit draft: Draft<Plan>, typed: TypedPlan) -> List<Text> {
  replaced = displaced(typed_in(draft), typed)
  draft.side.set(typed.side)
  draft.chores.clear()
  for chore in typed.chores {
    edit added = draft.chores.add()
    editing.enter(edit added.text, chore.text)
    added.limits.set(chore.limits)
  }

  draft.treats.clear()
  for treat in typed.treats { editing.enter(edit draft.treats.add(), treat) }
  replaced
}

// Those of the replaced words that a parent would have to think of again.
pub fn lost_words(draft: Draft<Plan>, replaced: [Text], planning: Planning) -> List<Text> {
  var at_hand = typed_in(draft).words() + (ideas.chores + ideas.treats).map(idea => idea.text)
  if planning.plan is some(saved) { at_hand += TypedPlan(saved).words() }
  if planning.previous is some(previous) { at_hand += TypedPlan(previous).words() }
  var lost = List<Text>()
  for text in replaced {
    if not (text.is_blank() or at_hand.has(text) or lost.has(text)) { lost.push(text) }
  }

  lost
}

pub fn use_theirs(edit draft: Draft<Plan>, part: Part, theirs: TypedPlan) -> List<Text> {
  chosen = typed_in(draft).with_part(part, theirs)
  typed = laid_out(theirs.side, [chosen, theirs])
  _ = retype(edit draft, typed)
  displaced(chosen, typed)
}

// Keeps the draft fit to save, whatever the rest of the family has done meanwhile.
pub fn keep_up(edit draft: Draft<Plan>, edit base: TypedPlan, planning: Planning) -> List<Text> {
  saved = TypedPlan(planning.plan else return [])
  var mine = typed_in(draft)
  if not planning.fixed_chores.is_empty() { mine.side = saved.side }
  plan_merge.take_in(edit base, edit mine, saved)
  var typed = laid_out(mine.side, [mine, saved])

  // The field of a claimed chore or a won treat is disabled, so whatever was typed or shuffled
  // there has to be put back.
  for at in planning.fixed_chores {
    typed.chores.swap(at, moved_to(typed.chores, saved.chores, at))
    typed.chores[at] = saved.chores[at]
    if base.chores.size == saved.chores.size { base.chores[at] = saved.chores[at] }
  }

  for line in planning.fixed_treats { typed.treats[line] = saved.treats[line] }
  if typed != typed_in(draft) { _ = retype(edit draft, typed) }
  displaced(mine, typed)
}

// Where the chore that's saved at `at` is among the typed ones, or else `at`. Two chores may differ
// only in their limits, so one that matches in those too is the best guess.
fn moved_to(typed: [TypedChore], saved: [TypedChore], at: Size) -> Size {
  places =
    [at] + List.filled_by(typed.size, other => other).filter(other => typed[other] != saved[other])
  places.first_where(other => typed[other] == saved[at])
    else places.first_where(other => typed[other].text == saved[at].text)
    else at
}
