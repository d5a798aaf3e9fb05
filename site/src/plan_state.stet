// How the planner follows the saved plan while a parent edits, and when it stops a save.
//
// `mine` is the plan in the form's draft, and `theirs` is the saved plan, which another parent may
// change at any time. A PlanState holds two earlier versions of `theirs`, and a save only goes
// through once both have caught up with it.
import editing { Draft }
import ../../src/plans { Plan, Planning }
import ./ideas
import ./plan_drafts { typed_in }
import ./plan_merge { Entry }
import ./typed_plan { Part, TypedChore, TypedPlan, laid_out }

pub type PlanState {
  base: TypedPlan,                         // `theirs`, as far as `mine` has taken it in
  told: TypedPlan,                         // `theirs`, as far as this parent has been shown it
  pub readonly news: List<Entry>? = none,  // what the last stopped press showed, if there was one
  displaced: List<Text> = [],              // the words that have been pushed off the board
}

// The saved plan, or else a blank one that's the size of the last board.
pub fn starting_point(planning: Planning) -> TypedPlan {
  planning.plan.map(plan => TypedPlan(plan)) else laid_out(planning.previous?.side else 3, [])
}

pub fn PlanState.new(opened: TypedPlan) -> PlanState { PlanState { base: opened, told: opened } }

pub fn PlanState.has_changes(self, mine: TypedPlan) -> Bool { mine != @base }

// ## Pressing Save

pub fn PlanState.may_save(self, theirs: TypedPlan) -> Bool { @told == theirs and @base == theirs }

// A press that's stopped shows the other parent's changes, so `told` catches up. If a list clashes,
// `base` doesn't, and each press is stopped until that has been answered.
pub fn PlanState.stop_save(edit self, mine: TypedPlan, theirs: TypedPlan) {
  // The question about a clash lists these itself.
  asked = Part.all.flat_map(part => @undone(mine, theirs, part))
  var unseen = List<Entry>()
  for entry in Part.all.flat_map(part => plan_merge.changes(@told, theirs, part)) {
    if not (asked.has(entry) or unseen.has(entry)) { unseen.push(entry) }
  }

  (@news, @told) = (unseen, theirs)
}

// The lists that couldn't be taken in.
pub fn PlanState.clashes(self, theirs: TypedPlan) -> List<Part> {
  Part.all.filter(part => match part {
    :chores => @base.chores != theirs.chores
    :treats => @base.treats != theirs.treats
  })
}

// The saved changes that keeping this list of mine would undo.
pub fn PlanState.undone(self, mine: TypedPlan, theirs: TypedPlan, part: Part) -> List<Entry> {
  kept = plan_merge.entries_of(mine, part)
  plan_merge.changes(@base, theirs, part).filter(entry => not kept.has(entry))
}

// Their list counts as taken in, though none of it is.
pub fn PlanState.keep_mine(edit self, theirs: TypedPlan, part: Part) {
  @base = @base.with_part(part, theirs)
}

// The two lists then agree, so `keep_up` takes theirs in.
pub fn PlanState.use_theirs(edit self, edit draft: Draft<Plan>, theirs: TypedPlan, part: Part) {
  chosen = typed_in(draft).with_part(part, theirs)
  fitted = laid_out(theirs.side, [chosen, theirs])
  @note_displaced(chosen, fitted)
  plan_drafts.retype(edit draft, fitted)
}

// ## Following the saved plan

// Keeps the draft fit to save, whatever the rest of the family has done. This runs after every
// change to the draft or to what's saved.
pub fn PlanState.keep_up(edit self, edit draft: Draft<Plan>, planning: Planning) {
  theirs = TypedPlan(planning.plan else return)
  var mine = typed_in(draft)

  // A board that the children have begun keeps its size.
  if not planning.fixed_chores.is_empty() { mine.side = theirs.side }
  @take_in(edit mine, theirs)

  var fitted = laid_out(mine.side, [mine, theirs])
  @put_back_fixed(edit fitted, theirs, planning)
  @note_displaced(mine, fitted)
  if fitted != typed_in(draft) { plan_drafts.retype(edit draft, fitted) }

  // A parent with no changes of their own has nothing to check before they save.
  if not @has_changes(fitted) { @told = @base }
}

// Takes in each of their lists that can be merged, and `base` stays behind in one that can't.
// Neither can be while this parent has chosen a different size.
fn PlanState.take_in(edit self, edit mine: TypedPlan, theirs: TypedPlan) {
  if mine.side != @base.side and mine.side != theirs.side { return }
  (@base.side, mine.side) = (theirs.side, theirs.side)
  if plan_merge.merged(@base.chores, mine.chores, theirs.chores) is some(both) {
    (@base.chores, mine.chores) = (theirs.chores, both)
  }

  if plan_merge.merged(@base.treats, mine.treats, theirs.treats) is some(both) {
    (@base.treats, mine.treats) = (theirs.treats, both)
  }
}

// The field of a claimed chore or a won treat is disabled, so whatever was typed or shuffled there
// has to be put back. Such a chore has then been taken in, even if the rest of its list clashes.
fn PlanState.put_back_fixed(
  edit self,
  edit mine: TypedPlan,
  theirs: TypedPlan,
  planning: Planning,
) {
  for at in planning.fixed_chores {
    mine.chores.swap(at, moved_to(mine.chores, theirs.chores, at))
    mine.chores[at] = theirs.chores[at]
    if @base.chores.size == theirs.chores.size { @base.chores[at] = theirs.chores[at] }
  }

  for line in planning.fixed_treats { mine.treats[line] = theirs.treats[line] }
}

// Where the chore that's saved at `at` is among the typed ones, or else `at`. Two chores may differ
// only in their limits, so one that matches in those too is the best guess.
fn moved_to(typed: [TypedChore], saved: [TypedChore], at: Size) -> Size {
  places =
    [at] + List.filled_by(typed.size, other => other).filter(other => typed[other] != saved[other])
  places.first_where(other => typed[other] == saved[at])
    else places.first_where(other => typed[other].text == saved[at].text)
    else at
}

// ## Displaced words

pub fn PlanState.use_shortcut(edit self, edit draft: Draft<Plan>, changed: TypedPlan) {
  @note_displaced(typed_in(draft), changed)
  plan_drafts.retype(edit draft, changed)
}

fn PlanState.note_displaced(edit self, before: TypedPlan, after: TypedPlan) {
  kept = after.words()
  @displaced += before.words().filter(text => not kept.has(text))
}

// Those of the displaced words that a parent would have to think of again.
pub fn PlanState.displaced_to_list(self, mine: TypedPlan, planning: Planning) -> List<Text> {
  var at_hand = mine.words() + (ideas.chores + ideas.treats).map(idea => idea.text)
  if planning.plan is some(saved) { at_hand += TypedPlan(saved).words() }
  if planning.previous is some(previous) { at_hand += TypedPlan(previous).words() }
  var listed = List<Text>()
  for text in @displaced {
    if not (text.is_blank() or at_hand.has(text) or listed.has(text)) { listed.push(text) }
  }

  listed
}
