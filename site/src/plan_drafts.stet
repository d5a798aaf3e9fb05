// The planner's shortcuts, each of which edits the form's draft. Those that can overwrite words
// return them.
import editing { Draft }
import random
import ../../share/chore_limits { Limits }
import ../../share/grid { Direction, Side }
import ../../src/plans { Plan, PlannedChore, Planning }
import ./ideas { Idea }
import ./plan_merge { Part, Typed, TypedChore }

pub fn typed_in(draft: Draft<Plan>) -> Typed {
  Typed {
    side: draft.side.value() else 3,
    chores: draft.chores.map(chore => TypedChore {
      text: chore.text.text(),
      limits: limits_in(chore),
    }),
    treats: draft.treats.map(treat => Text(treat.text())),
  }
}

pub fn limits_in(chore: Draft<PlannedChore>) -> Limits {
  chore.limits.value() else panic("limits are only ever set whole")
}

pub fn words_of(plan: Plan) -> Typed {
  Typed {
    side: plan.side,
    chores: plan.chores.map(it => TypedChore { text: it.text, limits: it.limits }),
    treats: plan.treats.map(it => Text(it)),
  }
}

pub fn starting_point(planning: Planning) -> Typed {
  planning.plan.map(words_of) else laid_out(planning.previous?.side else 3, [])
}

fn all_words(typed: Typed) -> List<Text> { typed.chores.map(chore => chore.text) + typed.treats }

fn displaced(before: Typed, after: Typed) -> List<Text> {
  all_words(before).filter(text => not all_words(after).has(text))
}

pub fn retype(edit draft: Draft<Plan>, typed: Typed) -> List<Text> {
  replaced = displaced(typed_in(draft), typed)
  draft.side.set(typed.side)
  draft.chores.clear()
  for chore in typed.chores {
    edit added = draft.chores.add()
    editing.enter(edit added.text, chore.text)
    added.limits.set(chore.limits)
  }

  draft.treats.clear()
  for treat in typed.treats { editing.enter(edit draft.treats.add(), treat) }
  replaced
}

// Those of the replaced words that a parent would have to think of again.
pub fn lost_words(draft: Draft<Plan>, replaced: [Text], planning: Planning) -> List<Text> {
  var at_hand = all_words(typed_in(draft)) + (ideas.chores + ideas.treats).map(idea => idea.text)
  if planning.plan is some(saved) { at_hand += all_words(words_of(saved)) }
  if planning.previous is some(previous) { at_hand += all_words(words_of(previous)) }
  var lost = List<Text>()
  for text in replaced {
    if not (text.is_blank() or at_hand.has(text) or lost.has(text)) { lost.push(text) }
  }

  lost
}

pub fn copy_from(edit draft: Draft<Plan>, plan: Plan) -> List<Text> {
  retype(edit draft, words_of(plan))
}

pub fn resize(edit draft: Draft<Plan>, side: Side) -> List<Text> {
  retype(edit draft, laid_out(side, [typed_in(draft)]))
}

// Gives each square and line the words from the first of `sources` that has that place.
fn laid_out(side: Side, sources: [Typed]) -> Typed {
  Typed {
    side,
    chores: grid.positions(side)
      .map(
        at => sources.filter_map(it => chore_at(it, at / side, at % side)).first()
          else TypedChore { text: "" }
      ),
    treats: grid.lines(side).map(
      line => Text(
        sources.filter_map(it => treat_for(it, grid.direction(side, line))).first() else ""
      )
    ),
  }
}

fn chore_at(typed: Typed, row: Int, column: Int) -> TypedChore? {
  side = try typed.side_of_chores()
  if row < side and column < side { typed.chores[row * side + column] } else { none }
}

fn treat_for(typed: Typed, direction: Direction) -> Text? {
  side = try typed.side_of_treats()
  typed.treats[try grid.lines(side).first_where(line => grid.direction(side, line) == direction)]
}

pub fn fill_blanks(edit draft: Draft<Plan>, seed: u64) {
  var typed = typed_in(draft)
  var texts = typed.chores.map(chore => chore.text)
  fill_from(edit texts, ideas.chores, seed)
  for at, text in texts { typed.chores[at].text = text }
  fill_from(edit typed.treats, ideas.treats, seed)
  _ = retype(edit draft, typed)
}

fn fill_from(edit texts: List<Text>, among: [Idea], seed: u64) {
  var unused = among.filter(idea => not texts.has(idea.text)), dice = random.new(seed)
  dice.shuffle(edit unused)
  for edit text in texts {
    if text.is_blank() and unused.pop() is some(idea) { text = idea.text }
  }
}

pub fn shuffle(edit draft: Draft<Plan>, seed: u64) {
  var typed = typed_in(draft), dice = random.new(seed)
  dice.shuffle(edit typed.chores)
  _ = retype(edit draft, typed)
}

pub fn use_theirs(edit draft: Draft<Plan>, part: Part, theirs: Typed) -> List<Text> {
  chosen = typed_in(draft).with_part(part, theirs)
  typed = laid_out(theirs.side, [chosen, theirs])
  _ = retype(edit draft, typed)
  displaced(chosen, typed)
}

// Keeps the draft fit to save, whatever the rest of the family has done meanwhile.
pub fn keep_up(edit draft: Draft<Plan>, edit base: Typed, planning: Planning) -> List<Text> {
  saved = words_of(planning.plan else return [])
  var mine = typed_in(draft)
  if not planning.fixed_chores.is_empty() { mine.side = saved.side }
  plan_merge.take_in(edit base, edit mine, saved)
  var typed = laid_out(mine.side, [mine, saved])

  // The field of a claimed chore or a won treat is disabled, so whatever was typed or shuffled
  // there has to be put back.
  for at in planning.fixed_chores {
    typed.chores.swap(at, moved_to(typed.chores, saved.chores, at))
    typed.chores[at] = saved.chores[at]
    if base.chores.size == saved.chores.size { base.chores[at] = saved.chores[at] }
  }

  for line in planning.fixed_treats { typed.treats[line] = saved.treats[line] }
  if typed != typed_in(draft) { _ = retype(edit draft, typed) }
  displaced(mine, typed)
}

// Where the chore that's saved at `at` is among the typed ones, or else `at`. Two chores may differ
// only in their limits, so one that matches in those too is the best guess.
fn moved_to(typed: [TypedChore], saved: [TypedChore], at: Size) -> Size {
  places =
    [at] + List.filled_by(typed.size, other => other).filter(other => typed[other] != saved[other])
  places.first_where(other => typed[other] == saved[at])
    else places.first_where(other => typed[other].text == saved[at].text)
    else at
}
