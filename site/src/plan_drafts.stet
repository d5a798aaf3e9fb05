// The planner's shortcuts, each of which edits the form's draft. Those that can overwrite words
// return them.
import editing { Draft }
import random
import ../../share/chore_limits { Limits }
import ../../share/grid { Direction, Side }
import ../../src/plans { Plan, PlannedChore, Planning }
import ./ideas { Idea }

// What's in the fields, which may be blank or too long.
data Typed { chores: List<TypedChore>, treats: List<Text> }
data TypedChore { text: Text, limits: Limits = Limits {} }

fn typed_in(draft: Draft<Plan?>) -> Typed {
  Typed {
    chores: draft.chores.map(chore => TypedChore {
      text: chore.text.text(),
      limits: limits_in(chore),
    }),
    treats: draft.treats.map(treat => Text(treat.text())),
  }
}

pub fn limits_in(chore: Draft<PlannedChore>) -> Limits {
  chore.limits.value() else panic("limits are only ever set whole")
}

fn words_of(plan: Plan) -> Typed {
  Typed {
    chores: plan.chores.map(it => TypedChore { text: it.text, limits: it.limits }),
    treats: plan.treats.map(it => Text(it)),
  }
}

fn Typed.all(self) -> List<Text> { @chores.map(chore => chore.text) + @treats }

fn retype(edit draft: Draft<Plan?>, typed: Typed) -> List<Text> {
  replaced = typed_in(draft).all().filter(text => not typed.all().has(text))
  draft.chores.clear()
  for chore in typed.chores {
    edit added = draft.chores.add()
    editing.enter(edit added.text, chore.text)
    added.limits.set(chore.limits)
  }

  draft.treats.clear()
  for treat in typed.treats { editing.enter(edit draft.treats.add(), treat) }
  replaced
}

// Those of the replaced words that a parent would have to think of again.
pub fn lost_words(draft: Draft<Plan?>, replaced: [Text], planning: Planning) -> List<Text> {
  var at_hand = typed_in(draft).all() + (ideas.chores + ideas.treats).map(idea => idea.text)
  if planning.plan is some(saved) { at_hand += words_of(saved).all() }
  if planning.previous is some(previous) { at_hand += words_of(previous).all() }
  var lost = List<Text>()
  for text in replaced {
    if not (text.is_blank() or at_hand.has(text) or lost.has(text)) { lost.push(text) }
  }

  lost
}

pub fn copy_from(edit draft: Draft<Plan?>, plan: Plan) -> List<Text> {
  draft.side.set(plan.side)
  retype(edit draft, words_of(plan))
}

pub fn resize(edit draft: Draft<Plan?>, side: Side) -> List<Text> {
  draft.side.set(side)
  retype(edit draft, laid_out(side, [typed_in(draft)]))
}

// Gives each square and line the words from the first of `sources` that has that place.
fn laid_out(side: Side, sources: [Typed]) -> Typed {
  Typed {
    chores: grid.positions(side)
      .map(
        at => sources.filter_map(it => it.chore_at(at / side, at % side)).first()
          else TypedChore { text: "" }
      ),
    treats: grid.lines(side).map(
      line => Text(
        sources.filter_map(it => it.treat_for(grid.direction(side, line))).first() else ""
      )
    ),
  }
}

// Another parent's size, chores and treats are merged into the draft separately. So these two go by
// the length of their own list, which needn't match the draft's size.
fn Typed.chore_at(self, row: Int, column: Int) -> TypedChore? {
  side = try grid.sides.first_where(it => grid.square_count(it) == @chores.size)
  if row < side and column < side { @chores[row * side + column] } else { none }
}

fn Typed.treat_for(self, direction: Direction) -> Text? {
  side = try grid.sides.first_where(it => grid.line_count(it) == @treats.size)
  @treats[try grid.lines(side).first_where(line => grid.direction(side, line) == direction)]
}

pub fn fill_blanks(edit draft: Draft<Plan?>, seed: u64) {
  var typed = typed_in(draft)
  var texts = typed.chores.map(chore => chore.text)
  fill_from(edit texts, ideas.chores, seed)
  for at, text in texts { typed.chores[at].text = text }
  fill_from(edit typed.treats, ideas.treats, seed)
  _ = retype(edit draft, typed)
}

fn fill_from(edit texts: List<Text>, among: [Idea], seed: u64) {
  var unused = among.filter(idea => not texts.has(idea.text)), dice = random.new(seed)
  dice.shuffle(edit unused)
  for edit text in texts {
    if text.is_blank() and unused.pop() is some(idea) { text = idea.text }
  }
}

pub fn shuffle(edit draft: Draft<Plan?>, seed: u64) {
  var typed = typed_in(draft), dice = random.new(seed)
  dice.shuffle(edit typed.chores)
  _ = retype(edit draft, typed)
}

// Keeps the draft fit to save, whatever the rest of the family has done meanwhile.
pub fn keep_up(edit draft: Draft<Plan?>, planning: Planning) -> List<Text> {
  saved = planning.plan else return []
  side = if planning.fixed_chores.is_empty() {
    draft.side.value() else saved.side
  } else {
    saved.side
  }

  if draft.side.value() != side { draft.side.set(side) }
  var typed = laid_out(side, [typed_in(draft), words_of(saved)])

  // The field of a claimed chore or a won treat is disabled, so whatever was typed or shuffled
  // there has to be put back.
  fixed = words_of(saved).chores
  for at in planning.fixed_chores {
    typed.chores.swap(at, moved_to(typed.chores, fixed, at))
    typed.chores[at] = fixed[at]
  }

  for line in planning.fixed_treats { typed.treats[line] = saved.treats[line] }
  if typed == typed_in(draft) { [] } else { retype(edit draft, typed) }
}

// Where the chore that's saved at `at` is among the typed ones, or else `at`. Two chores may differ
// only in their limits, so one that matches in those too is the best guess.
fn moved_to(typed: [TypedChore], saved: [TypedChore], at: Size) -> Size {
  places =
    [at] + List.filled_by(typed.size, other => other).filter(other => typed[other] != saved[other])
  places.first_where(other => typed[other] == saved[at])
    else places.first_where(other => typed[other].text == saved[at].text)
    else at
}
