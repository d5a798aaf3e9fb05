// The planner's buttons that change the whole plan at once.
import icons { Icon }
import random
import ../../share/grid
import ../../src/plans { Plan }
import ./ideas { Idea }
import ./typed_plan { TypedPlan }

pub view Shortcuts(mine: TypedPlan, previous: Plan?, on.change: TypedPlan) {
  <div class="row">
    <div class="segmented" role="group" aria-label="Size">
      for side in grid.sides {
        <button
          type="button"
          aria-pressed={mine.side == side}
          on.click={on.change(typed_plan.laid_out(side, [mine]))}
        >
          "{side} × {side}"
        </button>
      }
    </div>
    if previous is some(plan) {
      <button type="button" on.click={on.change(TypedPlan(plan))}>
        <Icon name={icons.history}/>"Copy the last board"
      </button>
    }
    <button type="button" on.click={on.change(with_blanks_filled(mine, new_seed()))}>
      <Icon name={icons.sparkles}/>"Fill the blanks with ideas"
    </button>
    <button type="button" on.click={on.change(shuffled(mine, new_seed()))}>
      <Icon name={icons.shuffle}/>"Shuffle"
    </button>
  </div>
}

fn new_seed() -> u64 { u64(Random.below(1 << 40)) }

fn with_blanks_filled(take plan: TypedPlan, seed: u64) -> TypedPlan {
  var texts = plan.chores.map(chore => chore.text)
  fill_from(edit texts, ideas.chores, seed)
  for at, text in texts { plan.chores[at].text = text }
  fill_from(edit plan.treats, ideas.treats, seed)
  plan
}

fn fill_from(edit texts: List<Text>, among: [Idea], seed: u64) {
  var unused = among.filter(idea => not texts.has(idea.text)), dice = random.new(seed)
  dice.shuffle(edit unused)
  for edit text in texts {
    if text.is_blank() and unused.pop() is some(idea) { text = idea.text }
  }
}

fn shuffled(take plan: TypedPlan, seed: u64) -> TypedPlan {
  var dice = random.new(seed)
  dice.shuffle(edit plan.chores)
  plan
}
