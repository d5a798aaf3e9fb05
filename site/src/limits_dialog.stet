// Where a parent chooses who a chore is for, and on which days. Each choice goes straight into the
// planner's draft.
import widgets/dialog
import ../../share/chore_limits { Day, Limits }
import ../../src/shown { ShownChild }
import ./limit_words

pub view LimitsDialog(
  chore: Text,
  limits: Limits,
  children: List<ShownChild>,
  on.change: Limits,
  on.close,
) {
  // A child who has been removed is only offered if they were chosen already.
  var chosen_at_first: List<Text> = limits.children else []
  live offered = children.filter(
    child => not child.has_left or @chosen_at_first.has(child.id) or is_chosen(limits, child)
  )

  <dialog.Dialog aria-label="Who and when" on.close={on.close()}>
    <div class="stack">
      <h2>{chore}</h2>
      <fieldset>
        <legend>"Who is it for?"</legend>
        <Choice
          is_on={limits.children is none}
          on.click={on.change(Limits { ..limits, children: none })}
        >
          "Anyone"
        </Choice>
        for child in @offered {
          <Choice
            is_on={is_chosen(limits, child)}
            on.click={on.change(with_child_toggled(limits, children, child.id))}
          >
            <span aria-hidden="true">{child.profile.mascot.emoji}</span>
            {limit_words.name_of(child)}
          </Choice>
        }
      </fieldset>
      <fieldset>
        <legend>"When can it be claimed?"</legend>
        <Choice is_on={limits.days is none} on.click={on.change(Limits { ..limits, days: none })}>
          "Any day"
        </Choice>
        for day in Day.all {
          <Choice
            is_on={limits.days?.has(day) == true}
            on.click={on.change(with_day_toggled(limits, day))}
          >
            {day.label}
          </Choice>
        }
      </fieldset>
      <p class="muted" role="status">{limit_words.in_full(limits, children)}</p>
      <button type="button" class="primary" on.click={on.close()}>"Done"</button>
    </div>
  </dialog.Dialog>
}

view Choice(is_on: Bool, children: view(), ...button) {
  <button type="button" class="choice" aria-pressed={is_on} ...>children()</button>
}

fn is_chosen(limits: Limits, child: ShownChild) -> Bool { limits.children?.has(child.id) == true }

// These two keep a fixed order, so that the same choices always make equal limits.
fn with_child_toggled(limits: Limits, children: [ShownChild], id: Str) -> Limits {
  ids = children
    .filter(child => is_chosen(limits, child) != (child.id == id))
    .map(child => child.id)
  Limits { ..limits, children: if ids.is_empty() { none } else { ids } }
}

fn with_day_toggled(limits: Limits, toggled: Day) -> Limits {
  days = Day.all.filter(day => (limits.days?.has(day) == true) != (day == toggled))
  Limits { ..limits, days: if days.is_empty() { none } else { days } }
}
