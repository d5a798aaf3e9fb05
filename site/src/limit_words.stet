// What the page says about who a square is for, and on which days.
import locale
import ../../share/chore_limits { Day, Limits }
import ../../src/shown { ShownChild }
import ../../src/tiles { Terms }

// More children than this don't fit on a square.
const most_named = 3

// The limits as they fit on a square. A phone only has room for the children's mascots.
pub view BriefLimits(limits: Limits, children: List<ShownChild>) {
  live present = present_of(limits, children)

  if limits.children is not none {
    <span class="limit">
      if @present.is_empty() {
        {removed_words(limits)}
      } else if @present.size > most_named {
        {@present.size.with_noun("child", "children")}
      } else {
        <span class="faces">
          {@present.map(child => Text(child.profile.mascot.emoji)).join("")}
        </span>
        <span class="wide-only">" {names_of(@present).join(", ")}"</span>
      }
    </span>
  }
  if limits.days is not none {
    <span class="limit">{days_of(limits).map(day => Text(day.label[..3])).join(" ")}</span>
  }
}

// Such as "For Mia and Leo, on Monday or Thursday".
pub fn in_full(limits: Limits, children: [ShownChild]) -> Text {
  names = children.filter(child => limits.is_for(child.id)).map(name_of)
  who: Text = if limits.children is none { "anyone" } else { locale.list(names) }
  "For {who}, on {when_words(limits)}"
}

// Returns none for a square that has no limits.
pub fn in_full_if_any(terms: Terms) -> Text? {
  if terms.limits == Limits {} { none } else { in_full(terms.limits, terms.chosen) }
}

pub fn name_of(child: ShownChild) -> Text {
  if child.has_left { "{child.profile.name} (removed)" } else { child.profile.name }
}

// What someone is told before they free a square. `leaver` is the id of its holder, if they're
// being removed and so couldn't claim it again.
pub fn once_free(terms: Terms, leaver: Str? = none) -> Text {
  match terms.timing {
    :today | :later if terms.chosen is [only] and only.id == leaver =>
      "It's for no other child, so nobody can claim it."
    :today | :later => who_can_then_claim(terms.limits, terms.chosen.filter(it => it.id != leaver))
    :too_late =>
      "Its last day has passed, so it will be missed, unless a parent gives it another day."
    :other_week => "It isn't on this week's board, so nobody can claim it or win its lines."
  }
}

fn who_can_then_claim(limits: Limits, children: [ShownChild]) -> Text {
  if has_no_child(limits, children) { return "{removed_words(limits)}, so nobody can claim it." }
  names = locale.list(names_of(present_of(limits, children)), :disjunction)
  who: Text = if limits.children is none { "Anyone" } else { names }
  if limits.days is none {
    "{who} can then claim it."
  } else {
    "{who} can then claim it on {when_words(limits)}."
  }
}

// Whether all of the children who were chosen have been removed.
pub fn has_no_child(limits: Limits, children: [ShownChild]) -> Bool {
  limits.children is not none and present_of(limits, children).is_empty()
}

fn removed_words(limits: Limits) -> Text {
  if limits.children?.size == 1 { "Its child was removed" } else { "Its children were removed" }
}

fn when_words(limits: Limits) -> Text {
  if limits.days is none { return "any day" }
  locale.list(days_of(limits).map(day => Text(day.label)), :disjunction)
}

fn days_of(limits: Limits) -> List<Day> { Day.all.filter(day => limits.is_on(day)) }

fn present_of(limits: Limits, children: [ShownChild]) -> List<ShownChild> {
  children.filter(child => limits.is_for(child.id) and not child.has_left)
}

fn names_of(children: [ShownChild]) -> List<Text> {
  children.map(child => Text(child.profile.name))
}
