// Who may claim a square, and on which days.
import time { Date }

pub table Day | label: Str {
  monday      | "Monday"
  tuesday     | "Tuesday"
  wednesday   | "Wednesday"
  thursday    | "Thursday"
  friday      | "Friday"
  saturday    | "Saturday"
  sunday      | "Sunday"
}

pub fn day_of(date: Date) -> Day {
  claim Int(result) + 1 == date.weekday()

  Day.all[date.weekday() - 1]
}

pub type ChildIds = List<Text>
  where not it.is_empty() and Set.of(it).size == it.size, "Choose one or more children, once each."

pub type Days = List<Day>
  where not it.is_empty() and Set.of(it).size == it.size, "Choose one or more days, once each."

pub data Limits {
  children: ChildIds? = none,  // none for anyone, including a child who is added later
  days: Days? = none,          // none for any day
}

pub fn Limits.is_for(self, child: Str) -> Bool {
  // The rules, the moves and the hints all call this, so no other proof would notice a mistake in
  // it.
  claim result == (@children is not some(chosen) or any id in chosen { id == child })

  @children?.has(child) else true
}

pub fn Limits.is_on(self, day: Day) -> Bool {
  claim result == (@days is not some(chosen) or any other in chosen { other == day })

  @days?.has(day) else true
}

// Whether it may be claimed on this day, or later in the same week.
pub fn Limits.has_day_from(self, first: Day) -> Bool {
  claim result == any day: Day { Int(day) >= Int(first) and @is_on(day) }

  Day.all.any(day => Int(day) >= Int(first) and @is_on(day))
}
