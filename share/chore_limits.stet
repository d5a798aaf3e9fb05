// Who may claim a square, and on which days.

pub table Day | label: Str {
  monday | "Monday"
  tuesday | "Tuesday"
  wednesday | "Wednesday"
  thursday | "Thursday"
  friday | "Friday"
  saturday | "Saturday"
  sunday | "Sunday"
}

pub type ChildIds = List<Text>
  where not it.is_empty() and Set.of(it).size == it.size, "Choose one or more children, once each."

pub type Days = List<Day>
  where not it.is_empty() and Set.of(it).size == it.size, "Choose one or more days, once each."

pub data Limits {
  children: ChildIds? = none,  // none for anyone, including a child who is added later
  days: Days? = none,  // none for any day
}
