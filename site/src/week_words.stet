import locale
import time { Date }

// Such as "Mar 1 – Mar 7".
pub fn dates_of(week: Date) -> Text {
  sunday = week.plus_days(6) else week
  "{locale.date(week, :month_and_day)} – {locale.date(sunday, :month_and_day)}"
}
