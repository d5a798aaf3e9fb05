import locale
import time { Date }

pub fn sunday_of(week: Date) -> Date { week.plus_days(6) else week }

// Such as "Mar 1 – Mar 7".
pub fn dates_of(week: Date) -> Text {
  "{locale.date(week, :month_and_day)} – {locale.date(sunday_of(week), :month_and_day)}"
}
