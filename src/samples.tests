// Values that several modules' tests share.

import ./calendar { Calendar }
import ./minutes { Day, Minute, per_day }
import ./office { Office }
import ./week { Week }

pub const office_text = """
  mon-thu 09:00-17:30 lunch 12:30-13:30
  fri     09:00-16:00 lunch 12:30-13:00
  half-days 12:00
  """

pub fn office_of(text: Str) -> Office {
  office.parse(text) catch _ { panic("bad sample office") }
}

pub fn at(text: Str) -> Minute { minutes.parse_start(text) else panic("bad sample time") }

pub fn day(date: Str) -> Day { at("{date} 00:00") / per_day }

// It has the real holidays of 2026 to 2029.
pub fn sample_calendar(text: Str = office_text) -> Calendar {
  calendar.with_holidays(Week.of(office_of(text)) else panic("it never opens"), 2026, 2029)
}
