// Values that several modules' tests share.

import ./calendar { Calendar }
import ./dates { Dates }
import ./minutes { Day, Minute, per_day }
import ./office { Office }
import ./schedule { Schedule }
import ./week { Week }

pub const office_text = """
  mon-thu 09:00-17:30 lunch 12:30-13:30
  fri     09:00-16:00 lunch 12:30-13:00
  half-days 12:00
  """

pub fn office_of(text: Str) -> Office {
  office.parse(text) catch _ { panic("bad sample office") }
}

fn clock(time: Int) -> Text { "{(time / 60).zero_pad(2)}:{(time % 60).zero_pad(2)}" }

// The file that gives these hours.
pub fn text_of(office: Office) -> Text {
  var text = "half-days {clock(office.half_day_closing)}\n"
  for day, name in ["mon", "tue", "wed", "thu", "fri", "sat", "sun"] {
    hours = office.days[day] else continue
    text.add("{name} {clock(hours.open.from)}-{clock(hours.open.to)}")
    if hours.lunch is some(lunch) { text.add(" lunch {clock(lunch.from)}-{clock(lunch.to)}") }
    text.add("\n")
  }

  text
}

pub fn at(text: Str) -> Minute { minutes.parse_start(text) else panic("bad sample time") }

pub fn day(date: Str) -> Day { at("{date} 00:00") / per_day }

pub fn schedule_of(text: Str) -> Schedule {
  Schedule.of(Week.of(office_of(text)) else panic("it never opens"), Dates.new())
}

// It has the real holidays of 2026 to 2029.
pub fn sample_calendar(text: Str = office_text) -> Calendar {
  calendar.with_holidays(schedule_of(text), 2026, 2029)
}
