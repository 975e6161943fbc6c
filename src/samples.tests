// Values that several modules' tests share.

import ./calendar { Calendar }
import ./hours { Hours, WeeklyHours }
import ./minutes { Day, Minute, per_day }
import ./office { Office }
import ./schedule { Schedule }
import ./week { Week }

pub const office_text = """
  mon-thu 09:00-17:30 lunch 12:30-13:30
  fri     09:00-16:00 lunch 12:30-13:00
  half-days 12:00
  """

fn office_of(text: Str) -> Office {
  office.parse(text) catch _ { panic("bad sample office") }
}

pub fn weekly_of(text: Str) -> WeeklyHours { office_of(text).weekly }

fn clock(time: Int) -> Text { "{(time / 60).zero_pad(2)}:{(time % 60).zero_pad(2)}" }

pub fn hours_text(hours: Hours) -> Text {
  open = "{clock(hours.open.from)}-{clock(hours.open.to)}"
  lunch = hours.lunch else return open
  "{open} lunch {clock(lunch.from)}-{clock(lunch.to)}"
}

// The file that gives these hours.
pub fn text_of(weekly: WeeklyHours) -> Text {
  var text = "half-days {clock(weekly.half_day_closing)}\n"
  for day, name in ["mon", "tue", "wed", "thu", "fri", "sat", "sun"] {
    hours = weekly.days[day] else continue
    text.add("{name} {hours_text(hours)}\n")
  }

  text
}

pub fn at(text: Str) -> Minute { minutes.parse_start(text) else panic("bad sample time") }

pub fn day(date: Str) -> Day { at("{date} 00:00") / per_day }

pub fn week_of(text: Str) -> Week { Week.of(weekly_of(text)) else panic("it never opens") }

pub fn schedule_of(text: Str) -> Schedule { Schedule.of(week_of(text), office_of(text).dates) }

// It has the real holidays of 2026 to 2029.
pub fn sample_calendar(text: Str = office_text) -> Calendar {
  calendar.with_days_off(schedule_of(text), 2026, 2029)
}
