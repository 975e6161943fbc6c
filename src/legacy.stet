// The office's old C module, which is in legacy/. legacy.c answers the ports.

import time { Date }
import ./minutes { Minute, Promise, per_day }
import ./office { Office }

pub type Year = Int where 1 <= it <= 9999
pub type Kind = holiday | half_day

// A day on which the office doesn't keep its usual hours.
pub data Holiday { date: Date, kind: Kind }

// The holiday routine, which both methods use.
pub port Holidays {
  // Lists the holidays and half days of these years, in order.
  in_years(first: Year, last: Year) readonly -> List<Holiday>
}

pub type MinuteOfDay = Int where 0 <= it < per_day
pub data Stamp { date: Date, minute: MinuteOfDay }

// The minute-by-minute counter, which only the comparison uses.
pub port OldCounter {
  add_working_minutes(office: Office, start: Stamp, promise: Promise) readonly -> Stamp?
}

// The old counter's deadline. Returns none if it has none inside the calendar.
pub fn deadline(office: Office, start: Minute, promise: Promise) -> Minute? {
  stamp = Stamp { date: minutes.date_of(start / per_day), minute: start % per_day }
  due = try OldCounter.add_working_minutes(office, stamp, promise)
  day = try minutes.day_of(due.date)
  day * per_day + due.minute
}
