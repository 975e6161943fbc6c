// The office's old C module, which is in legacy/. legacy.c answers the ports.

import time { Date }
import ./hours { WeeklyHours }
import ./minutes { Minute, Promise, per_day }

pub type Year = Int where 1 <= it <= 9999
pub type Kind = holiday | half_day

// A holiday or a half day, as the routine lists it.
pub data ListedDayOff { date: Date, kind: Kind }

// The holiday routine, which both methods use.
pub port HolidayRoutine {
  // Lists the holidays and half days of these years, in order.
  days_off(first: Year, last: Year) readonly -> List<ListedDayOff>
}

pub type MinuteOfDay = Int where 0 <= it < per_day
pub data Stamp { date: Date, minute: MinuteOfDay }

// The minute-by-minute counter, which only the comparison uses.
pub port OldCounter {
  add_working_minutes(weekly: WeeklyHours, start: Stamp, promise: Promise) readonly -> Stamp?
}

spec fn is_stamp_of(stamp: Stamp, minute: Minute) -> Bool {
  stamp.date == minutes.date_of(minute / per_day) and stamp.minute == minute % per_day
}

// This call asked the old counter about this start, and `due` is what it said.
pub spec fn is_asked(
  call: CallOf<OldCounter.add_working_minutes>,
  weekly: WeeklyHours,
  start: Minute,
  promise: Promise,
  due: Minute?,
) -> Bool {
  answer = call.result else return false
  is_passed_on = match due {
    some(minute) => answer is some(stamp) and is_stamp_of(stamp, minute)
    none => not (answer is some(stamp) and stamp.date.year > 0)
  }

  call.args.weekly == weekly
    and call.args.promise == promise
    and is_stamp_of(call.args.start, start)
    and is_passed_on
}

// The old counter's deadline. Returns none if it has none inside the calendar.
pub fn deadline(weekly: WeeklyHours, start: Minute, promise: Promise) -> Minute? {
  claim OldCounter.add_working_minutes.calls.size == 1
  claim is_asked(OldCounter.add_working_minutes.calls[0], weekly, start, promise, result)

  stamp = Stamp { date: minutes.date_of(start / per_day), minute: start % per_day }
  due = try OldCounter.add_working_minutes(weekly, stamp, promise)
  day = try minutes.day_of(due.date)
  day * per_day + due.minute
}
