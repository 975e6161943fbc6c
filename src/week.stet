// Running totals over an office's usual week, which let a count jump whole weeks. Holidays are left
// to calendar.stet.

import ./minutes { ClockTime, per_day, per_week }
import ./office { Office }

// What it means for the office to work in this minute, if there's no holiday or half day.
pub spec fn usually_works(office: Office, minute: Int) -> Bool {
  in_week = minute.floor_mod(per_week)
  clock_time = in_week % per_day
  hours = office.days[in_week / per_day] else return false
  if hours.lunch is some(lunch) and lunch.from <= clock_time < lunch.to { return false }
  hours.open.from <= clock_time < hours.open.to
}

// Those minutes, counted one at a time from the start of the calendar.
pub spec fn usual_total(office: Office, until: Int) -> Int {
  claim 0 <= result <= max(until, 0)

  if until <= 0 { return 0 }
  usual_total(office, until - 1) + if usually_works(office, until - 1) { 1 } else { 0 }
}

type WeekTotal = Int where 0 <= it <= per_week

pub type Week {
  pub readonly office: Office,
  totals: [WeekTotal; 8],  // The working minutes before each day of the week, and before its end.
}
  claim every day in 0..=7 { @totals[day] == usual_total(@office, day * per_day) }
  claim @totals[7] > 0

// Returns none if the office never opens.
pub fn Week.of(office: Office) -> Week? {
  claim (result is none) == (usual_total(office, per_week) == 0)
  claim if result is some(week) { week.office == office }

  var totals: [WeekTotal; 8] = [0; 8]
  for day in 0..7 {
    invariant every done in 0..=day { totals[done] == usual_total(office, done * per_day) }

    proof total_within_day(office, day, per_day)
    totals[day + 1] = totals[day] + (office.days[day]?.total_at(per_day) else 0)
  }

  if totals[7] == 0 { return none }
  Week { office, totals }
}

// The usual working minutes before this instant.
pub fn Week.total_at(self, instant: Size) -> Int {
  claim result == usual_total(@office, instant)

  day = instant % per_week / per_day
  that_day = @office.days[day]?.total_at(instant % per_day) else 0
  proof total_within_day(@office, day, instant % per_day)
  proof weeks_repeat(@office, instant / per_week, instant % per_week)
  instant / per_week * @totals[7] + @totals[day] + that_day
}

// The first instant at which the running total is `total`, which is the end of a working minute.
pub fn Week.reaches(self, total: Int) -> Int {
  require total > 0
  claim usual_total(@office, result) == total
  claim usual_total(@office, result - 1) == total - 1

  // The last week is never jumped, even if all of it is needed, or this would roll over.
  whole_weeks = (total - 1) / @totals[7]
  rest = total - whole_weeks * @totals[7]
  day = @totals.partition_point(before => before < rest) - 1
  proof total_within_day(@office, day, per_day)
  hours = @office.days[day] else panic("the total only grows on a day that has hours")
  minute = day * per_day + hours.reaches(rest - @totals[day])
  proof total_within_day(@office, day, minute - day * per_day)
  proof total_within_day(@office, day, minute - day * per_day - 1)
  proof weeks_repeat(@office, whole_weeks, minute)
  proof weeks_repeat(@office, whole_weeks, minute - 1)
  whole_weeks * per_week + minute
}

pub proof fn usual_total_grows(office: Office, from: Int, to: Int) {
  claim if from <= to { usual_total(office, from) <= usual_total(office, to) }
}

proof fn total_within_day(office: Office, day: Int, clock_time: ClockTime) {
  require 0 <= day < 7
  claim usual_total(office, day * per_day + clock_time)
    == usual_total(office, day * per_day) + (office.days[day]?.total_at(clock_time) else 0)

  if clock_time > 0 { total_within_day(office, day, clock_time - 1) }
}

// An office that has no working minute in its first week never has one.
pub proof fn never_opens(office: Office) {
  claim every minute: Int {
    if usual_total(office, per_week) == 0 { not usually_works(office, minute) }
  } by {
    usual_total_grows(office, minute.floor_mod(per_week) + 1, per_week)
  }
}

proof fn next_week(office: Office, instant: Int) {
  require instant >= 0
  claim usual_total(office, instant + per_week)
    == usual_total(office, instant) + usual_total(office, per_week)

  if instant > 0 { next_week(office, instant - 1) }
}

proof fn weeks_repeat(office: Office, weeks: Int, rest: Int) {
  require weeks >= 0, rest >= 0
  claim usual_total(office, weeks * per_week + rest)
    == weeks * usual_total(office, per_week) + usual_total(office, rest)

  if weeks > 0 {
    weeks_repeat(office, weeks - 1, rest)
    next_week(office, (weeks - 1) * per_week + rest)
  }
}
