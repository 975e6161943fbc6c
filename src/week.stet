// Running totals over an office's usual week, which let a count jump whole weeks. Holidays are left
// to calendar.stet.

import ./hours { WeeklyHours }
import ./minutes { ClockTime, per_day, per_week }

// What it means for the office to work in this minute, if there's no holiday or half day.
pub spec fn usually_works(weekly: WeeklyHours, minute: Int) -> Bool {
  in_week = minute.floor_mod(per_week)
  clock_time = in_week % per_day
  hours = weekly.days[in_week / per_day] else return false
  if hours.lunch is some(lunch) and lunch.from <= clock_time < lunch.to { return false }
  hours.open.from <= clock_time < hours.open.to
}

// Those minutes, counted one at a time from the start of the calendar.
pub spec fn usual_total(weekly: WeeklyHours, until: Int) -> Int {
  claim 0 <= result <= max(until, 0)

  if until <= 0 { return 0 }
  usual_total(weekly, until - 1) + if usually_works(weekly, until - 1) { 1 } else { 0 }
}

type WeekTotal = Int where 0 <= it <= per_week

pub type Week {
  pub readonly hours: WeeklyHours,
  totals: [WeekTotal; 8],  // The working minutes before each day of the week, and before its end.
}
  claim every day in 0..=7 { @totals[day] == usual_total(@hours, day * per_day) }
  claim @totals[7] > 0

// Returns none if the office never opens.
pub fn Week.of(weekly: WeeklyHours) -> Week? {
  claim (result is none) == (usual_total(weekly, per_week) == 0)
  claim if result is some(week) { week.hours == weekly }

  var totals: [WeekTotal; 8] = [0; 8]
  for day in 0..7 {
    invariant every done in 0..=day { totals[done] == usual_total(weekly, done * per_day) }

    proof total_within_day(weekly, day, per_day)
    totals[day + 1] = totals[day] + (weekly.days[day]?.total_at(per_day) else 0)
  }

  if totals[7] == 0 { return none }
  Week { hours: weekly, totals }
}

// The usual working minutes before this instant.
pub fn Week.total_at(self, instant: Size) -> Int {
  claim result == usual_total(@hours, instant)

  day = instant % per_week / per_day
  that_day = @hours.days[day]?.total_at(instant % per_day) else 0
  proof total_within_day(@hours, day, instant % per_day)
  proof weeks_repeat(@hours, instant / per_week, instant % per_week)
  instant / per_week * @totals[7] + @totals[day] + that_day
}

// The first instant at which the running total is `total`, which is the end of a working minute.
pub fn Week.reaches(self, total: Int) -> Int {
  require total > 0
  claim usual_total(@hours, result) == total
  claim usual_total(@hours, result - 1) == total - 1

  // The last week is never jumped, even if all of it is needed, or this would roll over.
  whole_weeks = (total - 1) / @totals[7]
  rest = total - whole_weeks * @totals[7]
  day = @totals.partition_point(before => before < rest) - 1
  proof total_within_day(@hours, day, per_day)
  hours = @hours.days[day] else panic("the total only grows on a day that has hours")
  minute = day * per_day + hours.reaches(rest - @totals[day])
  proof total_within_day(@hours, day, minute - day * per_day)
  proof total_within_day(@hours, day, minute - day * per_day - 1)
  proof weeks_repeat(@hours, whole_weeks, minute)
  proof weeks_repeat(@hours, whole_weeks, minute - 1)
  whole_weeks * per_week + minute
}

pub proof fn usual_total_grows(weekly: WeeklyHours, from: Int, to: Int) {
  claim if from <= to { usual_total(weekly, from) <= usual_total(weekly, to) }
}

proof fn total_within_day(weekly: WeeklyHours, day: Int, clock_time: ClockTime) {
  require 0 <= day < 7
  claim usual_total(weekly, day * per_day + clock_time)
    == usual_total(weekly, day * per_day) + (weekly.days[day]?.total_at(clock_time) else 0)

  if clock_time > 0 { total_within_day(weekly, day, clock_time - 1) }
}

// An office that has no working minute in its first week never has one.
pub proof fn never_opens(weekly: WeeklyHours) {
  claim every minute: Int {
    if usual_total(weekly, per_week) == 0 { not usually_works(weekly, minute) }
  } by {
    usual_total_grows(weekly, minute.floor_mod(per_week) + 1, per_week)
  }
}

proof fn next_week(weekly: WeeklyHours, instant: Int) {
  require instant >= 0
  claim usual_total(weekly, instant + per_week)
    == usual_total(weekly, instant) + usual_total(weekly, per_week)

  if instant > 0 { next_week(weekly, instant - 1) }
}

proof fn weeks_repeat(weekly: WeeklyHours, weeks: Int, rest: Int) {
  require weeks >= 0, rest >= 0
  claim usual_total(weekly, weeks * per_week + rest)
    == weeks * usual_total(weekly, per_week) + usual_total(weekly, rest)

  if weeks > 0 {
    weeks_repeat(weekly, weeks - 1, rest)
    next_week(weekly, (weeks - 1) * per_week + rest)
  }
}
