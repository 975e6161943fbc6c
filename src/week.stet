// Running totals over an office's usual week, which let a count jump whole weeks. Holidays are left
// to calendar.stet.

import ./minutes { per_day, per_week }
import ./office { Office }

// What it means for the office to work in this minute, if there's no holiday or half day.
pub spec fn usually_works(office: Office, minute: Int) -> Bool {
  in_week = minute.floor_mod(per_week)
  clock_time = in_week % per_day
  hours = office.days[in_week / per_day] else return false
  if hours.lunch is some(lunch) and lunch.from <= clock_time < lunch.to { return false }
  hours.open.from <= clock_time < hours.open.to
}

// Those minutes, counted one at a time from the start of the calendar.
pub spec fn usual_total(office: Office, until: Int) -> Int {
  claim 0 <= result <= max(until, 0)

  if until <= 0 { return 0 }
  usual_total(office, until - 1) + if usually_works(office, until - 1) { 1 } else { 0 }
}

pub type Week {
  pub readonly office: Office,
  totals: List<Size>,  // The working minutes before each minute of the week, and before its end.
}
  claim @totals.size == per_week + 1
  claim every minute in 0..=per_week { @totals[minute] == usual_total(@office, minute) }
  claim @totals[per_week] > 0

// Returns none if the office never opens.
pub fn Week.of(office: Office) -> Week? {
  claim (result is none) == (usual_total(office, per_week) == 0)
  claim if result is some(week) { week.office == office }

  var totals: List<Size> = [0]
  for minute in 0..per_week {
    invariant every done in 0..=minute { totals[done] == usual_total(office, done) }

    totals.push(totals[minute] + if office.is_usually_open(minute) { 1 } else { 0 })
  }

  if totals[per_week] == 0 { return none }
  Week { office, totals }
}

// The usual working minutes before this instant.
pub fn Week.total_at(self, instant: Size) -> Int {
  claim result == usual_total(@office, instant)

  proof weeks_repeat(@office, instant / per_week, instant % per_week)
  instant / per_week * @totals[per_week] + @totals[instant % per_week]
}

// The first instant at which the running total is `total`, which is the end of a working minute.
pub fn Week.reaches(self, total: Int) -> Int {
  require total > 0
  claim usual_total(@office, result) == total
  claim usual_total(@office, result - 1) == total - 1

  // The last week is never jumped, even if all of it is needed, or this would roll over.
  whole_weeks = (total - 1) / @totals[per_week]
  rest = total - whole_weeks * @totals[per_week]
  minute = @totals.partition_point(before => before < rest)
  proof weeks_repeat(@office, whole_weeks, minute)
  proof weeks_repeat(@office, whole_weeks, minute - 1)
  whole_weeks * per_week + minute
}

proof fn next_week(office: Office, instant: Int) {
  require instant >= 0
  claim usual_total(office, instant + per_week)
    == usual_total(office, instant) + usual_total(office, per_week)

  if instant > 0 { next_week(office, instant - 1) }
}

proof fn weeks_repeat(office: Office, weeks: Int, rest: Int) {
  require weeks >= 0, rest >= 0
  claim usual_total(office, weeks * per_week + rest)
    == weeks * usual_total(office, per_week) + usual_total(office, rest)

  if weeks > 0 {
    weeks_repeat(office, weeks - 1, rest)
    next_week(office, (weeks - 1) * per_week + rest)
  }
}
