// Facts about counting working time, which other proofs use.

part of calendar

pub proof fn counts_add_up(calendar: Calendar, from: Int, to: Int) {
  claim if 0 <= from <= to {
    calendar.working_minutes(0, to)
      == calendar.working_minutes(0, from) + calendar.working_minutes(from, to)
  }
}

proof fn seconds_add_up(calendar: Calendar, from: Int, to: Int) {
  claim if 0 <= from <= to {
    calendar.working_seconds(0, to)
      == calendar.working_seconds(0, from) + calendar.working_seconds(from, to)
  }
}

pub proof fn same_count(calendar: Calendar, other: Calendar, from: Int, to: Int) {
  require every minute in from..to { calendar.works(minute) == other.works(minute) }
  decreases max(to - from, 0)
  claim calendar.working_minutes(from, to) == other.working_minutes(from, to)

  if from < to { same_count(calendar, other, from, to - 1) }
}

proof fn seconds_from_minutes(calendar: Calendar, instant: Int) {
  require instant >= 0
  claim calendar.working_seconds(0, instant)
    == 60 * calendar.working_minutes(0, instant / 60)
      + if calendar.works(instant / 60) { instant % 60 } else { 0 }

  if instant > 0 { seconds_from_minutes(calendar, instant - 1) }
}

// The running total's formula, for an instant at which `past` days off are over.
proof fn total_between_days_off(calendar: Calendar, past: Int, instant: Int) {
  require 0 <= past <= calendar.days_off.size, instant >= 0
  require past == 0 or calendar.days_off[past - 1].ends() <= instant
  require past == calendar.days_off.size or instant <= calendar.days_off[past].ends()
  decreases instant + past

  spec schedule = calendar.schedule
  spec counted = if past < calendar.days_off.size {
    min(instant, calendar.days_off[past].shuts(schedule))
  } else {
    instant
  }

  claim calendar.working_minutes(0, instant) == schedule.total(counted) - calendar.lost[past]

  if past > 0 and instant == calendar.days_off[past - 1].ends() {
    total_between_days_off(calendar, past - 1, instant)
  } else if instant > 0 {
    total_between_days_off(calendar, past, instant - 1)
  }
}
