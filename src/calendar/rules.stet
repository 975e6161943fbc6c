// The rules that users rely on, about a day's hours and then about deadlines. Where a rule has a
// twin for starts with seconds, that comes next.

part of calendar

// Adding, removing or reordering lines changes nothing on a day, if the same ones cover it.
pub proof fn only_its_own_lines_change_a_day(calendar: Calendar, other: Calendar, minute: Minute) {
  spec day = minute / per_day
  spec (lines, other_lines) = (calendar.schedule.dates.lines, other.schedule.dates.lines)

  require calendar.schedule.week == other.schedule.week and calendar.days_off == other.days_off
  require every line in lines {
    if line.covers(day) { other_lines.has(line) }
  }

  require every line in other_lines {
    if line.covers(day) { lines.has(line) }
  }

  claim calendar.works(minute) == other.works(minute)
}

pub proof fn a_single_date_is_worked_as_written(calendar: Calendar, day: Day, hours: Hours?) {
  require calendar.schedule.dates.lines.has(:single(day, hours))
  claim every time in 0..per_day {
    calendar.works(day * per_day + time)
      == (hours is some(given)
        and given.open.from <= time < given.open.to
        and not (given.lunch is some(lunch) and lunch.from <= time < lunch.to))
  }
}

pub proof fn later_start_is_never_due_earlier(
  calendar: Calendar,
  start: Minute,
  later: Minute,
  promise: Promise,
) {
  require start <= later
  claim if calendar.deadline(later, promise) is some(later_due) {
    calendar.deadline(start, promise) is some(due) and due <= later_due
  }
}

pub proof fn later_second_is_never_due_earlier(
  calendar: Calendar,
  start: Second,
  later: Second,
  promise: Promise,
) {
  require start <= later
  claim if calendar.deadline_in_seconds(later, promise) is some(later_due) {
    calendar.deadline_in_seconds(start, promise) is some(due) and due <= later_due
  }
}

pub proof fn deadline_stays_at_closing(
  calendar: Calendar,
  start: Minute,
  promise: Promise,
  closing: Deadline,
) {
  require calendar.works(closing - 1) and not calendar.works(closing)
  require calendar.working_minutes(start, closing) == promise
  claim calendar.deadline(start, promise) == closing

  counts_add_up(calendar, start, closing)
  if calendar.deadline(start, promise) is some(due) { counts_add_up(calendar, due, closing - 1) }
}

pub proof fn deadline_in_seconds_stays_at_closing(
  calendar: Calendar,
  start: Second,
  promise: Promise,
  closing: Deadline,
) {
  require calendar.works(closing - 1) and not calendar.works(closing)
  require calendar.working_seconds(start, 60 * closing) == 60 * promise
  claim calendar.deadline_in_seconds(start, promise) == 60 * closing

  seconds_add_up(calendar, start, 60 * closing)
  if calendar.deadline_in_seconds(start, promise) is some(due) {
    seconds_add_up(calendar, start, due)
    seconds_add_up(calendar, due, 60 * closing - 1)
    seconds_add_up(calendar, 60 * closing, due - 1)
  }
}

// Adding :00 to a start doesn't move its deadline, so the rules hold for a list that mixes forms.
pub proof fn both_forms_are_due_together(calendar: Calendar, start: Minute, promise: Promise) {
  claim match calendar.deadline(start, promise) {
    some(due) => calendar.deadline_in_seconds(60 * start, promise) == 60 * due
    none => calendar.deadline_in_seconds(60 * start, promise) is none
  }
}

// Only a single date's line can open the office on a holiday.
pub proof fn nothing_falls_due_on_a_holiday(calendar: Calendar, start: Minute, promise: Promise) {
  claim if calendar.deadline(start, promise) is some(due) {
    not calendar.days_off.has(DayOff { day: (due - 1) / per_day, kind: :holiday })
      or is_single_date(calendar.schedule.dates.lines, (due - 1) / per_day)
  }
}

pub proof fn nothing_falls_due_in_a_closed_range(
  calendar: Calendar,
  start: Minute,
  promise: Promise,
  range: Range,
) {
  spec lines = calendar.schedule.dates.lines

  require lines.has(:range(range, none))

  claim if calendar.deadline(start, promise) is some(due) and range.covers((due - 1) / per_day) {
    is_single_date(lines, (due - 1) / per_day)
  }
}
