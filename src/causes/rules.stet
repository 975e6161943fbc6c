// When a disagreement has each cause. These rules never run, and causes.stet is proved to keep
// them.

part of causes

// The cause depends on what it would be with no dated lines.
pub spec fn is_cause(
  calendar: Calendar,
  undated: Calendar,
  promise: Promise,
  answers: Answers,
  cause: Cause?,
) -> Bool {
  if answers.old_due == answers.new_due { return cause is none }
  is_opened = is_opened_by_single(calendar.schedule.dates.lines, answers.start / per_day)
  any due: Deadline, without: Cause? {
    is_cause_without_dates(undated, promise, Answers { ..answers, new_due: due }, without)
      and match without {
        some(:unexplained) => cause == without

        // An old fault stays, unless the deadline moved and a single date's line opens that day.
        some(:holiday_start | :half_day_start) if due == answers.new_due or not is_opened =>
          cause == without

        // A rollover needs the office to shut at the same deadline, and is named for the real stop.
        some(usual) if usual.is_deliberate and due == answers.new_due and not calendar.works(due) =>
          cause is some(stop) and is_real_stop(calendar, due, stop)
        else => cause == :office_dates
      }
  }
}

// The new deadline is the right one with no dated lines, and the first rule that fits gives the
// cause.
spec fn is_cause_without_dates(
  undated: Calendar,
  promise: Promise,
  answers: Answers,
  cause: Cause?,
) -> Bool {
  if undated.working_minutes(answers.start, answers.new_due) != promise { return false }
  if not undated.works(answers.new_due - 1) { return false }

  if answers.old_due == answers.new_due { return cause is none }
  if is_rollover(undated, answers) {
    return cause is some(stop) and is_real_stop(undated, answers.new_due, stop)
  }

  if is_old_fault(undated, promise, answers, :holiday) { return cause == :holiday_start }
  if is_old_fault(undated, promise, answers, :half_day) { return cause == :half_day_start }
  cause == :unexplained
}

// The new deadline is when the office shuts, and the old one is when it next opens.
spec fn is_rollover(calendar: Calendar, answers: Answers) -> Bool {
  opening = answers.old_due else return false
  answers.new_due < opening
    and calendar.working_minutes(answers.new_due, opening) == 0
    and calendar.works(opening)
}

// The office shuts at this instant, and in the way that the cause says.
spec fn is_real_stop(calendar: Calendar, due: Deadline, cause: Cause) -> Bool {
  day = (due - 1) / per_day
  reopens = calendar.working_minutes(due, (day + 1) * per_day) > 0
  is_half_day = calendar.days_off.has(DayOff { day, kind: :half_day })
    and not is_single_date(calendar.schedule.dates.lines, day)
  calendar.works(due - 1) and not calendar.works(due) and match cause {
    :lunch_rollover => reopens
    :half_day_rollover => not reopens and is_half_day
    :closing_rollover => not reopens and not is_half_day
    :holiday_start | :half_day_start | :office_dates | :unexplained => false
  }
}

// The start is on this kind of day off, and the old counter took it for an ordinary day.
spec fn is_old_fault(calendar: Calendar, promise: Promise, answers: Answers, kind: Kind) -> Bool {
  old_due = answers.old_due else return false
  calendar.days_off.has(DayOff { day: answers.start / per_day, kind })
    and is_counted_with_fault(calendar, answers.start, promise, old_due)
}

// If the start's day had its usual hours, `due` would be the first working minute after the
// promise.
spec fn is_counted_with_fault(
  calendar: Calendar,
  start: Minute,
  promise: Promise,
  due: Int,
) -> Bool {
  weekly = calendar.weekly()
  midnight = (start / per_day + 1) * per_day
  first_day = usual_total(weekly, min(due, midnight)) - usual_total(weekly, start)
  is_open = if due < midnight { usually_works(weekly, due) } else { calendar.works(due) }
  is_open and first_day + calendar.working_minutes(midnight, due) == promise
}

// The old counter gave the promised minutes by the hours that it knows, or made its known fault on
// a day that a single date's line opens.
spec fn is_excused_by_dates(
  calendar: Calendar,
  undated: Calendar,
  promise: Promise,
  answers: Answers,
) -> Bool {
  due = answers.old_due else return false
  is_opened = is_opened_by_single(calendar.schedule.dates.lines, answers.start / per_day)
  (is_opened and is_counted_with_fault(undated, answers.start, promise, due))
    or (undated.working_minutes(answers.start, due) == promise
      and (undated.works(due - 1) or undated.works(due)))
}
