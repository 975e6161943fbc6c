// When a disagreement has each cause. These rules never run, and causes.stet is proved to keep
// them.

part of causes

// The cause depends on what it would be with no dated lines. An unexplained disagreement stays so.
// So does an old fault, unless a single date's line opens the start's day and the deadline has
// moved. A rollover needs the office to shut at the same deadline, and is named for the real stop.
// Any other disagreement is put down to the dated lines.
pub spec fn is_cause(
  calendar: Calendar,
  undated: Calendar,
  promise: Promise,
  answers: Answers,
  cause: Cause?,
) -> Bool {
  if answers.old_due == answers.new_due { return cause is none }
  is_opened = is_opened_by_single(calendar.schedule.dates.lines, answers.start / per_day)
  any due: Deadline, without: Cause? {
    is_undated_cause(undated, promise, Answers { ..answers, new_due: due }, without)
      and match without {
        some(:unexplained) => cause == without
        some(:holiday_start | :half_day_start) if due == answers.new_due or not is_opened =>
          cause == without
        some(usual) if usual.is_deliberate and due == answers.new_due and not calendar.works(due) =>
          cause is some(stop) and is_real_stop(calendar, due, stop)
        else => cause == :office_dates
      }
  }
}

// A cause that fits is given exactly when the deadlines differ, and only the rollover is called
// deliberate.
spec fn is_undated_cause(
  undated: Calendar,
  promise: Promise,
  answers: Answers,
  cause: Cause?,
) -> Bool {
  undated.working_minutes(answers.start, answers.new_due) == promise
    and undated.works(answers.new_due - 1)
    and (cause is none) == (answers.old_due == answers.new_due)
    and (cause is some(found) and found.is_deliberate) == is_rollover(undated, answers)
    and if cause is some(named) { fits(undated, promise, answers, named) }
}

// What has to be true of a disagreement for it to be put down to this cause, with no dated lines.
spec fn fits(calendar: Calendar, promise: Promise, answers: Answers, cause: Cause) -> Bool {
  old_due = answers.old_due else return cause is :unexplained
  start_day = answers.start / per_day
  due_day = (answers.new_due - 1) / per_day
  reopens_that_day = old_due / per_day == due_day
  is_half_day = calendar.days_off.has(DayOff { day: due_day, kind: :half_day })
  is_faulty = is_counted_with_fault(calendar, answers.start, promise, old_due)
  match cause {
    :closing_rollover => not reopens_that_day and not is_half_day
    :half_day_rollover => not reopens_that_day and is_half_day
    :lunch_rollover => reopens_that_day
    :holiday_start => is_faulty and calendar.days_off.has(DayOff { day: start_day, kind: :holiday })
    :half_day_start =>
      is_faulty and calendar.days_off.has(DayOff { day: start_day, kind: :half_day })
    :office_dates => false
    :unexplained => not (is_faulty and any off in calendar.days_off { off.day == start_day })
  }
}

// The new deadline is when the office shuts, and the old one is when it next opens.
spec fn is_rollover(calendar: Calendar, answers: Answers) -> Bool {
  opening = answers.old_due else return false
  answers.new_due < opening
    and calendar.working_minutes(answers.new_due, opening) == 0
    and calendar.works(opening)
}

// The office, with its dated lines, shuts at this instant, and in the way that the cause says.
pub spec fn is_real_stop(calendar: Calendar, due: Deadline, cause: Cause) -> Bool {
  day = (due - 1) / per_day
  reopens = calendar.working_minutes(due, (day + 1) * per_day) > 0
  is_half_day = calendar.days_off.has(DayOff { day, kind: :half_day })
    and not is_single_date(calendar.schedule.dates.lines, day)
  calendar.works(due - 1) and not calendar.works(due) and match cause {
    :lunch_rollover => reopens
    :half_day_rollover => not reopens and is_half_day
    :closing_rollover => not reopens and not is_half_day
    :holiday_start | :half_day_start | :office_dates | :unexplained => false
  }
}

// If the start's day had its usual hours, `due` would be the first working minute after the
// promise.
spec fn is_counted_with_fault(
  calendar: Calendar,
  start: Minute,
  promise: Promise,
  due: Int,
) -> Bool {
  weekly = calendar.weekly()
  midnight = (start / per_day + 1) * per_day
  first_day = usual_total(weekly, min(due, midnight)) - usual_total(weekly, start)
  is_open = if due < midnight { usually_works(weekly, due) } else { calendar.works(due) }
  is_open and first_day + calendar.working_minutes(midnight, due) == promise
}

// The old counter gave the promised minutes by the hours that it knows, or made its known fault on
// a day that a single date's line opens.
spec fn is_excused_by_dates(
  calendar: Calendar,
  undated: Calendar,
  promise: Promise,
  answers: Answers,
) -> Bool {
  due = answers.old_due else return false
  is_opened = is_opened_by_single(calendar.schedule.dates.lines, answers.start / per_day)
  (is_opened and is_counted_with_fault(undated, answers.start, promise, due))
    or (undated.working_minutes(answers.start, due) == promise
      and (undated.works(due - 1) or undated.works(due)))
}
