// What follows from the rules for causes.

part of causes

pub proof fn every_disagreement_has_a_cause(
  calendar: Calendar,
  undated: Calendar,
  promise: Promise,
  answers: Answers,
  cause: Cause?,
) {
  require is_cause(calendar, undated, promise, answers, cause)
  claim (cause is none) == (answers.old_due == answers.new_due)
}

// It's a rollover by the hours that the old counter knows, and the office really makes that stop.
pub proof fn a_deliberate_change_is_a_real_rollover(
  calendar: Calendar,
  undated: Calendar,
  promise: Promise,
  answers: Answers,
  cause: Cause,
) {
  require is_cause(calendar, undated, promise, answers, cause) and cause.is_deliberate
  claim is_rollover(undated, answers) and is_real_stop(calendar, answers.new_due, cause)
}

// With no dated lines, none of the rules about them changes a cause.
pub proof fn no_dated_lines_change_no_cause(
  calendar: Calendar,
  undated: Calendar,
  promise: Promise,
  answers: Answers,
  cause: Cause?,
) {
  require calendar.schedule.dates.lines.size == 0 and undated.schedule.dates.lines.size == 0
  require calendar.schedule.week == undated.schedule.week and calendar.days_off == undated.days_off
  require calendar.working_minutes(answers.start, answers.new_due) == promise
  require calendar.works(answers.new_due - 1)
  require is_cause(calendar, undated, promise, answers, cause)
  claim is_cause_without_dates(undated, promise, answers, cause)

  spec midnight = ((answers.new_due - 1) / per_day + 1) * per_day
  prove every minute: Int { calendar.works(minute) == undated.works(minute) }

  // So both calendars count the same minutes up to the deadline…
  same_count(calendar, undated, answers.start, answers.new_due)

  // …and from there to midnight, which decides what the stop is called.
  same_count(calendar, undated, answers.new_due, midnight)
  prove every due: Deadline {
    if undated.working_minutes(answers.start, due) == promise and undated.works(due - 1) {
      due == answers.new_due
    }
  } by {
    counts_add_up(undated, answers.start, answers.new_due)
    counts_add_up(undated, due, answers.new_due - 1)
  }
}

proof fn fault_gives_one_deadline(
  calendar: Calendar,
  start: Minute,
  promise: Promise,
  due: Int,
  later: Int,
) {
  claim if due < later and is_counted_with_fault(calendar, start, promise, due) {
    not is_counted_with_fault(calendar, start, promise, later)
  }

  spec midnight = (start / per_day + 1) * per_day
  usual_total_grows(calendar.weekly(), due, start)
  usual_total_grows(calendar.weekly(), due + 1, min(later, midnight))
}
