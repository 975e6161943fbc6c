// Says why the old counter's deadline differs from the new one. A cause is only given if it
// predicts the old deadline to the minute, so a fault can't hide behind one that's known.

import ./calendar { Calendar, DayOff, counts_add_up, same_count }
import ./dates { is_opened_by_single, is_single_date }
import ./minutes { Deadline, Minute, Promise, per_day }
import ./week { usual_total, usual_total_grows, usually_works }

pub table Cause     | is_deliberate: Bool | title: Str {
  closing_rollover  | true                | "a deadline at closing time no longer rolls over"
  half_day_rollover | true                | "a deadline at a half day's closing no longer rolls over"
  lunch_rollover    | true                | "a deadline at the start of lunch no longer rolls over"
  holiday_start     | false               | "the old counter works through a holiday that it starts on"
  half_day_start    | false               | "the old counter works all of a half day that it starts on"
  office_dates      | false               | "the old counter doesn't know the office's own dates"
  unexplained       | false               | "no known cause gives the old counter's deadline"
}

// What the two methods say about one start. The old counter may have no answer.
pub data Answers { start: Minute, old_due: Minute?, new_due: Deadline }

// Names the stop that the office makes at this deadline. Returns none if it goes on working.
fn rollover_cause(calendar: Calendar, due: Deadline) -> Cause? {
  proved require calendar.works(due - 1)
  claim (result is none) == calendar.works(due)
  claim if result is some(cause) { is_real_stop(calendar, due, cause) }

  day = (due - 1) / per_day
  total = calendar.total_at(due)
  proof counts_add_up(calendar, due, (day + 1) * per_day)
  if calendar.total_at(due + 1) > total { return none }
  if calendar.total_at((day + 1) * per_day) > total { return :lunch_rollover }
  is_half_day = calendar.kind_of(day) == :half_day and not calendar.schedule.dates.has_single(day)
  if is_half_day { :half_day_rollover } else { :closing_rollover }
}

// The deadline, after any rollover, if the rest of the start's day had its usual hours.
fn due_if_first_day_is_ordinary(calendar: Calendar, start: Minute, promise: Promise) -> Int {
  claim is_counted_with_fault(calendar, start, promise, result)

  week = calendar.schedule.week
  midnight = (start / per_day + 1) * per_day
  first_day = week.total_at(midnight) - week.total_at(start)
  due = if promise < first_day {
    week.reaches(week.total_at(start) + promise + 1) - 1
  } else {
    calendar.working_minute_after(calendar.total_at(midnight) + promise - first_day)
  }

  // It's before midnight exactly when the first day is enough.
  proof usual_total_grows(week.hours, midnight, due)
  proof counts_add_up(calendar, due + 1, midnight)
  proof counts_add_up(calendar, midnight, due)
  due
}

// The cause in a calendar that has no dated lines. Returns none if the two agree.
fn cause_of(calendar: Calendar, promise: Promise, answers: Answers) -> Cause? {
  proved require calendar.schedule.dates.lines.size == 0
  proved require calendar.working_minutes(answers.start, answers.new_due) == promise
  proved require calendar.works(answers.new_due - 1)
  claim (result is none) == (answers.old_due == answers.new_due)
  claim (result is some(cause) and cause.is_deliberate) == is_rollover(calendar, answers)

  // A deliberate change never gives or takes a working minute.
  claim if result is some(cause) and cause.is_deliberate {
    answers.old_due is some(due) and calendar.working_minutes(answers.start, due) == promise
  }

  claim if result is some(cause) { fits(calendar, promise, answers, cause) }

  Answers { start, old_due, new_due } = answers
  old_minute = old_due else return :unexplained
  if old_minute == new_due { return none }

  next_opening = calendar.working_minute_after(calendar.total_at(new_due))

  // Only one working minute has this total before it, and it isn't before the new deadline.
  proof counts_add_up(calendar, old_minute, new_due - 1)
  proof counts_add_up(calendar, old_minute + 1, next_opening)
  proof counts_add_up(calendar, next_opening + 1, old_minute)

  // The office reopens that day exactly when the next opening is before midnight.
  spec midnight = ((new_due - 1) / per_day + 1) * per_day
  proof counts_add_up(calendar, new_due, midnight)
  proof counts_add_up(calendar, next_opening + 1, midnight)
  proof counts_add_up(calendar, midnight, next_opening)
  if old_minute == next_opening { return rollover_cause(calendar, new_due) }

  kind = calendar.kind_of(start / per_day) else return :unexplained
  faulty_due = due_if_first_day_is_ordinary(calendar, start, promise)
  proof fault_gives_one_deadline(calendar, start, promise, old_minute, faulty_due)
  proof fault_gives_one_deadline(calendar, start, promise, faulty_due, old_minute)
  if old_minute != faulty_due { return :unexplained }
  match kind {
    :holiday => :holiday_start
    :half_day => :half_day_start
  }
}

// A cause that fits is given exactly when the deadlines differ, and only the rollover is called
// deliberate.
spec fn is_undated_cause(
  undated: Calendar,
  promise: Promise,
  answers: Answers,
  cause: Cause?,
) -> Bool {
  undated.working_minutes(answers.start, answers.new_due) == promise
    and undated.works(answers.new_due - 1)
    and (cause is none) == (answers.old_due == answers.new_due)
    and (cause is some(found) and found.is_deliberate) == is_rollover(undated, answers)
    and if cause is some(named) { fits(undated, promise, answers, named) }
}

// The cause depends on what it would be with no dated lines. An unexplained disagreement stays so.
// So does an old fault, unless a single date's line opens the start's day and the deadline has
// moved. A rollover needs the office to shut at the same deadline, and is named for the real stop.
// Any other disagreement is put down to the dated lines.
pub spec fn is_cause(
  calendar: Calendar,
  undated: Calendar,
  promise: Promise,
  answers: Answers,
  cause: Cause?,
) -> Bool {
  if answers.old_due == answers.new_due { return cause is none }
  is_opened = is_opened_by_single(calendar.schedule.dates.lines, answers.start / per_day)
  any due: Deadline, without: Cause? {
    is_undated_cause(undated, promise, Answers { ..answers, new_due: due }, without)
      and match without {
        some(:unexplained) => cause == without
        some(:holiday_start | :half_day_start) if due == answers.new_due or not is_opened =>
          cause == without
        some(usual) if usual.is_deliberate and due == answers.new_due and not calendar.works(due) =>
          cause is some(stop) and is_real_stop(calendar, due, stop)
        else => cause == :office_dates
      }
  }
}

// `undated` is the office's calendar without its dated lines, and has to have a deadline for this
// start. Returns none if the two agree.
pub fn cause_with_dates(
  calendar: Calendar,
  undated: Calendar,
  promise: Promise,
  answers: Answers,
) -> Cause? {
  proved require undated.schedule.dates.lines.size == 0
  proved require calendar.works(answers.new_due - 1)
  claim is_cause(calendar, undated, promise, answers, result)
  claim (result is none) == (answers.old_due == answers.new_due)

  // The office's dates are never an excuse for an answer that the old counter shouldn't have given.
  claim if result == :office_dates { is_excused_by_dates(calendar, undated, promise, answers) }

  if answers.old_due == answers.new_due { return none }
  due = undated.deadline(answers.start, promise) else panic("a later start's deadline fits")
  without = cause_of(undated, promise, Answers { ..answers, new_due: due })
  is_moved = due != answers.new_due
  match without {
    some(:unexplained) => without
    some(:holiday_start | :half_day_start) => {
      is_opened = calendar.schedule.dates.has_open_single(answers.start / per_day)
      if is_moved and is_opened { :office_dates } else { without }
    }
    some(cause) if cause.is_deliberate and not is_moved =>
      rollover_cause(calendar, due) else :office_dates
    else => :office_dates
  }
}

// The office, with its dated lines, shuts at this instant, and in the way that the cause says.
pub spec fn is_real_stop(calendar: Calendar, due: Deadline, cause: Cause) -> Bool {
  day = (due - 1) / per_day
  reopens = calendar.working_minutes(due, (day + 1) * per_day) > 0
  is_half_day = calendar.days_off.has(DayOff { day, kind: :half_day })
    and not is_single_date(calendar.schedule.dates.lines, day)
  calendar.works(due - 1) and not calendar.works(due) and match cause {
    :lunch_rollover => reopens
    :half_day_rollover => not reopens and is_half_day
    :closing_rollover => not reopens and not is_half_day
    :holiday_start | :half_day_start | :office_dates | :unexplained => false
  }
}

// With no dated lines, none of the rules about them changes a cause.
pub proof fn no_dated_lines_change_no_cause(
  calendar: Calendar,
  undated: Calendar,
  promise: Promise,
  answers: Answers,
  cause: Cause?,
) {
  require calendar.schedule.dates.lines.size == 0 and undated.schedule.dates.lines.size == 0
  require calendar.schedule.week == undated.schedule.week and calendar.days_off == undated.days_off
  require calendar.working_minutes(answers.start, answers.new_due) == promise
  require calendar.works(answers.new_due - 1)
  require is_cause(calendar, undated, promise, answers, cause)
  claim is_undated_cause(undated, promise, answers, cause)

  spec midnight = ((answers.new_due - 1) / per_day + 1) * per_day
  prove every minute: Int { calendar.works(minute) == undated.works(minute) }
  same_count(calendar, undated, answers.start, answers.new_due)
  same_count(calendar, undated, answers.new_due, midnight)
  prove every due: Deadline {
    if undated.working_minutes(answers.start, due) == promise and undated.works(due - 1) {
      due == answers.new_due
    }
  } by {
    counts_add_up(undated, answers.start, answers.new_due)
    counts_add_up(undated, due, answers.new_due - 1)
  }

  if answers.old_due is some(opening) {
    counts_add_up(undated, answers.new_due + 1, opening)
    counts_add_up(undated, answers.new_due, midnight)
    counts_add_up(undated, opening + 1, midnight)
    counts_add_up(undated, midnight, opening)
  }
}

// The old counter gave the promised minutes by the hours that it knows, or made its known fault on
// a day that a single date's line opens.
spec fn is_excused_by_dates(
  calendar: Calendar,
  undated: Calendar,
  promise: Promise,
  answers: Answers,
) -> Bool {
  due = answers.old_due else return false
  is_opened = is_opened_by_single(calendar.schedule.dates.lines, answers.start / per_day)
  (is_opened and is_counted_with_fault(undated, answers.start, promise, due))
    or (undated.working_minutes(answers.start, due) == promise
      and (undated.works(due - 1) or undated.works(due)))
}

// The new deadline is when the office shuts, and the old one is when it next opens.
spec fn is_rollover(calendar: Calendar, answers: Answers) -> Bool {
  opening = answers.old_due else return false
  answers.new_due < opening
    and calendar.working_minutes(answers.new_due, opening) == 0
    and calendar.works(opening)
}

// If the start's day had its usual hours, `due` would be the first working minute after the
// promise.
spec fn is_counted_with_fault(
  calendar: Calendar,
  start: Minute,
  promise: Promise,
  due: Int,
) -> Bool {
  weekly = calendar.weekly()
  midnight = (start / per_day + 1) * per_day
  first_day = usual_total(weekly, min(due, midnight)) - usual_total(weekly, start)
  is_open = if due < midnight { usually_works(weekly, due) } else { calendar.works(due) }
  is_open and first_day + calendar.working_minutes(midnight, due) == promise
}

proof fn fault_gives_one_deadline(
  calendar: Calendar,
  start: Minute,
  promise: Promise,
  due: Int,
  later: Int,
) {
  claim if due < later and is_counted_with_fault(calendar, start, promise, due) {
    not is_counted_with_fault(calendar, start, promise, later)
  }

  spec midnight = (start / per_day + 1) * per_day
  usual_total_grows(calendar.weekly(), due, start)
  usual_total_grows(calendar.weekly(), due + 1, min(later, midnight))
}

// What has to be true of a disagreement for it to be put down to this cause, with no dated lines.
spec fn fits(calendar: Calendar, promise: Promise, answers: Answers, cause: Cause) -> Bool {
  old_due = answers.old_due else return cause is :unexplained
  start_day = answers.start / per_day
  due_day = (answers.new_due - 1) / per_day
  reopens_that_day = old_due / per_day == due_day
  is_half_day = calendar.days_off.has(DayOff { day: due_day, kind: :half_day })
  is_faulty = is_counted_with_fault(calendar, answers.start, promise, old_due)
  match cause {
    :closing_rollover => not reopens_that_day and not is_half_day
    :half_day_rollover => not reopens_that_day and is_half_day
    :lunch_rollover => reopens_that_day
    :holiday_start => is_faulty and calendar.days_off.has(DayOff { day: start_day, kind: :holiday })
    :half_day_start =>
      is_faulty and calendar.days_off.has(DayOff { day: start_day, kind: :half_day })
    :office_dates => false
    :unexplained => not (is_faulty and any off in calendar.days_off { off.day == start_day })
  }
}
