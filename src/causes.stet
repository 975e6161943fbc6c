// Says why the old counter's deadline differs from the new one. A cause is only given if it
// predicts the old deadline to the minute, so a fault can't hide behind one that's known. The rule
// for each cause is in causes/rules.stet.

part causes/rules, causes/lemmas

import ./calendar { Calendar, DayOff, counts_add_up, same_count }
import ./dates { is_opened_by_single, is_single_date }
import ./legacy { Kind }
import ./minutes { Deadline, Minute, Promise, end_of_calendar, per_day }
import ./week { usual_total, usual_total_grows, usually_works }

pub table Cause     | is_deliberate: Bool | title: Str {
  closing_rollover  | true                | "a deadline at closing time no longer rolls over"
  half_day_rollover | true                | "a deadline at a half day's closing no longer rolls over"
  lunch_rollover    | true                | "a deadline at the start of lunch no longer rolls over"
  holiday_start     | false               | "the old counter works through a holiday that it starts on"
  half_day_start    | false               | "the old counter works all of a half day that it starts on"
  office_dates      | false               | "the old counter doesn't know the office's own dates"
  unexplained       | false               | "no known cause gives the old counter's deadline"
}

// What the two methods say about one start. The old counter may have no answer.
pub data Answers { start: Minute, old_due: Minute?, new_due: Deadline }

// Returns none if the two methods agree. `undated` is `calendar` without its dated lines.
pub fn cause_with_dates(
  calendar: Calendar,
  undated: Calendar,
  promise: Promise,
  answers: Answers,
) -> Cause? {
  proved require undated.schedule.dates.lines.size == 0
  proved require undated.working_minutes(answers.start, end_of_calendar) >= promise
  proved require calendar.works(answers.new_due - 1)
  claim is_cause(calendar, undated, promise, answers, result)

  // The office's dates are never an excuse for an answer that the old counter shouldn't have given.
  claim if result == :office_dates { is_excused_by_dates(calendar, undated, promise, answers) }

  if answers.old_due == answers.new_due { return none }
  due = undated.deadline(answers.start, promise) else panic("the caller proves that it fits")
  without = cause_without_dates(undated, promise, Answers { ..answers, new_due: due })
  is_moved = due != answers.new_due
  match without {
    some(:unexplained) => without
    some(:holiday_start | :half_day_start) => {
      is_opened = calendar.schedule.dates.has_open_single(answers.start / per_day)
      if is_moved and is_opened { :office_dates } else { without }
    }
    some(cause) if cause.is_deliberate and not is_moved and not calendar.is_open(due) =>
      rollover_cause(calendar, due)
    else => :office_dates
  }
}

// Returns none if the two methods agree.
fn cause_without_dates(undated: Calendar, promise: Promise, answers: Answers) -> Cause? {
  proved require undated.schedule.dates.lines.size == 0
  proved require undated.working_minutes(answers.start, answers.new_due) == promise
  proved require undated.works(answers.new_due - 1)
  claim is_cause_without_dates(undated, promise, answers, result)

  // A deliberate change never gives or takes a working minute.
  claim if result is some(cause) and cause.is_deliberate {
    answers.old_due is some(due) and undated.working_minutes(answers.start, due) == promise
  }

  Answers { start, old_due, new_due } = answers
  old_minute = old_due else return :unexplained
  if old_minute == new_due { return none }

  next_opening = undated.working_minute_after(undated.total_at(new_due))

  // Only one working minute has this total before it, and it isn't before the new deadline.
  proof counts_add_up(undated, old_minute, new_due - 1)
  proof counts_add_up(undated, old_minute + 1, next_opening)
  proof counts_add_up(undated, next_opening + 1, old_minute)
  if old_minute == next_opening { return rollover_cause(undated, new_due) }

  kind = undated.kind_of(start / per_day) else return :unexplained
  faulty_due = due_if_first_day_is_ordinary(undated, start, promise)
  proof fault_gives_one_deadline(undated, start, promise, old_minute, faulty_due)
  proof fault_gives_one_deadline(undated, start, promise, faulty_due, old_minute)
  if old_minute != faulty_due { return :unexplained }
  match kind {
    :holiday => :holiday_start
    :half_day => :half_day_start
  }
}

// Names the stop that the office makes at this deadline.
fn rollover_cause(calendar: Calendar, due: Deadline) -> Cause {
  proved require calendar.works(due - 1) and not calendar.works(due)
  claim is_real_stop(calendar, due, result)

  day = (due - 1) / per_day
  midnight = (day + 1) * per_day
  proof counts_add_up(calendar, due, midnight)
  if calendar.total_at(midnight) > calendar.total_at(due) { return :lunch_rollover }
  is_half_day = calendar.kind_of(day) == :half_day and not calendar.schedule.dates.has_single(day)
  if is_half_day { :half_day_rollover } else { :closing_rollover }
}

// The deadline, after any rollover, if the rest of the start's day had its usual hours.
fn due_if_first_day_is_ordinary(calendar: Calendar, start: Minute, promise: Promise) -> Int {
  claim is_counted_with_fault(calendar, start, promise, result)

  week = calendar.schedule.week
  midnight = (start / per_day + 1) * per_day
  first_day = week.total_at(midnight) - week.total_at(start)
  due = if promise < first_day {
    week.reaches(week.total_at(start) + promise + 1) - 1
  } else {
    calendar.working_minute_after(calendar.total_at(midnight) + promise - first_day)
  }

  // It's before midnight exactly when the first day is enough.
  proof usual_total_grows(week.hours, midnight, due)
  proof counts_add_up(calendar, due + 1, midnight)
  proof counts_add_up(calendar, midnight, due)
  due
}
