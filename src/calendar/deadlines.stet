// A deadline is where the running total has grown by the promise since the start. A start that has
// seconds is counted in seconds, from the same totals of minutes.

part of calendar

// Returns none if the calendar ends first.
pub fn Calendar.deadline(self, start: Minute, promise: Promise) -> Deadline? {
  claim never panics
  claim (result is none) == (@working_minutes(start, end_of_calendar) < promise)
  claim if result is some(due) { @working_minutes(start, due) == promise }

  // It ends a working minute, so it stays at closing time, and is never inside a break.
  claim if result is some(due) { start < due and @works(due - 1) }

  due = @reaches(@total_at(start) + promise)
  proof counts_add_up(self, start, due)
  proof counts_add_up(self, due, start)
  proof counts_add_up(self, start, end_of_calendar)
  proof counts_add_up(self, due, end_of_calendar)
  proof counts_add_up(self, end_of_calendar, due - 1)
  Deadline.of(due)
}

// The deadline of a start that has seconds. Returns none if the calendar ends first.
pub fn Calendar.deadline_in_seconds(self, start: Second, promise: Promise) -> seconds.Deadline? {
  claim never panics
  claim (result is none) == (@working_seconds(start, seconds.end_of_calendar) < 60 * promise)
  claim if result is some(due) { @working_seconds(start, due) == 60 * promise }

  // It ends a working second, so seconds that are left at closing time wait for the next opening.
  claim if result is some(due) { start < due and @works((due - 1) / 60) }

  before_last = @seconds_before(start) + promise * per_minute - 1
  last_minute = @working_minute_after(before_last / per_minute)
  due = last_minute * per_minute + before_last % per_minute + 1
  proof seconds_from_minutes(self, due - 1)
  proof seconds_add_up(self, start, due)
  proof seconds_add_up(self, due, start)
  proof seconds_add_up(self, start, seconds.end_of_calendar)
  proof seconds_add_up(self, due, seconds.end_of_calendar)
  proof seconds_add_up(self, seconds.end_of_calendar, due - 1)
  seconds.Deadline.of(due)
}

// The working seconds before this one. Those of its own minute only count if the office is open.
fn Calendar.seconds_before(self, second: Second) -> Int {
  claim result == @working_seconds(0, second)

  proof seconds_from_minutes(self, second)
  minute = second / per_minute
  total = @total_at(minute)
  is_open = @total_at(minute + 1) > total
  total * per_minute + if is_open { second % per_minute } else { 0 }
}
