// Ranges of dates, and an index of them. Each weekday has its own runs of weeks there, since ranges
// that name different weekdays can overlap without sharing a date.

import ./hours { Hours }
import ./minutes { Day, Weekday }
import ./runs { Run, Runs }

// Both ends are included, of the dates and of the weekdays.
pub data Range { first: Day, last: Day, weekdays: (Weekday, Weekday) }

pub spec fn Range.covers(self, day: Int) -> Bool {
  @first <= day <= @last and Int(@weekdays.0) <= day % 7 <= Int(@weekdays.1)
}

// The range covers this weekday from the first of these weeks, and up to the second.
fn Range.weeks(self, weekday: Int) -> (Int, Int) {
  require 0 <= weekday < 7
  claim every week: Int { (result.0 <= week < result.1) == @covers(7 * week + weekday) }

  if not (Int(@weekdays.0) <= weekday <= Int(@weekdays.1)) { return (0, 0) }
  ((@first + 6 - weekday) / 7, (@last + 7 - weekday) / 7)
}

pub type Ranges { by_weekday: List<Runs> }
  claim @by_weekday.size == 7

pub spec fn Ranges.gives(self, day: Int, hours: Hours?) -> Bool {
  day >= 0 and @by_weekday[day % 7].gives(day / 7, hours)
}

pub fn Ranges.new() -> Ranges {
  claim every day: Int, hours: Hours? { not result.gives(day, hours) }

  Ranges { by_weekday: List.filled(7, Runs.new()) }
}

pub fn Ranges.find(self, day: Size) -> Run? {
  claim if result is some(run) { @gives(day, run.hours) }
  claim every hours: Hours? {
    if @gives(day, hours) { result is not none }
  }

  @by_weekday[day % 7].find(day / 7, day / 7 + 1)
}

pub fn Ranges.overlaps(self, range: Range) -> Bool {
  claim result == any day: Int, hours: Hours? { range.covers(day) and @gives(day, hours) }

  for weekday, runs in @by_weekday {
    (from, to) = range.weeks(weekday)
    if runs.find(from, to) is some(run) {
      spec shared_day = 7 * max(from, run.from) + weekday
      prove range.covers(shared_day) and @gives(shared_day, run.hours)
      return true
    }
  }

  false
}

pub fn Ranges.add(edit self, range: Range, hours: Hours?) {
  proved require every day: Int, other: Hours? {
    if range.covers(day) and @gives(day, other) { other == hours }
  }

  claim every day: Int, other: Hours? {
    @gives(day, other) == ((old self).gives(day, other) or (range.covers(day) and other == hours))
  }

  for weekday in 0..7 {
    invariant every done in 0..weekday {
      every week: Int, other: Hours? {
        @by_weekday[done].gives(week, other)
          == ((old @by_weekday)[done].gives(week, other)
            or (range.covers(7 * week + done) and other == hours))
      }
    }

    (from, to) = range.weeks(weekday)
    if from < to { @by_weekday[weekday].add(Run { from, to, hours }) }
  }
}
