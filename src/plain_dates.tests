// Generated dated lines, and a second version of their rules that looks at one line at a time.

import ./dates { DatedLine, Dates }
import ./hours { Hours }
import ./minutes { Day, Weekday }
import ./ranges { Range }

// Generated lines are all within four weeks, so that they often overlap.
pub type Offset = Int where 0 <= it < 28

pub type Sketch =
  | single(Offset, Hours?)
  | every_day(Offset, Offset, Hours?)
  | weekdays(Offset, Offset, Weekday, Weekday, Hours?)

pub fn line_of(sketch: Sketch, first_day: Day) -> DatedLine {
  (one, other, weekdays, hours) = match sketch {
    :single(offset, given) => return :single(first_day + offset, given)
    :every_day(a, b, given) => (a, b, (Weekday.mon, Weekday.sun), given)
    :weekdays(a, b, x, y, given) => (a, b, if Int(x) <= Int(y) { (x, y) } else { (y, x) }, given)
  }

  :range(
    Range { first: first_day + min(one, other), last: first_day + max(one, other), weekdays },
    hours,
  )
}

// Leaves out the lines that an office's file couldn't have.
pub fn dates_of(sketches: [Sketch], first_day: Day) -> Dates {
  var dates = Dates.new()
  for sketch in sketches { _ = dates.add(line_of(sketch, first_day)) }
  dates
}

pub fn is_in(range: Range, day: Int) -> Bool {
  (first, last) = range.weekdays
  range.first <= day <= range.last
    and Weekday.all[Int(first)..Int(last) + 1].has(Weekday.all[day % 7])
}

pub fn plain_hours(lines: [DatedLine], day: Int, weekly: Hours?) -> Hours? {
  for line in lines {
    if line is :single(date, hours) and date == day { return hours }
  }

  for line in lines {
    if line is :range(range, none) and is_in(range, day) { return none }
  }

  for line in lines {
    if line is :range(range, hours) and is_in(range, day) { return hours }
  }

  weekly
}
