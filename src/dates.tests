import ./hours { Span }
import ./plain_dates { Sketch, dates_of, is_in, line_of, plain_hours }

fn until(hour: Int) -> Hours { Hours { open: Span { from: 0, to: hour * 60 }, lunch: none } }

test "a single date outranks a closed range, which outranks a range with hours" {
  sketches: List<Sketch> = [
    :weekdays(1, 12, :mon, :fri, until(2)),
    :every_day(3, 7, none),
    :weekdays(0, 27, :thu, :thu, none),
    :single(4, until(3)),
    :single(8, none),
  ]
  dates = dates_of(if each(false, true) { sketches.reversed() } else { sketches }, 0)
  closings = List.filled_by(14, day => (dates.hours_on(day, until(1))?.open.to else 0) / 60)
  expect closings == [1, 2, 2, 0, 3, 0, 0, 0, 0, 2, 0, 2, 1, 1]
}

fn plain_clash(line: DatedLine, other: DatedLine) -> Bool {
  if line is :single(day, _) { return other is :single(date, _) and date == day }
  (:range(range, some(_)), :range(other_range, some(_))) = (line, other) else return false
  List.filled_by(28, day => is_in(range, day) and is_in(other_range, day)).has(true)
}

test "it agrees with looking at each line, in either order" (
  sketches: List<Sketch>,
  weekly: Hours?,
) {
  var dates = Dates.new(), lines = List<DatedLine>()
  for sketch in sketches {
    line = line_of(sketch, 0)
    is_allowed = not lines.any(earlier => plain_clash(earlier, line))
    expect dates.add(line) == is_allowed
    if is_allowed { lines.insert(0, line) }
  }

  for day in 0..35 {
    expect dates.hours_on(day, weekly) == plain_hours(lines, day, weekly)
  }
}
