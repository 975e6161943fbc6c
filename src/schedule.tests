import ./hours { Span }
import ./minutes { end_of_calendar, per_week }
import ./plain_dates { Sketch, dates_of, plain_hours }
import ./ranges { Range }
import ./samples { week_of }

// The hours change for good after the first week.
fn changed_to(hours: Hours?) -> Schedule {
  var dates = Dates.new()
  range = Range { first: 7, last: samples.day("9999-12-31"), weekdays: (:mon, :tue) }
  expect dates.add(:range(range, hours))
  Schedule.of(week_of("mon 00:00-01:00"), dates)
}

test "whole weeks are jumped inside a range" {
  schedule = changed_to(Hours { open: Span { from: 10, to: 15 }, lunch: none })
  expect schedule.total_at(1001 * per_week + 12) == 60 + 1000 * 10 + 2
  expect schedule.reaches(60 + 1000 * 10) == 1000 * per_week + per_day + 15
}

test "an office may close for good" {
  schedule = changed_to(none)
  expect schedule.total_at(end_of_calendar) == 60 and schedule.reaches(60) == 60
  expect schedule.reaches(61) > end_of_calendar
}

test "its totals agree with counting one minute at a time" (
  weekly: WeeklyHours,
  sketches: List<Sketch>,
) {
  schedule = Schedule.of(Week.of(weekly) else return, dates_of(sketches, 0))
  var total = 0
  for day in 0..36 {
    expect schedule.total_at(day * per_day) == total
    hours = plain_hours(schedule.dates.lines, day, weekly.days[day % 7]) else continue
    for time in hours.open.from..hours.open.to {
      if hours.lunch is some(lunch) and lunch.from <= time < lunch.to { continue }
      total += 1
      expect schedule.reaches(total) == day * per_day + time + 1
    }
  }
}
