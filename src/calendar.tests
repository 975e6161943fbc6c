import ./dates { DatedLine }
import ./hours { WeeklyHours }
import ./plain_dates { Sketch, dates_of, plain_hours }
import ./samples { office_text, schedule_of }
import ./week { Week }

// Tuesday and Friday of the first week are holidays, and Thursday is a half day.
fn calendar_of(office: Str) -> Calendar {
  days_off: DaysOff = [
    DayOff { day: 1, kind: :holiday },
    DayOff { day: 3, kind: :half_day },
    DayOff { day: 4, kind: :holiday },
  ]
  Calendar.of(schedule_of(office), days_off)
}

fn due(office: Str, start: Str, promise: Promise) -> Text {
  deadline = calendar_of(office).deadline(samples.at(start), promise) else return "none"
  minutes.format_deadline(deadline)
}

fn due_in_seconds(office: Str, start: Str, promise: Promise) -> Text {
  second = seconds.parse_start(start) else panic("bad sample time")
  deadline = calendar_of(office).deadline_in_seconds(second, promise) else return "none"
  seconds.format_deadline(deadline)
}

test "a deadline at closing time, or at the start of lunch, stays there" {
  expect due(office_text, "0001-01-01 16:30", 60) == "mon 0001-01-01 17:30"
  expect due(office_text, "0001-01-01 11:30", 60) == "mon 0001-01-01 12:30"
  expect due(office_text, "0001-01-04 11:00", 60) == "thu 0001-01-04 12:00"
  expect due("mon-sun 00:00-24:00", "0001-01-01 23:00", 60) == "mon 0001-01-01 24:00"
}

test "a minute more goes on to the next opening" {
  expect due(office_text, "0001-01-01 16:30", 61) == "wed 0001-01-03 09:01"
  expect due(office_text, "0001-01-01 11:30", 61) == "mon 0001-01-01 13:31"
  expect due(office_text, "0001-01-04 11:00", 61) == "mon 0001-01-08 09:01"
}

test "a start on a holiday, or after a half day has closed, waits for the next opening" {
  expect due(office_text, "0001-01-02 10:00", 60) == "wed 0001-01-03 10:00"
  expect due(office_text, "0001-01-04 14:00", 60) == "mon 0001-01-08 10:00"
}

test "there's no deadline past the end of the calendar" {
  expect due("mon-sun 00:00-24:00", "9999-12-31 23:00", 60) == "fri 9999-12-31 24:00"
  expect due("mon-sun 00:00-24:00", "9999-12-31 23:00", 61) == "none"
  expect due("mon 09:00-09:01", "9999-12-31 23:59", end_of_calendar) == "none"
}

test "seconds that are left when the office shuts go on to the next opening" {
  expect due_in_seconds(office_text, "0001-01-01 16:29:59", 60) == "mon 0001-01-01 17:29:59"
  expect due_in_seconds(office_text, "0001-01-01 16:30:00", 60) == "mon 0001-01-01 17:30:00"
  expect due_in_seconds(office_text, "0001-01-01 16:30:01", 60) == "wed 0001-01-03 09:00:01"
  expect due_in_seconds(office_text, "0001-01-01 17:29:59", 1) == "wed 0001-01-03 09:00:59"
  expect due_in_seconds(office_text, "0001-01-01 11:30:30", 60) == "mon 0001-01-01 13:30:30"
  expect due_in_seconds(office_text, "0001-01-04 11:00:59", 60) == "mon 0001-01-08 09:00:59"
}

test "a start's seconds don't count while the office is shut" {
  expect due_in_seconds(office_text, "0001-01-01 08:59:30", 60) == "mon 0001-01-01 10:00:00"
  expect due_in_seconds(office_text, "0001-01-01 08:59:30", 450) == "mon 0001-01-01 17:30:00"
  expect due_in_seconds(office_text, "0001-01-01 12:30:01", 60) == "mon 0001-01-01 14:30:00"
  expect due_in_seconds(office_text, "0001-01-01 17:30:01", 60) == "wed 0001-01-03 10:00:00"
  expect due_in_seconds(office_text, "0001-01-02 10:00:42", 60) == "wed 0001-01-03 10:00:00"
  expect due_in_seconds(office_text, "0001-01-04 12:00:42", 60) == "mon 0001-01-08 10:00:00"
}

test "there's no deadline even a second past the end of the calendar" {
  always = "mon-sun 00:00-24:00"
  expect due_in_seconds(always, "9999-12-31 23:00:00", 60) == "fri 9999-12-31 24:00:00"
  expect due_in_seconds(always, "9999-12-31 23:00:01", 60) == "none"
  expect due_in_seconds("mon 09:00-09:01", "9999-12-31 23:59:59", end_of_calendar) == "none"
}

// Counts one second at a time, and its start and its result are in seconds.
// `kinds` has an item for each of the first days.
fn plain_deadline(
  weekly: WeeklyHours,
  lines: [DatedLine],
  kinds: [Kind?],
  start: Int,
  promise: Int,
) -> Int {
  var day = start / 86_400 - 1, left = promise * 60
  loop {
    day += 1
    hours = plain_hours(lines, day, weekly.days[day % 7]) else continue
    is_single = lines.any(line => line is :single(date, _) and date == day)
    kind = if day < kinds.size and not is_single { kinds[day] } else { none }
    for time in hours.open.from..hours.open.to {
      if kind == :holiday { continue }
      if kind == :half_day and time >= weekly.half_day_closing { continue }
      if hours.lunch is some(lunch) and lunch.from <= time < lunch.to { continue }
      begins = day * 86_400 + time * 60
      for second in begins..begins + 60 {
        if second >= start { left -= 1 }
        if left == 0 { return second + 1 }
      }
    }
  }
}

type EarlyStart = Int where 0 <= it < 21 * per_day
type ExtraSeconds = Int where 0 <= it < 60

test "it agrees with counting one second at a time" (
  weekly: WeeklyHours,
  sketches: List<Sketch>,
  kinds: List<Kind?>,
  start: EarlyStart,
  extra: ExtraSeconds,
  length: u16,
) {
  week = Week.of(weekly) else return
  promise = 1 + Int(length) % (3 * week.total_at(minutes.per_week))  // Up to three weeks' work.
  var days_off = List<DayOff>()
  for day, kind in kinds {
    if kind is some(found) { days_off.push(DayOff { day, kind: found }) }
  }

  for dates in [Dates.new(), dates_of(sketches, 0)] {
    calendar = Calendar.of(Schedule.of(week, dates), days_off)
    expect calendar.deadline(start, promise).map(minute => minute * 60)
      == plain_deadline(weekly, dates.lines, kinds, start * 60, promise)
    expect calendar.deadline_in_seconds(start * 60 + extra, promise)
      == plain_deadline(weekly, dates.lines, kinds, start * 60 + extra, promise)
  }
}
