import ./dates { Dates }
import ./hours { WeeklyHours }
import ./plain_dates { Sketch, dates_of }
import ./samples { office_text, sample_calendar }
import ./schedule { Schedule }
import ./week { Week }

fn tried(office: Str, date: Str, promise: Promise) -> Text {
  starts = starts_on(sample_calendar(office), samples.day(date), promise)
  starts.map(start => copy minutes.format_start(start).last_bytes(5)).join(" ")
}

test "it tries each edge, and each start that falls due at one" {
  expect tried("mon-fri 09:00-17:00", "2027-01-06", 120)
    == "08:59 09:00 09:01 14:59 15:00 15:01 16:59 17:00 17:01"
  expect tried("mon-sun 00:00-24:00", "2027-01-06", 120) == "00:00 00:01 21:59 22:00 22:01 23:59"
}

test "it tries a holiday's usual edges, and a half day's closing, but no weekend" {
  expect tried("mon-fri 09:00-17:00", "2027-01-01", 120) == "08:59 09:00 09:01 16:59 17:00 17:01"
  expect tried("mon-fri 09:00-17:00", "2027-12-24", 120)
    == "08:59 09:00 09:01 09:59 10:00 10:01 11:59 12:00 12:01 16:59 17:00 17:01"
  expect tried(office_text, "2027-01-09", 120) == ""
}

fn tried_with(dated: Str, date: Str) -> Text { tried("mon-fri 09:00-17:00\n{dated}", date, 60) }

test "a changed day has its own edges and its weekly ones" {
  expect tried_with("2027-01-06 closed", "2027-01-06") == "08:59 09:00 09:01 16:59 17:00 17:01"
  expect tried_with("2027-01-06 07:00-10:00", "2027-01-06")
    == "06:59 07:00 07:01 07:59 08:00 08:01 08:59 09:00 09:01 09:59 10:00 10:01 16:59 17:00 17:01"
}

// Christmas Eve is a Sunday in 2028, so it has no weekly edges.
test "a range gives no edges on a holiday, or after a half day has closed" {
  range = "2028-12-01..2028-12-31 mon-sun 11:00-15:00 lunch 13:00-14:00"
  expect tried_with(range, "2028-12-24") == "10:59 11:00 11:01 11:59 12:00 12:01"
  expect tried_with(range, "2028-12-25") == "08:59 09:00 09:01 16:59 17:00 17:01"
}

fn is_working(calendar: Calendar, minute: Minute) -> Bool {
  calendar.deadline(minute, 1) == minute + 1
}

fn is_edge(calendar: Calendar, instant: Minute) -> Bool {
  is_working(calendar, instant - 1) != is_working(calendar, instant)
}

test "no start at an edge, or due at one, is missed" (
  weekly: WeeklyHours,
  sketches: List<Sketch>,
  days: u8,
  length: u16,
) {
  week = Week.of(weekly) else return
  promise = 2 + Int(length) % (3 * week.total_at(minutes.per_week))
  first_day = samples.day("2027-12-20")
  for dates in [Dates.new(), dates_of(sketches, first_day)] {
    christmas = calendar.with_days_off(Schedule.of(week, dates), 2027, 2028)
    expect_none_missed(christmas, first_day + days % 16, promise)
  }
}

fn expect_none_missed(christmas: Calendar, day: Day, promise: Promise) {
  starts = starts_on(christmas, day, promise)

  for start in day * per_day..(day + 1) * per_day {
    is_near_edge = [-1, 0, 1].any(offset => is_edge(christmas, start + offset))
    is_due_near_edge = is_working(christmas, start) and [-1, 0, 1].any(offset => {
      is_edge(christmas, christmas.deadline(start, promise + offset) else panic("no deadline"))
    })

    if is_near_edge or is_due_near_edge { expect starts.has(start) }
  }
}
