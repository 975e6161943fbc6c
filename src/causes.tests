import ./dates { Dates }
import ./hours { WeeklyHours }
import ./legacy
import ./plain_dates { Sketch, dates_of }
import ./samples { at, office_text, sample_calendar }
import ./schedule { Schedule }
import ./week { Week }

fn cause_given(calendar: Calendar, start: Minute, promise: Promise, old_due: Minute?) -> Cause? {
  new_due = calendar.deadline(start, promise) else panic("no deadline")
  cause_with_dates(calendar, calendar.without_dates(), promise, Answers { start, old_due, new_due })
}

fn real_cause(calendar: Calendar, start: Minute, promise: Promise) -> Cause? {
  cause_given(calendar, start, promise, legacy.deadline(calendar.weekly(), start, promise))
}

// The next two are for the sample office, with these dated lines.
fn cause_at(dated: Str, start: Str, promise: Promise) -> Cause? {
  real_cause(sample_calendar("{office_text}\n{dated}"), at(start), promise)
}

fn cause_if_old_says(dated: Str, start: Str, promise: Promise, old_due: Str) -> Cause? {
  calendar = sample_calendar("{office_text}\n{dated}")
  cause_given(calendar, at(start), promise, minutes.parse_start(old_due))
}

test cause_at {
  "", "2027-01-06 16:29", 60  => none
  "", "2027-01-06 16:30", 60  => :closing_rollover
  "", "2027-01-06 16:31", 60  => none
  "", "2027-01-05 23:00", 450 => :closing_rollover
  "", "2027-01-06 11:30", 60  => :lunch_rollover
  "", "2027-12-23 16:30", 240 => :half_day_rollover
  "", "2027-01-01 09:00", 60  => :holiday_start
  "", "2027-01-01 15:00", 60  => :holiday_start
  "", "2027-01-01 16:00", 60  => none
  "", "2027-12-24 11:30", 60  => :half_day_start
}

// An answer that's only close to a known cause isn't put down to it.
test cause_if_old_says {
  "", "2027-01-06 16:30", 60, "2027-01-07 09:00" => :closing_rollover
  "", "2027-01-06 16:30", 60, "2027-01-07 08:59" => :unexplained
  "", "2027-01-06 16:30", 60, "2027-01-07 09:01" => :unexplained
  "", "2027-01-06 16:30", 60, "2027-01-08 09:00" => :unexplained
  "", "2027-01-06 16:30", 60, "no answer"        => :unexplained
  "", "2027-01-01 09:00", 60, "2027-01-01 10:00" => :holiday_start
  "", "2027-01-01 09:00", 60, "2027-01-01 10:01" => :unexplained
}

test "in any office, the known causes explain all that the old counter does" (
  weekly: WeeklyHours,
  sketches: List<Sketch>,
  offset: u8,
  length: u16,
) {
  week = Week.of(weekly) else return
  promise = 1 + Int(length) % (3 * week.total_at(minutes.per_week))
  for dates in [Dates.new(), dates_of(sketches, samples.day("2027-12-20"))] {
    christmas = calendar.with_days_off(Schedule.of(week, dates), 2027, 2028)
    for start in at("2027-12-23 00:00") + offset..at("2028-01-05 00:00") by 131 {
      expect real_cause(christmas, start, promise) != :unexplained
    }
  }
}

const two_dates = "2027-01-07 closed\n2027-01-01 09:00-11:00"

// An answer that would be a rollover if the old counter knew of the closed day is unexplained.
test cause_if_old_says {
  two_dates, "2027-01-06 16:30", 60, "2027-01-07 09:00" => :closing_rollover
  two_dates, "2027-01-06 16:30", 60, "2027-01-08 09:00" => :unexplained
  two_dates, "2027-01-06 16:31", 60, "2027-01-07 09:01" => :office_dates
  two_dates, "2027-01-06 16:31", 60, "2027-01-07 09:02" => :unexplained
  two_dates, "2027-01-06 16:31", 60, "no answer"        => :unexplained
  two_dates, "2027-01-07 11:30", 60, "2027-01-07 13:30" => :office_dates
  two_dates, "2027-01-01 09:00", 60, "2027-01-01 10:00" => none
  two_dates, "2027-01-01 10:30", 60, "2027-01-01 11:30" => :office_dates
  two_dates, "2027-01-01 11:00", 60, "2027-01-01 12:00" => :holiday_start
}

// A stop that only a dated line makes isn't deliberate, since the old counter doesn't roll it over.
test cause_at {
  "2027-01-06 09:00-17:31 lunch 12:30-13:30", "2027-01-06 13:30", 240 => :office_dates
  "2027-01-06 13:30-19:00 lunch 17:30-18:00", "2027-01-06 13:30", 240 => :lunch_rollover
  "2027-01-06 13:00-17:00", "2027-01-06 13:00", 240                   => :office_dates
  "2027-01-07 closed", "2027-01-06 13:30", 240                        => :closing_rollover
  "2027-01-06 09:00-12:30", "2027-01-05 17:00", 240                   => :closing_rollover
  "2027-01-06 09:00-17:00 lunch 12:30-12:31", "2027-01-05 17:00", 240 => :lunch_rollover
  "2027-12-24 09:00-12:00", "2027-12-23 16:30", 240                   => :closing_rollover
  "2027-12-24 09:00-15:00 lunch 12:00-13:00", "2027-12-23 16:30", 240 => :lunch_rollover
  "2027-12-24..2027-12-24 fri 09:00-18:00", "2027-12-23 16:30", 240   => :half_day_rollover
}

test "an office that works on past midnight doesn't shut then" {
  start = at("2027-01-08 23:00")
  late = "mon-fri 09:00-24:00\n2027-01-09"
  expect real_cause(sample_calendar("{late} 00:00-01:00"), start, 60) == :office_dates
  expect real_cause(sample_calendar("{late} 00:01-01:00"), start, 60) == :closing_rollover
}

// Only a single date's line that opens the start's own day can excuse the fault.
test cause_at {
  "2027-03-30 closed", "2027-03-26 09:00", 60                          => :holiday_start
  "2027-03-27 10:00-14:00", "2027-03-26 09:00", 60                     => :holiday_start
  "2027-03-26 closed\n2027-03-30 closed", "2027-03-26 09:00", 60       => :holiday_start
  "2027-03-26..2027-03-30 mon-fri 10:00-14:00", "2027-03-26 09:00", 60 => :holiday_start
  "2027-03-26 10:00-14:00", "2027-03-26 09:00", 60                     => :office_dates
  "2027-03-26 07:00-08:00", "2027-03-26 09:00", 60                     => :holiday_start
  "2027-12-24 closed", "2027-12-24 11:30", 60                          => :half_day_start
  "2027-12-24 closed", "2027-12-24 09:00", 60                          => :office_dates
  "2027-12-24 09:00-11:00", "2027-12-24 11:30", 60                     => :office_dates
}
