// These tests call the real C code.

import ./bank_holidays { plain_days_off }
import ./samples { at, office_text, weekly_of }

fn days_of(year: Year, kind: Kind) -> Text {
  found = HolidayRoutine.days_off(year, year).filter(off => off.kind == kind)
  found.map(off => "{off.date.month.zero_pad(2)}-{off.date.day.zero_pad(2)}").join(" ")
}

// New Year's Day, Christmas Day and Boxing Day are listed even when they fall on a weekend.
test days_of {
  2021, :holiday  => "01-01 04-02 04-05 05-03 05-31 08-30 12-25 12-26 12-27 12-28"
  2024, :holiday  => "01-01 03-29 04-01 05-06 05-27 08-26 12-25 12-26"
  2026, :holiday  => "01-01 04-03 04-06 05-04 05-25 08-31 12-25 12-26 12-28"
  2028, :holiday  => "01-01 01-03 04-14 04-17 05-01 05-29 08-28 12-25 12-26"
  2027, :half_day => "12-24 12-31"
}

test "the holidays of every year follow the published rules" {
  for year in 1..=9999 {
    expect HolidayRoutine.days_off(year, year) == plain_days_off(year)
  }
}

fn old_deadline(start: Str, promise: Promise) -> Text {
  due = deadline(weekly_of(office_text), at(start), promise) else return "none"
  minutes.format_start(due)
}

// It skips lunch, nights, weekends, holidays and the afternoon of a half day.
test old_deadline {
  "2027-01-06 12:00", 60  => "wed 2027-01-06 14:00"
  "2027-01-06 20:00", 1   => "thu 2027-01-07 09:01"
  "2027-01-08 15:30", 60  => "mon 2027-01-11 09:30"
  "2027-03-25 17:00", 60  => "tue 2027-03-30 09:30"
  "2027-12-23 17:00", 240 => "wed 2027-12-29 09:30"
  "9999-12-30 17:00", 600 => "none"
}

test "a deadline at closing time rolls over to the next opening" {
  expect old_deadline("2027-01-06 16:30", 60) == "thu 2027-01-07 09:00"
  expect old_deadline("2027-01-06 11:30", 60) == "wed 2027-01-06 13:30"
}

test "the day that it starts on is counted as an ordinary day" {
  expect old_deadline("2027-01-01 09:00", 60) == "fri 2027-01-01 10:00"
  expect old_deadline("2027-12-24 14:00", 60) == "fri 2027-12-24 15:00"
}

// From the last minute of the day before, 12 hours of work end at 11:59 on any day that's worked,
// and a minute more ends at noon unless it's a half day.
test "the old counter keeps the holidays and half days of every year" {
  set_time_limit(120s)
  always_open = weekly_of("mon-sun 00:00-24:00")
  for year in 1..=9999 {
    for off in plain_days_off(year) {
      day = minutes.day_of(off.date) else panic("it's in the year 0")
      if day == 0 { continue }
      midnight = day * per_day
      works_morning = deadline(always_open, midnight - 1, 720) == midnight + 719
      expect works_morning == (off.kind is :half_day)
      expect deadline(always_open, midnight - 1, 721) != midnight + 720
    }
  }
}
