import ./samples { office_text, week_of, weekly_of }

expect Week.of(weekly_of("half-days 12:00")) is none

test "whole weeks are jumped" {
  week = week_of(office_text)
  per_working_week = 4 * 450 + 390
  expect week.total_at(1000 * per_week + 600) == 1000 * per_working_week + 60
  expect week.reaches(1000 * per_working_week + 60) == 1000 * per_week + 600
}

test "a whole week's work ends at Friday's closing, and not on Monday" {
  expect week_of(office_text).reaches(4 * 450 + 390) == 4 * per_day + 16 * 60
}

test "an office may always be open, or for just a minute" {
  expect week_of("mon-sun 00:00-24:00").reaches(3 * per_week) == 3 * per_week
  expect week_of("mon 00:00-00:01").reaches(3) == 2 * per_week + 1
}

fn Week.is_open(self, minute: Size) -> Bool { @total_at(minute + 1) > @total_at(minute) }

test "the office works from opening to closing, apart from lunch" {
  week = week_of("tue 09:00-17:00 lunch 12:00-13:00")
  tuesday = 8 * per_day
  for time in [540, 719, 780, 1019] { expect week.is_open(tuesday + time) }
  for time in [539, 720, 779, 1020] { expect not week.is_open(tuesday + time) }
  expect not week.is_open(tuesday - per_day + 600)
}
