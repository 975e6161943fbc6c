import ./samples { office_of, office_text }

fn week_of(text: Str) -> Week { Week.of(office_of(text)) else panic("it never opens") }

expect Week.of(office_of("half-days 12:00")) is none

test "whole weeks are jumped" {
  week = week_of(office_text)
  per_working_week = 4 * 450 + 390
  expect week.total_at(1000 * per_week + 600) == 1000 * per_working_week + 60
  expect week.reaches(1000 * per_working_week + 60) == 1000 * per_week + 600
}

test "a whole week's work ends at Friday's closing, and not on Monday" {
  expect week_of(office_text).reaches(4 * 450 + 390) == 4 * per_day + 16 * 60
}

test "an office may always be open, or for just a minute" {
  expect week_of("mon-sun 00:00-24:00").reaches(3 * per_week) == 3 * per_week
  expect week_of("mon 00:00-00:01").reaches(3) == 2 * per_week + 1
}
