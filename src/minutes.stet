// Time on the office's own clock, counted in minutes from the start of 1 January of the year 1.
// That day is a Monday, so weeks begin at multiples of `per_week`.

import time { Date }

pub const per_day = 24 * 60
pub const per_week = 7 * per_day

// The calendar ends with the year 9999, since a date's year has four digits.
const day_count = 3_652_059
pub const end_of_calendar = day_count * per_day
const days_before_1970 = 719_162

pub type Day = Int where 0 <= it < day_count

// A minute of the calendar, or the instant at which it begins.
pub type Minute = Int where 0 <= it < end_of_calendar

// The instant at which some minute ends.
pub type Deadline = Int where 0 < it <= end_of_calendar

// A number of minutes or hours. No more than this would fit in the calendar.
pub type Count = Int where 0 <= it <= end_of_calendar

// How many working minutes a reply may take.
pub type Promise = Int where 0 < it <= end_of_calendar

// Minutes since midnight, from 00:00 to 24:00.
pub type ClockTime = Int where 0 <= it <= per_day

pub type Weekday = mon | tue | wed | thu | fri | sat | sun

// Returns none for a date in the year 0.
pub fn day_of(date: Date) -> Day? {
  claim (result is none) == (date.year == 0)
  claim if result is some(day) { date_of(day) == date }

  Day.of(date.day_number() + days_before_1970)
}

pub fn date_of(day: Day) -> Date {
  claim time.epoch_day(result) == time.epoch_day(Date { year: 1, month: 1, day: 1 }) + day
  claim result.weekday() == day % 7 + 1

  Date.from_day_number(day - days_before_1970)
}

// How a time of day is written, as in 09:30.
pub spec fn clock_text(clock_time: Int) -> [u8] {
  two_digits(clock_time / 60) + ":" + two_digits(clock_time % 60)
}

pub spec fn two_digits(number: Int) -> [u8] {
  [u8.wrap(48 + number / 10), u8.wrap(48 + number % 10)]
}

// The text is this start's date and time, with a space or a T between them.
pub spec fn spells_start(text: [u8], start: Minute) -> Bool {
  date = time.date_text(date_of(start / per_day))
  clock = clock_text(start % per_day)
  text == date + " " + clock or text == date + "T" + clock
}

// The minutes in a text such as 8h, 7h30m or 45m, or none if it has any other form.
pub spec fn minutes_in(text: [u8]) -> Int? {
  unit = text.last() else return none
  before = text[..text.size - 1]
  if unit == 'h' { return 60 * try before.parse_digits(10) }
  if unit != 'm' { return none }
  h = before.find('h') else return before.parse_digits(10)
  60 * (try before[..h].parse_digits(10)) + (try before[h + 1..].parse_digits(10))
}

// How a time is printed, as in wed 2027-01-06 09:30.
spec fn time_text(day: Day, clock_time: Int) -> [u8] {
  date = date_of(day)
  weekday = "montuewedthufrisatsun".bytes[3 * (date.weekday() - 1)..3 * date.weekday()]
  weekday + " " + time.date_text(date) + " " + clock_text(clock_time)
}

pub spec fn start_text(start: Minute) -> [u8] { time_text(start / per_day, start % per_day) }

pub spec fn deadline_text(deadline: Deadline) -> [u8] {
  if deadline % per_day == 0 { return time_text(deadline / per_day - 1, per_day) }
  time_text(deadline / per_day, deadline % per_day)
}

fn parse_count(digits: Str) -> Count? { Count.of(try digits.parse_digits(10)) }

// Reads a time such as 09:30.
pub fn parse_clock_time(text: Str) -> ClockTime? {
  claim every clock_time: ClockTime { (result == clock_time) == (text == clock_text(clock_time)) }

  (hour, some(minute)) = text.cut(':') else return none
  if hour.size != 2 or minute.size != 2 { return none }
  hours = try parse_count(hour)
  minutes = try parse_count(minute)
  if minutes >= 60 { return none }
  ClockTime.of(hours * 60 + minutes)
}

// Reads a start such as "2027-01-06 09:30", which may have a T in place of the space.
pub fn parse_start(text: Str) -> Minute? {
  claim every start: Minute { (result == start) == spells_start(text, start) }

  (date, some(clock)) = text.cut(if text.has('T') { 'T' } else { ' ' }) else return none
  day = try day_of(try Date.parse(date))
  clock_time = try parse_clock_time(clock)
  if clock_time == per_day { return none }
  day * per_day + clock_time
}

// Reads a promise such as 8h, 7h30m or 45m. There's no unit for days, since they differ in length.
pub fn parse_promise(text: Str) -> Promise? {
  claim every promise: Promise { (result == promise) == (minutes_in(text) == promise) }

  (before, after) = text.cut('h')
  hours = if after is none { 0 } else { try parse_count(before) }
  rest = after else before
  minutes = if rest.is_empty() { 0 } else { try parse_count(try rest.strip_suffix("m")) }
  Promise.of(hours * 60 + minutes)
}

fn format(day: Day, clock_time: ClockTime) -> Text {
  claim result == time_text(day, clock_time)

  clock = "{(clock_time / 60).zero_pad(2)}:{(clock_time % 60).zero_pad(2)}"
  "{Weekday.all[day % 7].name} {date_of(day)} {clock}"
}

pub fn format_start(start: Minute) -> Text {
  claim result == start_text(start)

  format(start / per_day, start % per_day)
}

// Midnight is shown as 24:00, so that a deadline stays on its day if the office closes then.
pub fn format_deadline(deadline: Deadline) -> Text {
  claim result == deadline_text(deadline)

  last_minute = deadline - 1
  format(last_minute / per_day, last_minute % per_day + 1)
}

// So a reader can always tell which deadline was meant.
pub proof fn no_two_deadlines_are_printed_alike(first: Deadline, second: Deadline) {
  claim if format_deadline(first) == format_deadline(second) { first == second }

  spec (day, other_day) = ((first - 1) / per_day, (second - 1) / per_day)
  time.date_text_round_trip(date_of(day), [])
  time.date_text_round_trip(date_of(other_day), [])
  prove format_deadline(first)[15..] == clock_text((first - 1) % per_day + 1)
  prove format_deadline(second)[15..] == clock_text((second - 1) % per_day + 1)
}
