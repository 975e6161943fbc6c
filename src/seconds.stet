// Starts and deadlines that are written to the second. They're counted from the same instant as
// the minutes in minutes.stet, and are written as those are, with a colon and two more digits.

import time
import ./minutes { Minute, two_digits }

pub const per_minute = 60
pub const end_of_calendar = minutes.end_of_calendar * per_minute

// A second of the calendar, or the instant at which it begins.
pub type Second = Int where 0 <= it < end_of_calendar

// The instant at which some second ends.
pub type Deadline = Int where 0 < it <= end_of_calendar

// The text spells this start's minute, and then its seconds.
pub spec fn spells_start(text: [u8], start: Second) -> Bool {
  text.size >= 3
    and minutes.spells_start(text[..text.size - 3], start / 60)
    and text[text.size - 3..] == ":" + two_digits(start % 60)
}

// How a start is printed, as in wed 2027-01-06 09:15:42.
pub spec fn start_text(start: Second) -> [u8] {
  minutes.start_text(start / 60) + ":" + two_digits(start % 60)
}

pub spec fn deadline_text(deadline: Deadline) -> [u8] {
  if deadline % 86_400 == 0 { return minutes.deadline_text(deadline / 60) + ":00" }
  start_text(deadline)
}

// Reads a start such as "2027-01-06 09:15:42", which may have a T in place of the space.
pub fn parse_start(text: Str) -> Second? {
  claim every start: Second { (result == start) == spells_start(text, start) }

  (before, some(digits)) = text.cut_last(':') else return none
  if digits.size != 2 { return none }
  seconds = try digits.parse_digits(10)
  if seconds >= per_minute { return none }
  minute = try minutes.parse_start(before)
  minute * per_minute + seconds
}

pub fn format_start(start: Second) -> Text {
  claim result == start_text(start)

  "{minutes.format_start(start / per_minute)}:{(start % per_minute).zero_pad(2)}"
}

// Midnight is shown as 24:00:00, but the seconds after it belong to the next day.
pub fn format_deadline(deadline: Deadline) -> Text {
  claim result == deadline_text(deadline)

  if deadline % per_minute != 0 { return format_start(deadline) }
  "{minutes.format_deadline(deadline / per_minute)}:00"
}

// So a start without seconds is never answered with them, or the other way around.
pub proof fn no_start_has_both_forms(text: [u8], minute: Minute, second: Second) {
  claim not (minutes.spells_start(text, minute) and spells_start(text, second))
}

// After its weekday, the answer has the very date and time of day that were given.
pub proof fn a_start_is_repeated_as_written(text: Str) {
  claim if parse_start(text) is some(start) {
    format_start(start).bytes[4..] == text.bytes[..10] + " " + text.bytes[11..]
  }
}

pub proof fn no_two_deadlines_are_printed_alike(first: Deadline, second: Deadline) {
  claim if format_deadline(first) == format_deadline(second) { first == second }

  spec (day, other_day) = ((first - 1) / 86_400, (second - 1) / 86_400)
  time.date_text_round_trip(minutes.date_of(day), [])
  time.date_text_round_trip(minutes.date_of(other_day), [])
  prove deadline_text(first)[4..14] == time.date_text(minutes.date_of(day))
  prove deadline_text(second)[4..14] == time.date_text(minutes.date_of(other_day))
  prove deadline_text(first)[15..20] == minutes.clock_text(first / 60 - day * 1440)
  prove deadline_text(second)[15..20] == minutes.clock_text(second / 60 - other_day * 1440)
  prove deadline_text(first)[21..] == two_digits(first % 60)
  prove deadline_text(second)[21..] == two_digits(second % 60)
}
