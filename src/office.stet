// An office's usual hours, and the file that gives them.

import ./minutes { ClockTime, Weekday, per_day }

// It includes the minute that begins at `from`, but not the one that begins at `to`.
pub data Span { from: ClockTime, to: ClockTime } where from < to

pub data Hours { open: Span, lunch: Span? } where lunch_fits(open, lunch)

pub data Office {
  days: [Hours?; 7],  // Monday is first, and none is a day that the office doesn't open.
  half_day_closing: ClockTime,
}

const default_half_day_closing = 12 * 60

fn lunch_fits(open: Span, lunch: Span?) -> Bool {
  some(span) = lunch else return true
  open.from < span.from and span.to < open.to
}

fn Span.has(self, clock_time: Int) -> Bool { @from <= clock_time < @to }

// Whether the office works this minute when there's no holiday or half day.
pub fn Office.is_usually_open(self, minute: Int) -> Bool {
  clock_time = minute.floor_mod(per_day)
  hours = @days[minute.floor_div(per_day).floor_mod(7)] else return false
  hours.open.has(clock_time) and not (hours.lunch is some(lunch) and lunch.has(clock_time))
}

pub table Problem    | message: Str {
  bad_line           | "expected a line such as mon-fri 09:00-17:30 lunch 12:30-13:30, or half-days 12:00"
  bad_days           | "expected a day such as mon, or days in order such as mon-fri"
  bad_time           | "expected a time from 00:00 to 24:00"
  bad_span           | "expected two times in order, such as 09:00-17:30"
  lunch_outside      | "lunch has to begin after opening and end before closing"
  repeated_day       | "a day's hours are given twice"
  repeated_half_days | "the closing time of half days is given twice"
}

pub data InvalidLine { line_number: Int, problem: Problem }

type Line = blank | hours(Weekday, Weekday, Hours) | half_days(ClockTime)

fn parse_time(text: Str) -> ClockTime { minutes.parse_clock_time(text) else fail Problem.bad_time }

fn parse_span(text: Str) -> Span {
  (first, some(second)) = text.cut('-') else fail Problem.bad_span
  from = parse_time(first)
  to = parse_time(second)
  if from >= to { fail Problem.bad_span }
  Span { from, to }
}

fn parse_hours(days: Str, open_text: Str, lunch_text: Str?) -> Line {
  (first_name, last_name) = days.cut('-')
  first = Weekday.from_name(first_name) else fail Problem.bad_days
  last = Weekday.from_name(last_name else first_name) else fail Problem.bad_days
  if Int(first) > Int(last) { fail Problem.bad_days }

  open = parse_span(open_text)
  lunch: Span? = if lunch_text is some(text) { parse_span(text) } else { none }
  if not lunch_fits(open, lunch) { fail Problem.lunch_outside }
  :hours(first, last, Hours { open, lunch })
}

fn parse_line(line: Str) -> Line {
  (content, _) = line.cut('#')
  match content.words().list() {
    [] => :blank
    ["half-days", closing] => :half_days(parse_time(closing))
    [days, open] => parse_hours(days, open, none)
    [days, open, "lunch", lunch] => parse_hours(days, open, lunch)
    else => fail Problem.bad_line
  }
}

pub fn parse(text: Str) -> Office {
  var days: [Hours?; 7] = [none; 7], half_day_closing: ClockTime? = none
  for index, line in text.lines() {
    line_number = index + 1
    parsed = parse_line(line) catch problem { fail InvalidLine { line_number, problem } }
    match parsed {
      :blank => {}
      :hours(first, last, hours) => for day in Int(first)..=Int(last) {
        if days[day] is not none { fail InvalidLine { line_number, problem: :repeated_day } }
        days[day] = hours
      }
      :half_days(closing) => {
        if half_day_closing is not none {
          fail InvalidLine { line_number, problem: :repeated_half_days }
        }

        half_day_closing = closing
      }
    }
  }

  Office { days, half_day_closing: half_day_closing else default_half_day_closing }
}
