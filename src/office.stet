// An office, and the file that gives its weekly hours and its own dates.

import time { Date }
import ./dates { DatedLine, Dates }
import ./hours { Hours, Span, WeeklyHours, lunch_fits }
import ./minutes { ClockTime, Day, Weekday, clock_text }
import ./ranges { Range }

pub data Office { weekly: WeeklyHours, dates: Dates }

const default_half_day_closing = 12 * 60

pub table Problem    | message: Str {
  bad_line           | "expected a line such as mon-fri 09:00-17:30 lunch 12:30-13:30, or half-days 12:00"
  bad_line_ending    | "lines have to end with LF or CR LF, and no other line break"
  bad_days           | "expected a day such as mon, or days in order such as mon-fri"
  bad_time           | "expected a time from 00:00 to 24:00"
  bad_span           | "expected two times in order, such as 09:00-17:30"
  lunch_outside      | "lunch has to begin after opening and end before closing"
  repeated_day       | "a day's hours are given twice"
  repeated_half_days | "the closing time of half days is given twice"
  bad_date           | "expected a date that exists, such as 2027-01-06"
  backward_range     | "a range can't end before it begins"
  bad_single_date    | "expected a line such as 2027-01-09 10:00-14:00, or 2027-01-09 closed"
  bad_range          | "expected a line such as 2027-07-01..2027-08-31 mon-fri 08:00-15:00, or 2027-12-29..2027-12-31 closed"
  repeated_date      | "a date is given twice"
  overlapping_ranges | "an earlier range gives hours to one of these dates"
}

pub data InvalidLine { line_number: Int, problem: Problem }

type Line = blank | hours(Weekday, Weekday, Hours) | half_days(ClockTime) | dated(DatedLine)

spec fn span_text(span: Span) -> [u8] { clock_text(span.from) + "-" + clock_text(span.to) }

spec fn spells_days(word: [u8], first: Weekday, last: Weekday) -> Bool {
  if first == last and word == first.name { return true }
  Int(first) <= Int(last) and word == first.name + "-" + last.name
}

spec fn day_text(day: Day) -> [u8] { time.date_text(minutes.date_of(day)) }

spec fn spells_dates(word: [u8], first: Day, last: Day) -> Bool {
  first <= last and word == day_text(first) + ".." + day_text(last)
}

// The words from this one on give these hours, or say that the office is closed.
spec fn ends_with_hours(words: [[u8]], at: Size, hours: Hours?) -> Bool {
  given = hours else return words.size == at + 1 and words[at] == "closed"
  has_lunch_words = match given.lunch {
    some(lunch) =>
      words.size == at + 3 and words[at + 1] == "lunch" and words[at + 2] == span_text(lunch)
    none => words.size == at + 1
  }

  has_lunch_words and words[at] == span_text(given.open)
}

spec fn spells_dated(words: [[u8]], dated: DatedLine) -> Bool {
  match dated {
    :single(day, hours) => ends_with_hours(words, 1, hours) and words[0] == day_text(day)
    :range(range, hours) => {
      (first, last) = range.weekdays
      names_days = ends_with_hours(words, 2, hours) and spells_days(words[1], first, last)
      closes_all =
        ends_with_hours(words, 1, none) and hours is none and first is :mon and last is :sun
      (names_days or closes_all) and spells_dates(words[0], range.first, range.last)
    }
  }
}

// None of Unicode's line breaks is inside it. LF isn't listed, since lines are split there.
spec fn is_one_line(line: [u8]) -> Bool {
  text = line.trim()
  not (text.contains("\r")
    or text.contains("\u{b}")
    or text.contains("\u{c}")
    or text.contains("\u{85}")
    or text.contains("\u{2028}")
    or text.contains("\u{2029}"))
}

// The file's grammar, which says how each kind of line is written.
spec fn says(line: [u8], meaning: Line) -> Bool {
  if not is_one_line(line) { return false }
  words = line.cut('#').0.word_list()
  match meaning {
    :blank => words.size == 0
    :half_days(closing) =>
      words.size == 2 and words[0] == "half-days" and words[1] == clock_text(closing)
    :hours(first, last, hours) =>
      ends_with_hours(words, 1, hours) and spells_days(words[0], first, last)
    :dated(dated) => spells_dated(words, dated)
  }
}

fn parse_time(text: Str) -> ClockTime { minutes.parse_clock_time(text) else fail Problem.bad_time }

fn parse_span(text: Str) -> Span {
  claim if succeeds { text == span_text(result) }
  claim every span: Span {
    if text == span_text(span) { succeeds and result == span }
  }

  (first, some(second)) = text.cut('-') else fail Problem.bad_span
  from = parse_time(first)
  to = parse_time(second)
  if from >= to { fail Problem.bad_span }
  Span { from, to }
}

fn parse_days(text: Str) -> (Weekday, Weekday) {
  claim if succeeds { spells_days(text, result.0, result.1) }
  claim every first: Weekday, last: Weekday {
    if spells_days(text, first, last) { succeeds and result == (first, last) }
  }

  (first_name, last_name) = text.cut('-')
  first = Weekday.from_name(first_name) else fail Problem.bad_days
  last = Weekday.from_name(last_name else first_name) else fail Problem.bad_days
  if Int(first) > Int(last) { fail Problem.bad_days }
  (first, last)
}

fn parse_hours(open_text: Str, lunch_text: Str?) -> Hours {
  open = parse_span(open_text)
  lunch: Span? = if lunch_text is some(text) { parse_span(text) } else { none }
  if not lunch_fits(open, lunch) { fail Problem.lunch_outside }
  Hours { open, lunch }
}

fn parse_weekly(days: Str, open: Str, lunch: Str?) -> Line {
  (first, last) = parse_days(days)
  :hours(first, last, parse_hours(open, lunch))
}

fn parse_date(text: Str) -> Day {
  claim if succeeds { text == day_text(result) }
  claim every day: Day {
    if text == day_text(day) { succeeds and result == day }
  }

  date = Date.parse(text) else fail Problem.bad_date
  minutes.day_of(date) else fail Problem.bad_date
}

fn parse_dates(text: Str) -> (Day, Day) {
  claim if succeeds { spells_dates(text, result.0, result.1) }
  claim every first: Day, last: Day {
    if spells_dates(text, first, last) { succeeds and result == (first, last) }
  }

  (first_date, some(rest)) = text.cut('.') else fail Problem.bad_range
  first = parse_date(first_date)
  last = parse_date(rest.strip_prefix(".") else fail Problem.bad_range)
  if first > last { fail Problem.backward_range }
  (first, last)
}

// Reads the words from this one on. Returns none for "closed".
fn parse_ending(words: [Str], at: Size, if_malformed: Problem) -> Hours? {
  require at <= words.size
  claim if succeeds { ends_with_hours(words, at, result) }
  claim every hours: Hours? {
    if ends_with_hours(words, at, hours) { succeeds and result == hours }
  }

  match words[at..] {
    ["closed"] => none
    [open] => parse_hours(open, none)
    [open, "lunch", lunch] => parse_hours(open, lunch)
    else => fail if_malformed
  }
}

fn parse_dated(words: [Str]) -> DatedLine {
  require words.size > 0
  claim if succeeds { spells_dated(words, result) }
  claim every dated: DatedLine {
    if spells_dated(words, dated) { succeeds and result == dated }
  }

  if not words[0].has('.') {
    return :single(parse_date(words[0]), parse_ending(words, 1, :bad_single_date))
  }

  (first, last) = parse_dates(words[0])
  if words is [_, "closed"] {
    return :range(Range { first, last, weekdays: (:mon, :sun) }, none)
  }

  if words.size < 3 { fail Problem.bad_range }
  :range(Range { first, last, weekdays: parse_days(words[1]) }, parse_ending(words, 2, :bad_range))
}

// Lines are split at LF and CR LF, but an editor may also begin a new one at any of these. What
// looks like the next line there would be lost in a comment here.
const other_line_breaks: List<Text> = ["\r", "\u{b}", "\u{c}", "\u{85}", "\u{2028}", "\u{2029}"]

fn has_inner_break(line: [u8]) -> Bool {
  claim result != is_one_line(line)

  other_line_breaks.any(line_break => line.trim().contains(line_break))
}

fn parse_line(line: Str) -> Line {
  claim if succeeds { says(line, result) }
  claim every meaning: Line {
    if says(line, meaning) { succeeds and result == meaning }
  }

  if has_inner_break(line) { fail Problem.bad_line_ending }
  (content, _) = line.cut('#')
  words = content.words().list()
  if words is [first, ..] and first.get(0) is some('0'..='9') { return :dated(parse_dated(words)) }
  match words {
    [] => :blank
    ["half-days", closing] => :half_days(parse_time(closing))
    [days, open] => parse_weekly(days, open, none)
    [days, open, "lunch", lunch] => parse_weekly(days, open, lunch)
    else => fail Problem.bad_line
  }
}

spec fn gives_hours(line: [u8], day: Int, hours: Hours) -> Bool {
  any first: Weekday, last: Weekday {
    Int(first) <= day <= Int(last) and says(line, :hours(first, last, hours))
  }
}

spec fn is_valid(line: [u8]) -> Bool {
  any meaning: Line { says(line, meaning) }
}

spec fn is_about_day(line: [u8], day: Int) -> Bool {
  any hours: Hours { gives_hours(line, day, hours) }
}

spec fn is_about_half_days(line: [u8]) -> Bool {
  any closing: ClockTime { says(line, :half_days(closing)) }
}

spec fn dates_clash(line: [u8], other: [u8]) -> Bool {
  any dated: DatedLine, other_dated: DatedLine {
    says(line, :dated(dated))
      and says(other, :dated(other_dated))
      and dates.clash(dated, other_dated)
  }
}

// The two lines give the same weekday's or date's hours, or both say when half days close.
spec fn clash(line: [u8], other: [u8]) -> Bool {
  (is_about_half_days(line) and is_about_half_days(other))
    or any day in 0..7 { is_about_day(line, day) and is_about_day(other, day) }
    or dates_clash(line, other)
}

// Each day has just the hours that a line gives it, and is shut if none does.
spec fn are_days_as_written(lines: [Str], days: [Hours?; 7]) -> Bool {
  every day in 0..7 {
    every hours: Hours {
      (days[day] == hours) == any line in lines { gives_hours(line, day, hours) }
    }
  }
}

// It has just the dated lines that are written, and no two of those clash.
spec fn are_dates_as_written(lines: [Str], given: [DatedLine]) -> Bool {
  (every dated: DatedLine {
    given.has(dated) == any line in lines { says(line, :dated(dated)) }
  })
    and every j in 0..lines.size {
      every i in 0..j { not dates_clash(lines[i], lines[j]) }
    }
}

// The office is the one that these lines describe, and no line is ignored.
pub spec fn is_as_written(lines: [Str], weekly: WeeklyHours, dates: Dates) -> Bool {
  (every line in lines { is_valid(line) })
    and are_days_as_written(lines, weekly.days)
    and are_dates_as_written(lines, dates.lines)
    and (every line in lines {
      if is_about_half_days(line) { says(line, :half_days(weekly.half_day_closing)) }
    })
    and (weekly.half_day_closing == 12 * 60 or any line in lines { is_about_half_days(line) })
}

// This line breaks the grammar, or clashes with an earlier one.
spec fn is_at_fault(lines: [Str], index: Int) -> Bool {
  line = lines.get(index) else return false
  not is_valid(line) or any earlier in lines[..index] { clash(earlier, line) }
}

pub fn parse(text: Str) -> Office {
  claim if succeeds { is_as_written(text.lines(), result.weekly, result.dates) }

  claim if fails InvalidLine { line_number, .. } { is_at_fault(text.lines(), line_number - 1) }

  var days: [Hours?; 7] = [none; 7], half_day_closing: ClockTime? = none, dates = Dates.new()
  lines = text.lines()
  for index, line in lines {
    // No earlier line was ignored, and the hours so far are just the ones that they give.
    invariant every done in lines[..index] { is_valid(done) }
    invariant are_days_as_written(lines[..index], days)
    invariant are_dates_as_written(lines[..index], dates.lines)
    invariant every closing: ClockTime {
      (half_day_closing == closing)
        == any done in lines[..index] { says(done, :half_days(closing)) }
    }

    line_number = index + 1
    parsed = parse_line(line) catch problem { fail InvalidLine { line_number, problem } }
    spec earlier_days = days
    match parsed {
      :blank => {}
      :hours(first, last, hours) => for day in Int(first)..Int(last) + 1 {
        invariant every other in 0..7 {
          if Int(first) <= other < day {
            earlier_days[other] is none and days[other] == hours
          } else {
            days[other] == earlier_days[other]
          }
        }

        if days[day] is not none {
          // An earlier line gave this day its hours, so the two lines clash.
          prove gives_hours(line, day, hours)
          prove is_about_day(line, day)
          prove earlier_days[day] is some(given)
            and any done in lines[..index] { gives_hours(done, day, given) }
          prove any done in lines[..index] { is_about_day(done, day) }
          prove any done in lines[..index] { clash(done, line) }
          fail InvalidLine { line_number, problem: :repeated_day }
        }

        days[day] = hours
      }
      :half_days(closing) => {
        if half_day_closing is not none {
          prove any done in lines[..index] { is_about_half_days(done) }
          fail InvalidLine { line_number, problem: :repeated_half_days }
        }

        half_day_closing = closing
      }
      :dated(dated) => if not dates.add(dated) {
        problem: Problem = if dated is :single(_, _) { :repeated_date } else { :overlapping_ranges }
        fail InvalidLine { line_number, problem }
      }
    }
  }

  weekly = WeeklyHours { days, half_day_closing: half_day_closing else default_half_day_closing }
  Office { weekly, dates }
}
