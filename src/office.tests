import ./plain_dates { Sketch, dates_of }
import ./samples

test "each day gets the hours of its line" {
  long = Hours { open: Span { from: 540, to: 1050 }, lunch: Span { from: 750, to: 810 } }
  short = Hours { open: Span { from: 0, to: 1440 }, lunch: none }
  text = "sun 00:00-24:00 # all day\r\n\n\thalf-days 13:00\ntue-thu  09:00-17:30 lunch 12:30-13:30"
  expect parse(text).weekly
    == WeeklyHours { days: [none, long, long, long, none, none, short], half_day_closing: 780 }
}

expect parse("mon 09:00-17:00").weekly.half_day_closing == 720

// The lines are in reverse order, and may have comments and either line ending.
test "any office reads back from the way that it's written" (
  weekly: WeeklyHours,
  has_comments: Bool,
  uses_crlf: Bool,
) {
  ending = (if has_comments { "\t# mon 09:00-17:00" } else { "" })
    + if uses_crlf { "\r\n" } else { "\n" }
  expect parse(samples.text_of(weekly).lines().reversed().join(ending)).weekly == weekly
}

// Every line ending that Unicode has. An editor may begin a new line at any of them.
table Ending          | text: Str  | is_usual: Bool {
  lf                  | "\n"       | true
  crlf                | "\r\n"     | true
  cr                  | "\r"       | false
  vertical_tab        | "\u{b}"    | false
  form_feed           | "\u{c}"    | false
  next_line           | "\u{85}"   | false
  line_separator      | "\u{2028}" | false
  paragraph_separator | "\u{2029}" | false
}

test "however its lines end, an office is read whole or refused where they're run together" (
  weekly: WeeklyHours,
  endings: [Ending; 8],
  has_comment: [Bool; 8],
) {
  var text = "# Our hours", refused_line: Int? = none
  for index, line in samples.text_of(weekly).lines() {
    ending = endings[index]
    text.add(ending.text + line + if has_comment[index] { " # café…" } else { "" })
    if refused_line is none and not ending.is_usual { refused_line = index + 1 }
  }

  match refused_line {
    some(number) => expect parse(text) fails InvalidLine { line_number: (number), .. }
    none => expect parse(text).weekly == weekly
  }
}

const weekly_lines = "sat 09:00-12:00\nhalf-days 11:00\n"
const dated_lines = "2027-02-01 closed\n2027-07-01..2027-07-31 mon-fri 08:00-15:00\n"

// What's wrong with this line, when it follows the earlier ones.
fn problem_after(earlier: Str, line: Str) -> Problem? {
  _ = parse(earlier + line) catch e {
    expect e.line_number == earlier.count("\n") + 1
    return e.problem
  }

  none
}

test problem_after {
  weekly_lines, "mon 09:00-17:00"                   => none
  weekly_lines, "mon"                               => :bad_line
  weekly_lines, "mon 09:00-17:00 tea 15:00-15:10"   => :bad_line
  weekly_lines, "mon 09:00-17:00 # all day\r\r\n"   => none
  weekly_lines, "\u{c}"                             => none
  weekly_lines, "# Mondays\rmon 09:00-17:00"        => :bad_line_ending
  weekly_lines, "monday 09:00-17:00"                => :bad_days
  weekly_lines, "fri-mon 09:00-17:00"               => :bad_days
  weekly_lines, "mon 09:00"                         => :bad_span
  weekly_lines, "mon 09:00-09:00"                   => :bad_span
  weekly_lines, "mon 22:00-06:00"                   => :bad_span
  weekly_lines, "mon 09:00-24:01"                   => :bad_time
  weekly_lines, "mon 09:00-17:00 lunch 09:00-10:00" => :lunch_outside
  weekly_lines, "mon 09:00-17:00 lunch 16:00-17:00" => :lunch_outside
  weekly_lines, "sat 09:00-12:00"                   => :repeated_day
  weekly_lines, "fri-sun 09:00-17:00"               => :repeated_day
  weekly_lines, "half-days 11:00"                   => :repeated_half_days
}

test problem_after {
  dated_lines, "2028-02-29\tclosed# leap day"               => none
  dated_lines, "0001-01-01..9999-12-31 closed"              => none
  dated_lines, "2027-02-01..2027-02-01 closed"              => none
  dated_lines, "2027-07-01..2027-07-01 fri 09:00-10:00"     => none
  dated_lines, "2027-07-31..2027-08-31 mon-sun 09:00-10:00" => none
  dated_lines, "2027-07-30..2027-08-31 mon-sun 09:00-10:00" => :overlapping_ranges
  dated_lines, "2027-07-01..2027-07-31 mon-fri 08:00-15:00" => :overlapping_ranges
  dated_lines, "0001-01-01..9999-12-31 wed 09:00-10:00"     => :overlapping_ranges
  dated_lines, "2027-02-01 closed"                          => :repeated_date
  dated_lines, "2027-02-01 09:00-10:00"                     => :repeated_date
  dated_lines, "2027-02-29 closed"                          => :bad_date
  dated_lines, "0000-12-31 closed"                          => :bad_date
  dated_lines, "2027-2-2 closed"                            => :bad_date
  dated_lines, "2027-02-02.. closed"                        => :bad_date
  dated_lines, "2027-02-02...2027-02-03 closed"             => :bad_date
  dated_lines, "2027-02-02..10000-01-01 closed"             => :bad_date
  dated_lines, "2027-02-03..2027-02-02 closed"              => :backward_range
  dated_lines, "2027-02-02"                                 => :bad_single_date
  dated_lines, "2027-02-02 tue closed"                      => :bad_single_date
  dated_lines, "2027-02-02 tue 09:00-10:00"                 => :bad_single_date
  dated_lines, "2027-02-02 .. 2027-02-03 closed"            => :bad_single_date
  dated_lines, "2027-02-02.2027-02-03 closed"               => :bad_range
  dated_lines, "2027-02-02..2027-02-03"                     => :bad_range
  dated_lines, "2027-02-02..2027-02-03 tue"                 => :bad_range
  dated_lines, "2027-02-02..2027-02-03 09:00-10:00"         => :bad_range
  dated_lines, "2027-02-02..2027-02-03 fri-mon closed"      => :bad_days
  dated_lines, "2027-02-02..2027-02-03 09:00-17:00 lunch 12:00-13:00" => :bad_days
  dated_lines, "2027-02-02 closed lunch 12:00-13:00"        => :bad_span
  dated_lines, "2027-02-02 09:00-12:00 lunch 12:00-13:00"   => :lunch_outside
}

fn text_of(dated: DatedLine) -> Text {
  (days, hours) = match dated {
    :single(day, given) => ("{minutes.date_of(day)}", given)
    :range(range, given) => {
      (first, last) = range.weekdays
      (
        "{minutes.date_of(range.first)}..{minutes.date_of(range.last)} {first.name}-{last.name}",
        given,
      )
    }
  }

  "{days} {hours.map(open => samples.hours_text(open)) else "closed"}"
}

test "any dated lines read back from the way that they're written" (
  sketches: List<Sketch>,
  day: Day,
) {
  lines = dates_of(sketches, min(day, samples.day("9999-12-04"))).lines
  expect parse(lines.map(dated => text_of(dated)).join(" # closed\n")).dates.lines == lines
}
