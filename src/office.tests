import ./samples

test "each day gets the hours of its line" {
  long = Hours { open: Span { from: 540, to: 1050 }, lunch: Span { from: 750, to: 810 } }
  short = Hours { open: Span { from: 0, to: 1440 }, lunch: none }
  text = "sun 00:00-24:00 # all day\r\n\n\thalf-days 13:00\ntue-thu  09:00-17:30 lunch 12:30-13:30"
  expect parse(text)
    == Office { days: [none, long, long, long, none, none, short], half_day_closing: 780 }
}

expect parse("mon 09:00-17:00").half_day_closing == 720

// The lines are in reverse order, and may have comments and either line ending.
test "any office reads back from the way that it's written" (
  office: Office,
  has_comments: Bool,
  uses_crlf: Bool,
) {
  ending = (if has_comments { "\t# mon 09:00-17:00" } else { "" })
    + if uses_crlf { "\r\n" } else { "\n" }
  expect parse(samples.text_of(office).lines().reversed().join(ending)) == office
}

// Every line ending that Unicode has. An editor may begin a new line at any of them.
table Ending          | text: Str  | is_usual: Bool {
  lf                  | "\n"       | true
  crlf                | "\r\n"     | true
  cr                  | "\r"       | false
  vertical_tab        | "\u{b}"    | false
  form_feed           | "\u{c}"    | false
  next_line           | "\u{85}"   | false
  line_separator      | "\u{2028}" | false
  paragraph_separator | "\u{2029}" | false
}

test "however its lines end, an office is read whole or refused where they're run together" (
  office: Office,
  endings: [Ending; 8],
  has_comment: [Bool; 8],
) {
  var text = "# Our hours", refused_line: Int? = none
  for index, line in samples.text_of(office).lines() {
    ending = endings[index]
    text.add(ending.text + line + if has_comment[index] { " # café…" } else { "" })
    if refused_line is none and not ending.is_usual { refused_line = index + 1 }
  }

  match refused_line {
    some(number) => expect parse(text) fails InvalidLine { line_number: (number), .. }
    none => expect parse(text) == office
  }
}

fn problem_in(line: Str) -> Problem? {
  _ = parse("sat 09:00-12:00\nhalf-days 11:00\n{line}") catch e {
    expect e.line_number == 3
    return e.problem
  }

  none
}

test problem_in {
  "mon 09:00-17:00"                   => none
  "mon"                               => :bad_line
  "mon 09:00-17:00 tea 15:00-15:10"   => :bad_line
  "mon 09:00-17:00 # all day\r\r\n"   => none
  "\u{c}"                             => none
  "# Mondays\rmon 09:00-17:00"        => :bad_line_ending
  "monday 09:00-17:00"                => :bad_days
  "fri-mon 09:00-17:00"               => :bad_days
  "mon 09:00"                         => :bad_span
  "mon 09:00-09:00"                   => :bad_span
  "mon 22:00-06:00"                   => :bad_span
  "mon 09:00-24:01"                   => :bad_time
  "mon 09:00-17:00 lunch 09:00-10:00" => :lunch_outside
  "mon 09:00-17:00 lunch 16:00-17:00" => :lunch_outside
  "sat 09:00-12:00"                   => :repeated_day
  "fri-sun 09:00-17:00"               => :repeated_day
  "half-days 11:00"                   => :repeated_half_days
}
