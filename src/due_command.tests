// Tests of `due`, from its command line to its output.

import time { Date }
import server/scenarios { CommandResult, run_command, write_file }
import ./bank_holidays { plain_days_off }
import ./main { always_open, nine_to_five, refusal, warning, warning_for, with_lunch, with_tool }

// Gives `due` the starts that `stdout` repeats, each between its line's weekday and its arrow.
fn expect_deadlines(hours: Str, promise: Str, stdout: Str) {
  var input = ""
  for line in stdout.lines() {
    (weekday_and_start, _) = line.cut_text(" -> ")
    (_, some(start)) = weekday_and_start.cut(' ') else panic("an answer begins with a weekday")
    input.add("{start}\n")
  }

  with_tool(() => {
    write_file("hours", hours)
    expect run_command("due hours --within {promise}", input: input) == CommandResult { stdout }
  })
}

// Weekly hours and holidays.

test "due prints each deadline, from a file or from standard input" with scenarios {
  starts = "2027-01-06 13:30\n\n 2027-03-25T16:00\r\n2027-12-24 10:00\n2027-01-01 09:00"
  stdout = """
    wed 2027-01-06 13:30 -> wed 2027-01-06 17:30
    thu 2027-03-25 16:00 -> tue 2027-03-30 11:30
    fri 2027-12-24 10:00 -> wed 2027-12-29 11:00
    fri 2027-01-01 09:00 -> mon 2027-01-04 14:00

    """
  with_tool(() => {
    write_file("starts", starts)
    answered = CommandResult { stdout, stderr: warning("line 5") }
    expect run_command("due office starts --within 4h") == answered
    expect run_command("due office --within 240m", input: starts) == answered
  })
}

// In an office that's always open, a year's work ends as 31 December closes at noon. One holiday
// more or less, or a half day taken for a whole one, would move that.
test "due keeps the holidays and half days of every year" with scenarios {
  var years_by_length = Map<Int, List<Int>>()
  for year in 1..=9999 {
    days = Date { year, month: 12, day: 31 }.day_of_year()
    hours_off = plain_days_off(year).sum(off => if off.kind is :holiday { 24 } else { 12 })
    years_by_length.get_or_insert(days * 24 - hours_off, []).push(year)
  }

  with_tool(() => {
    write_file("always", "mon-sun 00:00-24:00")
    for hours, years in years_by_length {
      input = years.map(year => "{year.zero_pad(4)}-01-01 00:00").join("\n")
      stdout = run_command("due always --within {hours}h", input: input).stdout
      expect stdout.lines().map(line => copy line.last_bytes(16))
        == years.map(year => "{year.zero_pad(4)}-12-31 12:00")
    }
  })
}

test "an office that works weekends shuts on a holiday and its substitute, but not on Easter Sunday"
    with scenarios {
  stdout = """
    fri 2027-12-24 11:00 -> wed 2027-12-29 12:00
    sat 2027-03-27 16:00 -> sun 2027-03-28 12:00
    sun 2027-03-28 16:00 -> tue 2027-03-30 12:00

    """
  expect_deadlines("mon-sun 09:00-17:00\n", "4h", stdout)
}

// The office's own dates.

test "due keeps one-off closures and openings" with scenarios {
  day_by_day = ["mon", "tue", "wed", "thu", "fri"].map(day => "{day} 09:00-17:00\n").join("")
  weekly = each(nine_to_five, day_by_day)
  dated = """
    2022-05-30 09:00-17:00
    2023-05-08 closed
    2027-01-09 10:00-14:00
    2022-06-02..2022-06-03 closed
    """
  stdout = """
    fri 2022-05-27 16:00 -> mon 2022-05-30 12:00
    wed 2022-06-01 16:00 -> mon 2022-06-06 12:00
    fri 2023-05-05 13:00 -> fri 2023-05-05 17:00
    fri 2023-05-05 16:00 -> tue 2023-05-09 12:00
    fri 2027-01-08 17:00 -> sat 2027-01-09 14:00
    sat 2027-01-09 10:01 -> mon 2027-01-11 09:01

    """
  expect_deadlines("{weekly}{dated}\n", "4h", stdout)
}

test "a single date is taken as written, even on a half day or in a closed range" with scenarios {
  dated = """
    2027-12-24 09:00-15:00 lunch 12:00-12:30
    2027-12-30 10:00-11:00
    2027-12-29..2027-12-31 closed
    2027-12-31..2028-01-04 closed
    """
  stdout = """
    fri 2027-12-24 10:00 -> fri 2027-12-24 12:00
    fri 2027-12-24 11:00 -> fri 2027-12-24 13:30
    fri 2027-12-24 14:00 -> thu 2027-12-30 11:00
    fri 2027-12-24 14:01 -> wed 2028-01-05 09:01

    """
  expect_deadlines("{nine_to_five}{dated}\n", "2h", stdout)
}

test "a range's hours give way to a closed range and to a holiday" with scenarios {
  dated = """
    2027-08-01..2027-08-31 fri closed
    2027-07-01..2027-08-31 mon-fri 08:00-15:00 lunch 12:00-12:30
    2027-07-01..2027-07-31 sat 09:00-11:00
    """
  stdout = """
    wed 2027-06-30 16:00 -> thu 2027-07-01 11:00
    fri 2027-07-30 13:00 -> sat 2027-07-31 11:00
    thu 2027-08-05 15:00 -> mon 2027-08-09 12:00
    thu 2027-08-26 14:00 -> tue 2027-08-31 11:00
    tue 2027-08-31 14:00 -> wed 2027-09-01 12:00

    """
  expect_deadlines("{nine_to_five}{dated}\n", "4h", stdout)
}

test "a lasting change of hours still closes early on half days" with scenarios {
  dated = """
    half-days 13:00
    2027-04-01..9999-12-31 thu-fri 08:00-18:00
    """
  stdout = """
    wed 2027-03-31 16:00 -> thu 2027-04-01 13:00
    fri 2027-04-02 17:00 -> mon 2027-04-05 14:00
    thu 2027-12-23 17:00 -> fri 2027-12-24 13:00
    fri 2027-12-24 08:00 -> wed 2027-12-29 10:00
    thu 9999-12-30 17:00 -> fri 9999-12-31 13:00

    """
  expect_deadlines("{nine_to_five}{dated}\n", "6h", stdout)
}

test "a four-day week leaves Friday open until a range closes it" with scenarios {
  dated = """
    2027-01-01..9999-12-31 mon-thu 08:00-18:00
    2027-02-01..9999-12-31 fri closed
    """
  stdout = """
    thu 2027-01-07 16:00 -> fri 2027-01-08 11:00
    thu 2027-02-04 16:00 -> mon 2027-02-08 10:00

    """
  expect_deadlines("{nine_to_five}{dated}\n", "4h", stdout)
}

// Starts with seconds.

test "due answers each start in its own form, with seconds or without" with scenarios {
  input = "2027-01-06 09:15:42\n2027-01-08 15:30:07\n2027-01-06T10:20:59\n\n"
    + "2027-01-06 09:15\n2027-01-06 09:15:00\n  2027-01-06 13:00:00 \n"
  stdout = """
    wed 2027-01-06 09:15:42 -> wed 2027-01-06 13:15:42
    fri 2027-01-08 15:30:07 -> mon 2027-01-11 11:30:07
    wed 2027-01-06 10:20:59 -> wed 2027-01-06 14:20:59
    wed 2027-01-06 09:15 -> wed 2027-01-06 13:15
    wed 2027-01-06 09:15:00 -> wed 2027-01-06 13:15:00
    wed 2027-01-06 13:00:00 -> wed 2027-01-06 17:00:00

    """
  with_tool(() => {
    write_file("plain", nine_to_five)
    expect run_command("due plain --within 4h", input: input) == CommandResult { stdout }
  })
}

test "due counts only working seconds, around an opening and a closing" with scenarios {
  stdout = """
    wed 2027-01-06 08:59:30 -> wed 2027-01-06 13:00:00
    wed 2027-01-06 09:00:00 -> wed 2027-01-06 13:00:00
    wed 2027-01-06 13:00:30 -> thu 2027-01-07 09:00:30
    wed 2027-01-06 16:59:59 -> thu 2027-01-07 12:59:59
    wed 2027-01-06 17:00:30 -> thu 2027-01-07 13:00:00

    """
  expect_deadlines(nine_to_five, "4h", stdout)
}

test "due counts only working seconds, around lunch and Easter" with scenarios {
  stdout = """
    wed 2027-01-06 08:59:30 -> wed 2027-01-06 10:00:00
    wed 2027-01-06 11:00:30 -> wed 2027-01-06 13:00:30
    wed 2027-01-06 12:30:45 -> wed 2027-01-06 14:00:00
    thu 2027-03-25 16:00:01 -> tue 2027-03-30 09:00:01

    """
  expect_deadlines(with_lunch, "1h", stdout)
}

test "seconds carry over lunch, holidays and the office's own dates" with scenarios {
  hours = """
    mon-fri 09:00-17:30 lunch 12:30-13:30
    2027-01-09 10:00-14:00
    2027-12-29..2027-12-31 closed

    """
  stdout = """
    wed 2027-01-06 11:10:05 -> wed 2027-01-06 14:40:05
    fri 2027-01-08 16:45:30 -> sat 2027-01-09 11:45:30
    thu 2027-03-25 16:20:01 -> tue 2027-03-30 10:20:01
    fri 2027-12-24 10:40:59 -> tue 2028-01-04 10:10:59

    """
  expect_deadlines(hours, "2h30m", stdout)
}

test "only a deadline at exactly midnight has the hour 24" with scenarios {
  stdout = """
    wed 2027-01-06 19:59:59 -> wed 2027-01-06 23:59:59
    wed 2027-01-06 20:00 -> wed 2027-01-06 24:00
    wed 2027-01-06 20:00:00 -> wed 2027-01-06 24:00:00
    wed 2027-01-06 20:00:01 -> thu 2027-01-07 00:00:01
    wed 2027-01-06 23:59:59 -> thu 2027-01-07 03:59:59

    """
  expect_deadlines(always_open, "4h", stdout)
}

// Lines that are refused.

test "due stops at a start that it can't answer" with scenarios {
  with_tool(() => {
    expect run_command("due office --within 1h", input: "2027-01-06 09:00\nsoon\n2027-01-06 09:00")
      == CommandResult {
        ..refusal("line 2: expected a start such as 2027-01-06 09:30"),
        stdout: "wed 2027-01-06 09:00 -> wed 2027-01-06 10:00\n",
      }

    expect run_command("due office --within 1h", input: "9999-12-31 11:01")
      == refusal("line 1: the deadline is after the year 9999")
  })
}

test "due stops at a start with seconds that it can't answer" with scenarios {
  expected = "expected a start such as 2027-01-06 09:30"
  sixty = "2027-01-06 09:15:59\n2027-01-06 09:15:60\n2027-01-06 11:00\n"
  one_digit = "2027-01-06 09:15:4\n2027-01-06 11:00\n"
  fraction = "2027-01-06 09:15\n2027-01-06 09:15:42\n2027-01-06 09:15:42.5\n2027-01-06 11:00\n"
  zone = "2027-01-06T09:15:42\n2027-01-06T09:15:42Z\n2027-01-06 11:00\n"
  answered = "wed 2027-01-06 09:15:42 -> wed 2027-01-06 10:15:42\n"
  with_tool(() => {
    write_file("plain", nine_to_five)
    expect run_command("due plain --within 1m", input: sixty) == CommandResult {
      ..refusal("line 2: {expected}"),
      stdout: "wed 2027-01-06 09:15:59 -> wed 2027-01-06 09:16:59\n",
    }

    expect run_command("due plain --within 1h", input: one_digit) == refusal("line 1: {expected}")
    expect run_command("due plain --within 1h", input: fraction) == CommandResult {
      ..refusal("line 3: {expected}"),
      stdout: "wed 2027-01-06 09:15 -> wed 2027-01-06 10:15\n{answered}",
    }

    expect run_command("due plain --within 1h", input: zone)
      == CommandResult { ..refusal("line 2: {expected}"), stdout: answered }
    expect run_command("due plain --within 1h", input: "9999-12-31 11:00:01")
      == refusal("line 1: the deadline is after the year 9999")
  })
}

test "due answers up to the calendar's last closing, and stops a second later" with scenarios {
  input = "9999-12-31 11:00\n9999-12-31 11:00:01\n2027-01-06 09:00\n"
  with_tool(() => {
    write_file("plain", nine_to_five)
    expect run_command("due plain --within 1h", input: input) == CommandResult {
      ..refusal("line 2: the deadline is after the year 9999"),
      stdout: "fri 9999-12-31 11:00 -> fri 9999-12-31 12:00\n",
    }
  })
}

test "due refuses a line that's neither blank nor a start, however short it is" with scenarios {
  lines = ["x", "0", "9am", "#", "-", " . ", "\u{0}", "\u{a0}", "2027-01-06", "2027-01-06 09:00 x"]
  with_tool(() => {
    for line in lines {
      expect run_command("due office --within 1h", input: "\n \t\r\n{line}\n")
        == refusal("line 3: expected a start such as 2027-01-06 09:30")
    }

    write_file("binary", [0xff])
    expect run_command("due office binary --within 1h")
      == refusal("line 1: expected a start such as 2027-01-06 09:30")
  })
}

type Hour = Int where 10 <= it <= 22
type Padding = Int where 0 <= it <= 3
type Seconds = Int where 0 <= it <= 59
type InputLine = start(Hour, Seconds?, Padding) | blank(Padding) | too_late | other(Char)
type InputLines = List<InputLine> where it.size <= 12

fn quarter_past(hour: Int, seconds: Seconds?) -> Text {
  given = seconds else return "2027-01-06 {hour}:15"
  "2027-01-06 {hour}:15:{given.zero_pad(2)}"
}

test "due answers or refuses every line that isn't blank" (
  lines: InputLines,
  ends_with_break: Bool,
  uses_crlf: Bool,
) with scenarios {
  set_time_limit(120s)
  var texts = List<Text>(), stdout = "", problem: Text? = none
  for index, line in lines {
    texts.push(match line {
      :start(hour, seconds, padding) =>
        " ".repeat(padding) + quarter_past(hour, seconds) + "\t".repeat(padding)
      :blank(padding) => " ".repeat(padding)
      :too_late => "9999-12-31 23:59"
      :other(char) => "{char}?"
    })

    if problem is not none { continue }
    match line {
      :start(hour, seconds, _) =>
        stdout.add("wed {quarter_past(hour, seconds)} -> wed {quarter_past(hour + 1, seconds)}\n")
      :blank(_) => {}
      :too_late => problem = "line {index + 1}: the deadline is after the year 9999"
      :other(char) => {
        line_number = if char == '\n' { index + 2 } else { index + 1 }
        problem = "line {line_number}: expected a start such as 2027-01-06 09:30"
      }
    }
  }

  line_break = if uses_crlf { "\r\n" } else { "\n" }
  input = texts.join(line_break) + if ends_with_break { line_break } else { "" }
  ending = problem.map(message => refusal(message))
    else CommandResult { stderr: warning_for(input, "") }
  with_tool(() => {
    write_file("always", always_open)
    expect run_command("due always --within 1h", input: input) == CommandResult { ..ending, stdout }
  })
}
