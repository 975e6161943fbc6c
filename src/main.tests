// These tests run the real main, with the real C code, on a simulated machine.
import server/scenarios { CommandResult, becomes_true, run_command, start_command, write_file }
import ./bank_holidays { plain_holidays }
import ./legacy { OldCounter }
import ./samples { office_text }

const nine_to_five = "mon-fri 09:00-17:00\n"
const with_lunch = "mon-fri 09:00-17:00 lunch 12:00-13:00\n"
const always_open = "mon-sun 00:00-24:00\n"

// The machine starts with the sample office's hours in the file "office".
fn with_tool(scene: fn()) {
  scenarios.run(main, autostart: false, files: [("office", "{office_text}\n")], scene)
}

fn refusal(message: Str) -> CommandResult {
  CommandResult { exit_code: 2, stderr: "deadlines: {message}\n" }
}

fn warning(place: Str) -> Text {
  "deadlines: {place}: may be cut short, since it has no line ending\n"
}

// What an accepted input has to be warned of, if anything. `prefix` names the office's file.
fn warning_for(input: [u8], prefix: Str) -> Text {
  lines = (input.strip_prefix("\u{feff}") else input).split('\n').list()
  if lines[lines.size - 1].all(byte => " \t\r\u{c}".bytes.has(byte)) { return "" }
  warning("{prefix}line {lines.size}")
}

// Gives `due` the starts that `stdout` repeats, each between its line's weekday and its arrow.
fn expect_deadlines(hours: Str, promise: Str, stdout: Str) {
  var input = ""
  for line in stdout.lines() {
    (weekday_and_start, _) = line.cut_text(" -> ")
    (_, some(start)) = weekday_and_start.cut(' ') else panic("an answer begins with a weekday")
    input.add("{start}\n")
  }

  with_tool(() => {
    write_file("hours", hours)
    expect run_command("due hours --within {promise}", input: input) == CommandResult { stdout }
  })
}

fn expect_report(hours: Str, options: Str, stdout: Str, exit_code: u8 = 0) {
  with_tool(() => {
    write_file("hours", hours)
    expect run_command("compare hours {options}") == CommandResult { exit_code, stdout }
  })
}

test "due prints each deadline, from a file or from standard input" with scenarios {
  starts = "2027-01-06 13:30\n\n 2027-03-25T16:00\r\n2027-12-24 10:00\n2027-01-01 09:00"
  stdout = """
    wed 2027-01-06 13:30 -> wed 2027-01-06 17:30
    thu 2027-03-25 16:00 -> tue 2027-03-30 11:30
    fri 2027-12-24 10:00 -> wed 2027-12-29 11:00
    fri 2027-01-01 09:00 -> mon 2027-01-04 14:00

    """
  with_tool(() => {
    write_file("starts", starts)
    answered = CommandResult { stdout, stderr: warning("line 5") }
    expect run_command("due office starts --within 4h") == answered
    expect run_command("due office --within 240m", input: starts) == answered
  })
}

// In an office that's always open, a year's work ends as 31 December closes at noon. One holiday
// more or less, or a half day taken for a whole one, would move that.
test "due keeps the holidays and half days of every year" with scenarios {
  var years_by_length = Map<Int, List<Int>>()
  for year in 1..=9999 {
    days = Date { year, month: 12, day: 31 }.day_of_year()
    hours_off = plain_holidays(year).sum(off => if off.kind is :holiday { 24 } else { 12 })
    years_by_length.get_or_insert(days * 24 - hours_off, []).push(year)
  }

  with_tool(() => {
    write_file("always", "mon-sun 00:00-24:00")
    for hours, years in years_by_length {
      input = years.map(year => "{year.zero_pad(4)}-01-01 00:00").join("\n")
      stdout = run_command("due always --within {hours}h", input: input).stdout
      expect stdout.lines().map(line => copy line.last_bytes(16))
        == years.map(year => "{year.zero_pad(4)}-12-31 12:00")
    }
  })
}

// The old counter asks the routine about each day, so a holiday that the new method lacked would
// be unexplained.
test "compare keeps the holidays of the first year and the last" with scenarios {
  year = each("0001", "9999")
  with_tool(() => {
    result = run_command("compare office --within 1h --from {year}-01-01 --to {year}-12-29")
    expect result.exit_code == 0 and result.stdout.contains("works through a holiday")
  })
}

test "due stops at a start that it can't answer" with scenarios {
  with_tool(() => {
    expect run_command("due office --within 1h", input: "2027-01-06 09:00\nsoon\n2027-01-06 09:00")
      == CommandResult {
        ..refusal("line 2: expected a start such as 2027-01-06 09:30"),
        stdout: "wed 2027-01-06 09:00 -> wed 2027-01-06 10:00\n",
      }

    expect run_command("due office --within 1h", input: "9999-12-31 11:01")
      == refusal("line 1: the deadline is after the year 9999")
  })
}

test "due refuses a line that's neither blank nor a start, however short it is" with scenarios {
  lines = ["x", "0", "9am", "#", "-", " . ", "\u{0}", "\u{a0}", "2027-01-06", "2027-01-06 09:00 x"]
  with_tool(() => {
    for line in lines {
      expect run_command("due office --within 1h", input: "\n \t\r\n{line}\n")
        == refusal("line 3: expected a start such as 2027-01-06 09:30")
    }

    write_file("binary", [0xff])
    expect run_command("due office binary --within 1h")
      == refusal("line 1: expected a start such as 2027-01-06 09:30")
  })
}

type Hour = Int where 10 <= it <= 22
type Padding = Int where 0 <= it <= 3
type Seconds = Int where 0 <= it <= 59
type InputLine = start(Hour, Seconds?, Padding) | blank(Padding) | too_late | other(Char)
type InputLines = List<InputLine> where it.size <= 12

fn quarter_past(hour: Int, seconds: Seconds?) -> Text {
  given = seconds else return "2027-01-06 {hour}:15"
  "2027-01-06 {hour}:15:{given.zero_pad(2)}"
}

test "due answers or refuses every line that isn't blank" (
  lines: InputLines,
  ends_with_break: Bool,
  uses_crlf: Bool,
) with scenarios {
  set_time_limit(120s)
  var texts = List<Text>(), stdout = "", problem: Text? = none
  for index, line in lines {
    texts.push(match line {
      :start(hour, seconds, padding) =>
        " ".repeat(padding) + quarter_past(hour, seconds) + "\t".repeat(padding)
      :blank(padding) => " ".repeat(padding)
      :too_late => "9999-12-31 23:59"
      :other(char) => "{char}?"
    })

    if problem is not none { continue }
    match line {
      :start(hour, seconds, _) =>
        stdout.add("wed {quarter_past(hour, seconds)} -> wed {quarter_past(hour + 1, seconds)}\n")
      :blank(_) => {}
      :too_late => problem = "line {index + 1}: the deadline is after the year 9999"
      :other(char) => {
        line_number = if char == '\n' { index + 2 } else { index + 1 }
        problem = "line {line_number}: expected a start such as 2027-01-06 09:30"
      }
    }
  }

  line_break = if uses_crlf { "\r\n" } else { "\n" }
  input = texts.join(line_break) + if ends_with_break { line_break } else { "" }
  ending = problem.map(message => refusal(message))
    else CommandResult { stderr: warning_for(input, "") }
  with_tool(() => {
    write_file("always", always_open)
    expect run_command("due always --within 1h", input: input) == CommandResult { ..ending, stdout }
  })
}

test "a bad office or promise is refused" with scenarios {
  with_tool(() => {
    write_file("empty", "")
    write_file("twice", "mon 09:00-10:00\nmon 11:00-12:00")
    expect run_command("due empty --within 1h") == refusal("empty: the office never opens")
    expect run_command("due twice --within 1h")
      == refusal("twice: line 2: a day's hours are given twice")
    expect run_command("due gone --within 1h") == refusal("\"gone\": no such file or folder")

    zero = run_command("due office --within 0h")
    expect zero.exit_code == 2 and zero.stderr.contains("must be a minute or more")
  })
}

// An editor shows two lines here, so Saturday's hours mustn't be taken for part of the comment.
test "an office's file whose lines end with CR alone is refused" with scenarios {
  with_tool(() => {
    write_file("mac", "mon-fri 09:00-17:00 # weekdays\rsat 09:00-12:00\r")
    expect run_command("due mac --within 1h", input: "2027-01-08 16:30")
      == refusal("mac: line 1: lines have to end with LF or CR LF, and no other line break")
  })
}

test "compare groups the disagreements by cause" with scenarios {
  stdout = """
    Compared 27 starts. The methods disagree at 13.

    Deliberate change: a deadline at closing time no longer rolls over (1 start)
      start thu 2027-12-23 13:00  old fri 2027-12-24 09:00  new thu 2027-12-23 17:00

    Deliberate change: a deadline at a half day's closing no longer rolls over (1 start)
      start thu 2027-12-23 16:00  old wed 2027-12-29 09:00  new fri 2027-12-24 12:00

    Old fault: the old counter works through a holiday that it starts on (4 starts)
      start mon 2027-12-27 08:59  old mon 2027-12-27 13:00  new wed 2027-12-29 13:00
      start mon 2027-12-27 09:00  old mon 2027-12-27 13:00  new wed 2027-12-29 13:00
      start mon 2027-12-27 09:01  old mon 2027-12-27 13:01  new wed 2027-12-29 13:00
      and 1 more

    Old fault: the old counter works all of a half day that it starts on (7 starts)
      start fri 2027-12-24 08:59  old fri 2027-12-24 13:00  new wed 2027-12-29 10:00
      start fri 2027-12-24 09:00  old fri 2027-12-24 13:00  new wed 2027-12-29 10:00
      start fri 2027-12-24 09:01  old fri 2027-12-24 13:01  new wed 2027-12-29 10:01
      and 4 more

    """
  expect_report(nine_to_five, "--within 4h --from 2027-12-23 --to 2027-12-27", stdout)
}

test "compare lists every disagreement if it's asked to" with scenarios {
  with_tool(() => {
    stdout =
      run_command("compare office --within 1h --from 2027-01-04 --to 2027-01-08 --all").stdout
    expect stdout.contains("closing time no longer rolls over (5 starts)")
    expect stdout.contains("the start of lunch no longer rolls over (5 starts)")
    expect stdout.count("  start ") == 10 and not stdout.contains("more")
  })
}

test "a disagreement with no known cause makes compare exit with 1" with scenarios {
  stdout = """
    Compared 18 starts. The methods disagree at 3.

    Deliberate change: a deadline at closing time no longer rolls over (1 start)
      start wed 2027-01-06 16:30  old thu 2027-01-07 09:00  new wed 2027-01-06 17:30

    Deliberate change: a deadline at the start of lunch no longer rolls over (1 start)
      start wed 2027-01-06 11:30  old wed 2027-01-06 13:30  new wed 2027-01-06 12:30

    Unexplained: no known cause gives the old counter's deadline (1 start)
      start wed 2027-01-06 08:59  old none  new wed 2027-01-06 10:00

    """
  OldCounter.add_working_minutes.answer_next(none)
  options = "--within 1h --from 2027-01-06 --to 2027-01-06"
  expect_report("{office_text}\n", options, stdout, exit_code: 1)
}

test "compare refuses days that it can't cover" with scenarios {
  with_tool(() => {
    expect run_command("compare office --within 1h --from 0000-12-31 --to 0001-01-01")
      == refusal("0000-12-31 is before the year 1")
    expect run_command("compare office --within 3h --from 9999-12-30 --to 9999-12-30")
      == refusal("the deadlines run past the year 9999")
    expect run_command("compare office --within 179m --from 9999-12-30 --to 9999-12-30").exit_code
      == 0

    backward = run_command("compare office --within 1h --from 2027-01-02 --to 2027-01-01")
    expect backward.exit_code == 2 and backward.stderr.contains("--from is after --to")
  })
}

test "due keeps one-off closures and openings" with scenarios {
  day_by_day = ["mon", "tue", "wed", "thu", "fri"].map(day => "{day} 09:00-17:00\n").join("")
  weekly = each(nine_to_five, day_by_day)
  dated = """
    2022-05-30 09:00-17:00
    2023-05-08 closed
    2027-01-09 10:00-14:00
    2022-06-02..2022-06-03 closed
    """
  stdout = """
    fri 2022-05-27 16:00 -> mon 2022-05-30 12:00
    wed 2022-06-01 16:00 -> mon 2022-06-06 12:00
    fri 2023-05-05 13:00 -> fri 2023-05-05 17:00
    fri 2023-05-05 16:00 -> tue 2023-05-09 12:00
    fri 2027-01-08 17:00 -> sat 2027-01-09 14:00
    sat 2027-01-09 10:01 -> mon 2027-01-11 09:01

    """
  expect_deadlines("{weekly}{dated}\n", "4h", stdout)
}

test "a single date is taken as written, even on a half day or in a closed range" with scenarios {
  dated = """
    2027-12-24 09:00-15:00 lunch 12:00-12:30
    2027-12-30 10:00-11:00
    2027-12-29..2027-12-31 closed
    2027-12-31..2028-01-04 closed
    """
  stdout = """
    fri 2027-12-24 10:00 -> fri 2027-12-24 12:00
    fri 2027-12-24 11:00 -> fri 2027-12-24 13:30
    fri 2027-12-24 14:00 -> thu 2027-12-30 11:00
    fri 2027-12-24 14:01 -> wed 2028-01-05 09:01

    """
  expect_deadlines("{nine_to_five}{dated}\n", "2h", stdout)
}

test "a range's hours give way to a closed range and to a holiday" with scenarios {
  dated = """
    2027-08-01..2027-08-31 fri closed
    2027-07-01..2027-08-31 mon-fri 08:00-15:00 lunch 12:00-12:30
    2027-07-01..2027-07-31 sat 09:00-11:00
    """
  stdout = """
    wed 2027-06-30 16:00 -> thu 2027-07-01 11:00
    fri 2027-07-30 13:00 -> sat 2027-07-31 11:00
    thu 2027-08-05 15:00 -> mon 2027-08-09 12:00
    thu 2027-08-26 14:00 -> tue 2027-08-31 11:00
    tue 2027-08-31 14:00 -> wed 2027-09-01 12:00

    """
  expect_deadlines("{nine_to_five}{dated}\n", "4h", stdout)
}

test "a lasting change of hours still closes early on half days" with scenarios {
  dated = """
    half-days 13:00
    2027-04-01..9999-12-31 thu-fri 08:00-18:00
    """
  stdout = """
    wed 2027-03-31 16:00 -> thu 2027-04-01 13:00
    fri 2027-04-02 17:00 -> mon 2027-04-05 14:00
    thu 2027-12-23 17:00 -> fri 2027-12-24 13:00
    fri 2027-12-24 08:00 -> wed 2027-12-29 10:00
    thu 9999-12-30 17:00 -> fri 9999-12-31 13:00

    """
  expect_deadlines("{nine_to_five}{dated}\n", "6h", stdout)
}

test "the later of two dated lines that clash is refused" with scenarios {
  ranges = """
    mon-fri 09:00-17:00
    2027-07-01..2027-07-31 mon-fri 08:00-15:00
    2027-07-31..2027-08-31 mon-fri 08:00-14:00
    2027-08-31..2027-09-30 tue 08:00-14:00
    """
  input = "2027-01-06 09:00\n"
  with_tool(() => {
    write_file("ranges", ranges)
    write_file("singles", "{nine_to_five}2027-02-01 closed\n2027-02-01 closed\n")
    expect run_command("due ranges --within 1h", input: input)
      == refusal("ranges: line 4: an earlier range gives hours to one of these dates")
    expect run_command("due singles --within 1h", input: input)
      == refusal("singles: line 3: a date is given twice")
  })
}

test "dated lines don't stand in for weekly hours, or lengthen the calendar" with scenarios {
  with_tool(() => {
    write_file("dated", "0001-01-01..9999-12-31 mon-fri 09:00-17:00")
    expect run_command("due dated --within 1h")
      == refusal("dated: the office never opens in a usual week, and needs weekly hours")

    write_file("gone", "{nine_to_five}2027-01-07..9999-12-31 closed\n")
    expect run_command("due gone --within 1h", input: "2027-01-06 16:00\n2027-01-06 16:01")
      == CommandResult {
        ..refusal("line 2: the deadline is after the year 9999"),
        stdout: "wed 2027-01-06 16:00 -> wed 2027-01-06 17:00\n",
      }
  })
}

test "compare puts a deadline that a dated line moved under the office's dates" with scenarios {
  stdout = """
    Compared 15 starts. The methods disagree at 9.

    Deliberate change: a deadline at closing time no longer rolls over (1 start)
      start fri 2023-05-05 16:00  old mon 2023-05-08 09:00  new fri 2023-05-05 17:00

    Office dates: the old counter doesn't know the office's own dates (8 starts)
      start fri 2023-05-05 16:01  old mon 2023-05-08 09:01  new tue 2023-05-09 09:01
      start fri 2023-05-05 16:59  old mon 2023-05-08 09:59  new tue 2023-05-09 09:59
      start fri 2023-05-05 17:00  old mon 2023-05-08 10:00  new tue 2023-05-09 10:00
      start fri 2023-05-05 17:01  old mon 2023-05-08 10:00  new tue 2023-05-09 10:00
      start mon 2023-05-08 08:59  old mon 2023-05-08 10:00  new tue 2023-05-09 10:00
      start mon 2023-05-08 09:00  old mon 2023-05-08 10:00  new tue 2023-05-09 10:00
      start mon 2023-05-08 09:01  old mon 2023-05-08 10:01  new tue 2023-05-09 10:00
      start mon 2023-05-08 16:59  old tue 2023-05-09 09:59  new tue 2023-05-09 10:00

    """
  hours = "{nine_to_five}2023-05-08 closed\n"
  expect_report(hours, "--within 1h --from 2023-05-05 --to 2023-05-08 --all", stdout)
}

test "the office's dates don't hide an unexplained disagreement" with scenarios {
  OldCounter.add_working_minutes.answer_next(none)
  with_tool(() => {
    write_file("dated", "{nine_to_five}2023-05-08 closed")
    result = run_command("compare dated --within 1h --from 2023-05-08 --to 2023-05-08")
    (before, after) = result.stdout.cut_text("Unexplained: ")
    expect result.exit_code == 1 and before.contains("own dates (3 starts)")
    expect after is some(rest) and rest.contains("start mon 2023-05-08 08:59  old none")
  })
}

test "compare refuses days from which either method runs past the year 9999" with scenarios {
  dated = each("9999-12-31 00:00-24:00", "9999-12-30..9999-12-31 closed")
  day = if dated.ends_with("closed") { "9999-12-29" } else { "9999-12-30" }
  with_tool(() => {
    write_file("dated", "{nine_to_five}{dated}\n")
    expect run_command("compare dated --within 4h --from {day} --to {day}")
      == refusal("the deadlines run past the year 9999")
  })
}

test "compare tries the openings and closings that a dated line gives" with scenarios {
  stdout = """
    Compared 15 starts. The methods disagree at 11.

    Old fault: the old counter works through a holiday that it starts on (4 starts)
      start mon 2027-05-03 08:59  old mon 2027-05-03 10:00  new tue 2027-05-04 10:00
      start mon 2027-05-03 09:00  old mon 2027-05-03 10:00  new tue 2027-05-04 10:00
      start mon 2027-05-03 09:01  old mon 2027-05-03 10:01  new tue 2027-05-04 10:00
      and 1 more

    Office dates: the old counter doesn't know the office's own dates (7 starts)
      start sat 2027-05-01 09:59  old tue 2027-05-04 10:00  new sat 2027-05-01 11:00
      start sat 2027-05-01 10:00  old tue 2027-05-04 10:00  new sat 2027-05-01 11:00
      start sat 2027-05-01 10:01  old tue 2027-05-04 10:00  new sat 2027-05-01 11:01
      and 4 more

    """
  hours = "{nine_to_five}2027-05-01 10:00-14:00\n"
  expect_report(hours, "--within 1h --from 2027-05-01 --to 2027-05-03", stdout)
}

test "compare names no closing time while a dated line keeps the office open" with scenarios {
  hours = "{nine_to_five}2027-01-06 09:00-18:00\n"
  stdout = """
    Compared 15 starts. The methods disagree at 9.

    Office dates: the old counter doesn't know the office's own dates (9 starts)
      start wed 2027-01-06 13:00  old thu 2027-01-07 09:00  new wed 2027-01-06 17:00
      start wed 2027-01-06 13:01  old thu 2027-01-07 09:01  new wed 2027-01-06 17:01
      start wed 2027-01-06 13:59  old thu 2027-01-07 09:59  new wed 2027-01-06 17:59
      start wed 2027-01-06 14:00  old thu 2027-01-07 10:00  new wed 2027-01-06 18:00
      start wed 2027-01-06 14:01  old thu 2027-01-07 10:01  new thu 2027-01-07 09:01
      start wed 2027-01-06 16:59  old thu 2027-01-07 12:59  new thu 2027-01-07 11:59
      start wed 2027-01-06 17:00  old thu 2027-01-07 13:00  new thu 2027-01-07 12:00
      start wed 2027-01-06 17:01  old thu 2027-01-07 13:00  new thu 2027-01-07 12:01
      start wed 2027-01-06 17:59  old thu 2027-01-07 13:00  new thu 2027-01-07 12:59

    """
  expect_report(hours, "--within 4h --from 2027-01-06 --to 2027-01-06 --all", stdout)
}

test "compare names no lunch on a day that has none" with scenarios {
  hours = "{with_lunch}2027-01-06 09:00-17:00\n"
  stdout = """
    Compared 18 starts. The methods disagree at 7.

    Deliberate change: a deadline at closing time no longer rolls over (1 start)
      start wed 2027-01-06 16:00  old thu 2027-01-07 09:00  new wed 2027-01-06 17:00

    Office dates: the old counter doesn't know the office's own dates (6 starts)
      start wed 2027-01-06 11:00  old wed 2027-01-06 13:00  new wed 2027-01-06 12:00
      start wed 2027-01-06 11:01  old wed 2027-01-06 13:01  new wed 2027-01-06 12:01
      start wed 2027-01-06 11:59  old wed 2027-01-06 13:59  new wed 2027-01-06 12:59
      start wed 2027-01-06 12:00  old wed 2027-01-06 14:00  new wed 2027-01-06 13:00
      start wed 2027-01-06 12:01  old wed 2027-01-06 14:00  new wed 2027-01-06 13:01
      start wed 2027-01-06 12:59  old wed 2027-01-06 14:00  new wed 2027-01-06 13:59

    """
  expect_report(hours, "--within 1h --from 2027-01-06 --to 2027-01-06 --all", stdout)
}

test "compare names closing time if the office doesn't reopen after its usual lunch"
    with scenarios {
  hours = "{with_lunch}2027-01-06 09:00-12:00\n"
  stdout = """
    Compared 15 starts. The methods disagree at 9.

    Deliberate change: a deadline at closing time no longer rolls over (1 start)
      start wed 2027-01-06 11:00  old wed 2027-01-06 13:00  new wed 2027-01-06 12:00

    Office dates: the old counter doesn't know the office's own dates (8 starts)
      start wed 2027-01-06 11:01  old wed 2027-01-06 13:01  new thu 2027-01-07 09:01
      start wed 2027-01-06 11:59  old wed 2027-01-06 13:59  new thu 2027-01-07 09:59
      start wed 2027-01-06 12:00  old wed 2027-01-06 14:00  new thu 2027-01-07 10:00
      start wed 2027-01-06 12:01  old wed 2027-01-06 14:00  new thu 2027-01-07 10:00
      start wed 2027-01-06 12:59  old wed 2027-01-06 14:00  new thu 2027-01-07 10:00
      start wed 2027-01-06 13:00  old wed 2027-01-06 14:00  new thu 2027-01-07 10:00
      start wed 2027-01-06 13:01  old wed 2027-01-06 14:01  new thu 2027-01-07 10:00
      start wed 2027-01-06 16:59  old thu 2027-01-07 09:59  new thu 2027-01-07 10:00

    """
  expect_report(hours, "--within 1h --from 2027-01-06 --to 2027-01-06 --all", stdout)
}

test "compare names no half day's closing on one that's worked in full" with scenarios {
  with_tool(() => {
    write_file("hours", "{nine_to_five}2027-12-24 09:00-17:00\n")
    stdout = run_command("compare hours --within 4h --from 2027-12-23 --to 2027-12-23 --all").stdout
    (before, after) = stdout.cut_text("Office dates: ")
    expect not before.contains("half day")
    expect after is some(rest) and rest.contains("start thu 2027-12-23 16:00  old wed 2027-12-29")
  })
}

test "on a half day that a single date opens, moved deadlines are the office's own" with scenarios {
  hours = "{nine_to_five}2027-12-24 09:00-18:00\n"
  stdout = """
    Compared 18 starts. The methods disagree at 6.

    Office dates: the old counter doesn't know the office's own dates (6 starts)
      start fri 2027-12-24 16:00  old wed 2027-12-29 09:00  new fri 2027-12-24 17:00
      start fri 2027-12-24 16:01  old wed 2027-12-29 09:01  new fri 2027-12-24 17:01
      start fri 2027-12-24 16:59  old wed 2027-12-29 09:59  new fri 2027-12-24 17:59
      start fri 2027-12-24 17:00  old wed 2027-12-29 10:00  new fri 2027-12-24 18:00
      start fri 2027-12-24 17:01  old wed 2027-12-29 10:00  new wed 2027-12-29 09:01
      start fri 2027-12-24 17:59  old wed 2027-12-29 10:00  new wed 2027-12-29 09:59

    """
  expect_report(hours, "--within 1h --from 2027-12-24 --to 2027-12-24 --all", stdout)
}

test "a lasting change of hours doesn't hide the old fault on a holiday" with scenarios {
  hours = "{nine_to_five}2027-01-01..9999-12-31 mon-thu 08:00-18:00\n"
  stdout = """
    Compared 6 starts. The methods disagree at 6.

    Old fault: the old counter works through a holiday that it starts on (4 starts)
      start fri 2027-03-26 08:59  old fri 2027-03-26 10:00  new tue 2027-03-30 09:00
      start fri 2027-03-26 09:00  old fri 2027-03-26 10:00  new tue 2027-03-30 09:00
      start fri 2027-03-26 09:01  old fri 2027-03-26 10:01  new tue 2027-03-30 09:00
      start fri 2027-03-26 16:59  old tue 2027-03-30 09:59  new tue 2027-03-30 09:00

    Office dates: the old counter doesn't know the office's own dates (2 starts)
      start fri 2027-03-26 17:00  old tue 2027-03-30 10:00  new tue 2027-03-30 09:00
      start fri 2027-03-26 17:01  old tue 2027-03-30 10:00  new tue 2027-03-30 09:00

    """
  expect_report(hours, "--within 1h --from 2027-03-26 --to 2027-03-26 --all", stdout)
}

test "a closed range doesn't hide the old fault on a half day" with scenarios {
  hours = "{nine_to_five}2027-12-29..2027-12-31 closed\n"
  stdout = """
    Compared 12 starts. The methods disagree at 7.

    Old fault: the old counter works all of a half day that it starts on (5 starts)
      start fri 2027-12-24 11:01  old fri 2027-12-24 12:01  new tue 2028-01-04 09:01
      start fri 2027-12-24 11:59  old fri 2027-12-24 12:59  new tue 2028-01-04 09:59
      start fri 2027-12-24 12:00  old fri 2027-12-24 13:00  new tue 2028-01-04 10:00
      start fri 2027-12-24 12:01  old fri 2027-12-24 13:01  new tue 2028-01-04 10:00
      start fri 2027-12-24 16:59  old wed 2027-12-29 09:59  new tue 2028-01-04 10:00

    Office dates: the old counter doesn't know the office's own dates (2 starts)
      start fri 2027-12-24 17:00  old wed 2027-12-29 10:00  new tue 2028-01-04 10:00
      start fri 2027-12-24 17:01  old wed 2027-12-29 10:00  new tue 2028-01-04 10:00

    """
  expect_report(hours, "--within 1h --from 2027-12-24 --to 2027-12-24 --all", stdout)
}

test "due answers each start in its own form, with seconds or without" with scenarios {
  input = "2027-01-06 09:15:42\n2027-01-08 15:30:07\n2027-01-06T10:20:59\n\n"
    + "2027-01-06 09:15\n2027-01-06 09:15:00\n  2027-01-06 13:00:00 \n"
  stdout = """
    wed 2027-01-06 09:15:42 -> wed 2027-01-06 13:15:42
    fri 2027-01-08 15:30:07 -> mon 2027-01-11 11:30:07
    wed 2027-01-06 10:20:59 -> wed 2027-01-06 14:20:59
    wed 2027-01-06 09:15 -> wed 2027-01-06 13:15
    wed 2027-01-06 09:15:00 -> wed 2027-01-06 13:15:00
    wed 2027-01-06 13:00:00 -> wed 2027-01-06 17:00:00

    """
  with_tool(() => {
    write_file("plain", nine_to_five)
    expect run_command("due plain --within 4h", input: input) == CommandResult { stdout }
  })
}

test "seconds carry over lunch, holidays and the office's own dates" with scenarios {
  hours = """
    mon-fri 09:00-17:30 lunch 12:30-13:30
    2027-01-09 10:00-14:00
    2027-12-29..2027-12-31 closed

    """
  stdout = """
    wed 2027-01-06 11:10:05 -> wed 2027-01-06 14:40:05
    fri 2027-01-08 16:45:30 -> sat 2027-01-09 11:45:30
    thu 2027-03-25 16:20:01 -> tue 2027-03-30 10:20:01
    fri 2027-12-24 10:40:59 -> tue 2028-01-04 10:10:59

    """
  expect_deadlines(hours, "2h30m", stdout)
}

test "only a deadline at exactly midnight has the hour 24" with scenarios {
  stdout = """
    wed 2027-01-06 19:59:59 -> wed 2027-01-06 23:59:59
    wed 2027-01-06 20:00 -> wed 2027-01-06 24:00
    wed 2027-01-06 20:00:00 -> wed 2027-01-06 24:00:00
    wed 2027-01-06 20:00:01 -> thu 2027-01-07 00:00:01
    wed 2027-01-06 23:59:59 -> thu 2027-01-07 03:59:59

    """
  expect_deadlines(always_open, "4h", stdout)
}

test "due counts only working seconds, around an opening and a closing" with scenarios {
  stdout = """
    wed 2027-01-06 08:59:30 -> wed 2027-01-06 13:00:00
    wed 2027-01-06 09:00:00 -> wed 2027-01-06 13:00:00
    wed 2027-01-06 13:00:30 -> thu 2027-01-07 09:00:30
    wed 2027-01-06 16:59:59 -> thu 2027-01-07 12:59:59
    wed 2027-01-06 17:00:30 -> thu 2027-01-07 13:00:00

    """
  expect_deadlines(nine_to_five, "4h", stdout)
}

test "due stops at a start with seconds that it can't answer" with scenarios {
  expected = "expected a start such as 2027-01-06 09:30"
  sixty = "2027-01-06 09:15:59\n2027-01-06 09:15:60\n2027-01-06 11:00\n"
  one_digit = "2027-01-06 09:15:4\n2027-01-06 11:00\n"
  fraction = "2027-01-06 09:15\n2027-01-06 09:15:42\n2027-01-06 09:15:42.5\n2027-01-06 11:00\n"
  zone = "2027-01-06T09:15:42\n2027-01-06T09:15:42Z\n2027-01-06 11:00\n"
  answered = "wed 2027-01-06 09:15:42 -> wed 2027-01-06 10:15:42\n"
  with_tool(() => {
    write_file("plain", nine_to_five)
    expect run_command("due plain --within 1m", input: sixty) == CommandResult {
      ..refusal("line 2: {expected}"),
      stdout: "wed 2027-01-06 09:15:59 -> wed 2027-01-06 09:16:59\n",
    }

    expect run_command("due plain --within 1h", input: one_digit) == refusal("line 1: {expected}")
    expect run_command("due plain --within 1h", input: fraction) == CommandResult {
      ..refusal("line 3: {expected}"),
      stdout: "wed 2027-01-06 09:15 -> wed 2027-01-06 10:15\n{answered}",
    }

    expect run_command("due plain --within 1h", input: zone)
      == CommandResult { ..refusal("line 2: {expected}"), stdout: answered }
    expect run_command("due plain --within 1h", input: "9999-12-31 11:00:01")
      == refusal("line 1: the deadline is after the year 9999")
  })
}

test "due warns of a list whose last line has no ending" with scenarios {
  input = "2027-03-25 13:00:01\n2027-03-25 13:00"
  stdout = """
    thu 2027-03-25 13:00:01 -> tue 2027-03-30 09:00:01
    thu 2027-03-25 13:00 -> thu 2027-03-25 17:00

    """
  with_tool(() => {
    write_file("office.txt", nine_to_five)
    expect run_command("due office.txt --within 4h", input: input)
      == CommandResult { stdout, stderr: warning("line 2") }
  })
}

test "due warns of an office's file whose last line has no ending" with scenarios {
  with_tool(() => {
    write_file("office.txt", "# Our hours.\nmon-thu 09:00-17:30")
    expect run_command("due office.txt --within 4h", input: "2027-01-06 09:15\n") == CommandResult {
      stdout: "wed 2027-01-06 09:15 -> wed 2027-01-06 13:15\n",
      stderr: warning("office.txt: line 2"),
    }
  })
}

// The command reads the file "cut". Wherever that ends, the answer is the same as with a final LF,
// apart from the warning, which a refused input doesn't get.
fn expect_every_cut_is_noticed(whole: Str, command: Str, prefix: Str) {
  with_tool(
    () => for size in 0..=whole.size {
      input = whole.bytes[..size]
      write_file("cut", concat([input, "\n"]))
      ended = run_command(command, input: "2027-01-06 09:15\n")
      expect ended.exit_code == 2 or ended.stderr == ""

      write_file("cut", input)
      stderr = if ended.exit_code == 2 { ended.stderr } else { warning_for(input, prefix) }
      expect run_command(command, input: "2027-01-06 09:15\n") == CommandResult { ..ended, stderr }
    }
  )
}

test "wherever the starts are cut, a last line that's left unended is warned of" with scenarios {
  set_time_limit(120s)
  mark = each("", "\u{feff}")
  starts = "{mark}2027-03-25 13:00:01\r\n \t\r\n\n 2027-03-25T13:00 \n"
  expect_every_cut_is_noticed(starts, "due office cut --within 4h", "")
}

test "wherever the office's file is cut, a last line that's left unended is warned of"
    with scenarios {
  set_time_limit(120s)
  command = each("due cut --within 4h", "compare cut --within 1h --from 2027-01-06 --to 2027-01-06")
  hours = "\u{feff}wed 09:00-17:30 #\r\n\n \u{c}\n# é\n2027-01-07 closed\n"
  expect_every_cut_is_noticed(hours, command, "cut: ")
}

test "each input gets its own warning, or else its own refusal" with scenarios {
  of_office = warning("hours: line 1")
  with_tool(() => {
    write_file("hours", nine_to_five.trim_end())
    expect run_command("due hours --within 1h", input: "2027-01-06 09:15") == CommandResult {
      stdout: "wed 2027-01-06 09:15 -> wed 2027-01-06 10:15\n",
      stderr: of_office + warning("line 1"),
    }

    bad_start = refusal("line 1: expected a start such as 2027-01-06 09:30")
    expect run_command("due hours --within 1h", input: "2027-01-06 09:1")
      == CommandResult { ..bad_start, stderr: of_office + bad_start.stderr }

    too_late = refusal("the deadlines run past the year 9999")
    expect run_command("compare hours --within 1h --from 9999-12-31 --to 9999-12-31")
      == CommandResult { ..too_late, stderr: of_office + too_late.stderr }

    write_file("shut", "# No hours")
    expect run_command("due shut --within 1h", input: "2027-01-06 09:15")
      == refusal("shut: the office never opens")
  })
}

test "due answers each line as it arrives, and only warns once the input has ended" with scenarios {
  first = "wed 2027-01-06 09:15 -> wed 2027-01-06 10:15\n"
  with_tool(() => {
    tool = start_command("due office --within 1h")
    tool.type_text("2027-01-06 09:15\n2027-01-06 09:15")
    expect becomes_true(1s, () => tool.stdout() == first)
    expect tool.wait_for_exit(1s) is none and tool.stderr() == ""

    tool.close_input()
    expect tool.wait_for_exit(1s) == 0
    expect tool.stdout() == first + first and tool.stderr() == warning("line 2")
  })
}
