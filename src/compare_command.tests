// Tests of `compare`, from its command line to its output.

import server/scenarios { CommandResult, run_command, write_file }
import ./legacy { OldCounter }
import ./main { nine_to_five, refusal, with_lunch, with_tool }
import ./samples { office_text }

fn expect_report(hours: Str, options: Str, stdout: Str, exit_code: u8 = 0) {
  with_tool(() => {
    write_file("hours", hours)
    expect run_command("compare hours {options}") == CommandResult { exit_code, stdout }
  })
}

// Weekly hours and holidays.

test "compare groups the disagreements by cause" with scenarios {
  stdout = """
    Compared 27 starts. The methods disagree at 13.

    Deliberate change: a deadline at closing time no longer rolls over (1 start)
      start thu 2027-12-23 13:00  old fri 2027-12-24 09:00  new thu 2027-12-23 17:00

    Deliberate change: a deadline at a half day's closing no longer rolls over (1 start)
      start thu 2027-12-23 16:00  old wed 2027-12-29 09:00  new fri 2027-12-24 12:00

    Old fault: the old counter works through a holiday that it starts on (4 starts)
      start mon 2027-12-27 08:59  old mon 2027-12-27 13:00  new wed 2027-12-29 13:00
      start mon 2027-12-27 09:00  old mon 2027-12-27 13:00  new wed 2027-12-29 13:00
      start mon 2027-12-27 09:01  old mon 2027-12-27 13:01  new wed 2027-12-29 13:00
      and 1 more

    Old fault: the old counter works all of a half day that it starts on (7 starts)
      start fri 2027-12-24 08:59  old fri 2027-12-24 13:00  new wed 2027-12-29 10:00
      start fri 2027-12-24 09:00  old fri 2027-12-24 13:00  new wed 2027-12-29 10:00
      start fri 2027-12-24 09:01  old fri 2027-12-24 13:01  new wed 2027-12-29 10:01
      and 4 more

    """
  expect_report(nine_to_five, "--within 4h --from 2027-12-23 --to 2027-12-27", stdout)
}

test "compare follows deadlines into the next year" with scenarios {
  stdout = """
    Compared 21 starts. The methods disagree at 9.

    Deliberate change: a deadline at closing time no longer rolls over (1 start)
      start thu 2027-12-30 13:00  old fri 2027-12-31 09:00  new thu 2027-12-30 17:00

    Deliberate change: a deadline at a half day's closing no longer rolls over (1 start)
      start thu 2027-12-30 16:00  old tue 2028-01-04 09:00  new fri 2027-12-31 12:00

    Old fault: the old counter works all of a half day that it starts on (7 starts)
      start fri 2027-12-31 08:59  old fri 2027-12-31 13:00  new tue 2028-01-04 10:00
      start fri 2027-12-31 09:00  old fri 2027-12-31 13:00  new tue 2028-01-04 10:00
      start fri 2027-12-31 09:01  old fri 2027-12-31 13:01  new tue 2028-01-04 10:01
      and 4 more

    """
  expect_report(nine_to_five, "--within 4h --from 2027-12-30 --to 2027-12-31", stdout)
}

test "compare lists every disagreement if it's asked to" with scenarios {
  with_tool(() => {
    stdout =
      run_command("compare office --within 1h --from 2027-01-04 --to 2027-01-08 --all").stdout
    expect stdout.contains("closing time no longer rolls over (5 starts)")
    expect stdout.contains("the start of lunch no longer rolls over (5 starts)")
    expect stdout.count("  start ") == 10 and not stdout.contains("more")
  })
}

// The old counter asks the routine about each day, so a holiday that the new method lacked would
// be unexplained.
test "compare keeps the holidays of the first year and the last" with scenarios {
  year = each("0001", "9999")
  with_tool(() => {
    result = run_command("compare office --within 1h --from {year}-01-01 --to {year}-12-29")
    expect result.exit_code == 0 and result.stdout.contains("works through a holiday")
  })
}

test "a disagreement with no known cause makes compare exit with 1" with scenarios {
  stdout = """
    Compared 18 starts. The methods disagree at 3.

    Deliberate change: a deadline at closing time no longer rolls over (1 start)
      start wed 2027-01-06 16:30  old thu 2027-01-07 09:00  new wed 2027-01-06 17:30

    Deliberate change: a deadline at the start of lunch no longer rolls over (1 start)
      start wed 2027-01-06 11:30  old wed 2027-01-06 13:30  new wed 2027-01-06 12:30

    Unexplained: no known cause gives the old counter's deadline (1 start)
      start wed 2027-01-06 08:59  old none  new wed 2027-01-06 10:00

    """
  OldCounter.add_working_minutes.answer_next(none)
  options = "--within 1h --from 2027-01-06 --to 2027-01-06"
  expect_report("{office_text}\n", options, stdout, exit_code: 1)
}

// What goes under `Office dates`.

test "compare puts a deadline that a dated line moved under the office's dates" with scenarios {
  stdout = """
    Compared 15 starts. The methods disagree at 9.

    Deliberate change: a deadline at closing time no longer rolls over (1 start)
      start fri 2023-05-05 16:00  old mon 2023-05-08 09:00  new fri 2023-05-05 17:00

    Office dates: the old counter doesn't know the office's own dates (8 starts)
      start fri 2023-05-05 16:01  old mon 2023-05-08 09:01  new tue 2023-05-09 09:01
      start fri 2023-05-05 16:59  old mon 2023-05-08 09:59  new tue 2023-05-09 09:59
      start fri 2023-05-05 17:00  old mon 2023-05-08 10:00  new tue 2023-05-09 10:00
      start fri 2023-05-05 17:01  old mon 2023-05-08 10:00  new tue 2023-05-09 10:00
      start mon 2023-05-08 08:59  old mon 2023-05-08 10:00  new tue 2023-05-09 10:00
      start mon 2023-05-08 09:00  old mon 2023-05-08 10:00  new tue 2023-05-09 10:00
      start mon 2023-05-08 09:01  old mon 2023-05-08 10:01  new tue 2023-05-09 10:00
      start mon 2023-05-08 16:59  old tue 2023-05-09 09:59  new tue 2023-05-09 10:00

    """
  hours = "{nine_to_five}2023-05-08 closed\n"
  expect_report(hours, "--within 1h --from 2023-05-05 --to 2023-05-08 --all", stdout)
}

test "compare tries the openings and closings that a dated line gives" with scenarios {
  stdout = """
    Compared 15 starts. The methods disagree at 11.

    Old fault: the old counter works through a holiday that it starts on (4 starts)
      start mon 2027-05-03 08:59  old mon 2027-05-03 10:00  new tue 2027-05-04 10:00
      start mon 2027-05-03 09:00  old mon 2027-05-03 10:00  new tue 2027-05-04 10:00
      start mon 2027-05-03 09:01  old mon 2027-05-03 10:01  new tue 2027-05-04 10:00
      and 1 more

    Office dates: the old counter doesn't know the office's own dates (7 starts)
      start sat 2027-05-01 09:59  old tue 2027-05-04 10:00  new sat 2027-05-01 11:00
      start sat 2027-05-01 10:00  old tue 2027-05-04 10:00  new sat 2027-05-01 11:00
      start sat 2027-05-01 10:01  old tue 2027-05-04 10:00  new sat 2027-05-01 11:01
      and 4 more

    """
  hours = "{nine_to_five}2027-05-01 10:00-14:00\n"
  expect_report(hours, "--within 1h --from 2027-05-01 --to 2027-05-03", stdout)
}

test "on a half day that a single date opens, moved deadlines are the office's own" with scenarios {
  hours = "{nine_to_five}2027-12-24 09:00-18:00\n"
  stdout = """
    Compared 18 starts. The methods disagree at 6.

    Office dates: the old counter doesn't know the office's own dates (6 starts)
      start fri 2027-12-24 16:00  old wed 2027-12-29 09:00  new fri 2027-12-24 17:00
      start fri 2027-12-24 16:01  old wed 2027-12-29 09:01  new fri 2027-12-24 17:01
      start fri 2027-12-24 16:59  old wed 2027-12-29 09:59  new fri 2027-12-24 17:59
      start fri 2027-12-24 17:00  old wed 2027-12-29 10:00  new fri 2027-12-24 18:00
      start fri 2027-12-24 17:01  old wed 2027-12-29 10:00  new wed 2027-12-29 09:01
      start fri 2027-12-24 17:59  old wed 2027-12-29 10:00  new wed 2027-12-29 09:59

    """
  expect_report(hours, "--within 1h --from 2027-12-24 --to 2027-12-24 --all", stdout)
}

// A deliberate change names a stop that the office really makes.

test "compare names no closing time while a dated line keeps the office open" with scenarios {
  hours = "{nine_to_five}2027-01-06 09:00-18:00\n"
  stdout = """
    Compared 15 starts. The methods disagree at 9.

    Office dates: the old counter doesn't know the office's own dates (9 starts)
      start wed 2027-01-06 13:00  old thu 2027-01-07 09:00  new wed 2027-01-06 17:00
      start wed 2027-01-06 13:01  old thu 2027-01-07 09:01  new wed 2027-01-06 17:01
      start wed 2027-01-06 13:59  old thu 2027-01-07 09:59  new wed 2027-01-06 17:59
      start wed 2027-01-06 14:00  old thu 2027-01-07 10:00  new wed 2027-01-06 18:00
      start wed 2027-01-06 14:01  old thu 2027-01-07 10:01  new thu 2027-01-07 09:01
      start wed 2027-01-06 16:59  old thu 2027-01-07 12:59  new thu 2027-01-07 11:59
      start wed 2027-01-06 17:00  old thu 2027-01-07 13:00  new thu 2027-01-07 12:00
      start wed 2027-01-06 17:01  old thu 2027-01-07 13:00  new thu 2027-01-07 12:01
      start wed 2027-01-06 17:59  old thu 2027-01-07 13:00  new thu 2027-01-07 12:59

    """
  expect_report(hours, "--within 4h --from 2027-01-06 --to 2027-01-06 --all", stdout)
}

test "compare names no lunch on a day that has none" with scenarios {
  hours = "{with_lunch}2027-01-06 09:00-17:00\n"
  stdout = """
    Compared 18 starts. The methods disagree at 7.

    Deliberate change: a deadline at closing time no longer rolls over (1 start)
      start wed 2027-01-06 16:00  old thu 2027-01-07 09:00  new wed 2027-01-06 17:00

    Office dates: the old counter doesn't know the office's own dates (6 starts)
      start wed 2027-01-06 11:00  old wed 2027-01-06 13:00  new wed 2027-01-06 12:00
      start wed 2027-01-06 11:01  old wed 2027-01-06 13:01  new wed 2027-01-06 12:01
      start wed 2027-01-06 11:59  old wed 2027-01-06 13:59  new wed 2027-01-06 12:59
      start wed 2027-01-06 12:00  old wed 2027-01-06 14:00  new wed 2027-01-06 13:00
      start wed 2027-01-06 12:01  old wed 2027-01-06 14:00  new wed 2027-01-06 13:01
      start wed 2027-01-06 12:59  old wed 2027-01-06 14:00  new wed 2027-01-06 13:59

    """
  expect_report(hours, "--within 1h --from 2027-01-06 --to 2027-01-06 --all", stdout)
}

test "compare names closing time if the office doesn't reopen after its usual lunch"
    with scenarios {
  hours = "{with_lunch}2027-01-06 09:00-12:00\n"
  stdout = """
    Compared 15 starts. The methods disagree at 9.

    Deliberate change: a deadline at closing time no longer rolls over (1 start)
      start wed 2027-01-06 11:00  old wed 2027-01-06 13:00  new wed 2027-01-06 12:00

    Office dates: the old counter doesn't know the office's own dates (8 starts)
      start wed 2027-01-06 11:01  old wed 2027-01-06 13:01  new thu 2027-01-07 09:01
      start wed 2027-01-06 11:59  old wed 2027-01-06 13:59  new thu 2027-01-07 09:59
      start wed 2027-01-06 12:00  old wed 2027-01-06 14:00  new thu 2027-01-07 10:00
      start wed 2027-01-06 12:01  old wed 2027-01-06 14:00  new thu 2027-01-07 10:00
      start wed 2027-01-06 12:59  old wed 2027-01-06 14:00  new thu 2027-01-07 10:00
      start wed 2027-01-06 13:00  old wed 2027-01-06 14:00  new thu 2027-01-07 10:00
      start wed 2027-01-06 13:01  old wed 2027-01-06 14:01  new thu 2027-01-07 10:00
      start wed 2027-01-06 16:59  old thu 2027-01-07 09:59  new thu 2027-01-07 10:00

    """
  expect_report(hours, "--within 1h --from 2027-01-06 --to 2027-01-06 --all", stdout)
}

test "compare names no half day's closing on one that's worked in full" with scenarios {
  with_tool(() => {
    write_file("hours", "{nine_to_five}2027-12-24 09:00-17:00\n")
    stdout = run_command("compare hours --within 4h --from 2027-12-23 --to 2027-12-23 --all").stdout
    (before, after) = stdout.cut_text("Office dates: ")
    expect not before.contains("half day")
    expect after is some(rest) and rest.contains("start thu 2027-12-23 16:00  old wed 2027-12-29")
  })
}

// The office's own dates hide no fault.

test "the office's dates don't hide an unexplained disagreement" with scenarios {
  OldCounter.add_working_minutes.answer_next(none)
  with_tool(() => {
    write_file("dated", "{nine_to_five}2023-05-08 closed")
    result = run_command("compare dated --within 1h --from 2023-05-08 --to 2023-05-08")
    (before, after) = result.stdout.cut_text("Unexplained: ")
    expect result.exit_code == 1 and before.contains("own dates (3 starts)")
    expect after is some(rest) and rest.contains("start mon 2023-05-08 08:59  old none")
  })
}

test "a lasting change of hours doesn't hide the old fault on a holiday" with scenarios {
  hours = "{nine_to_five}2027-01-01..9999-12-31 mon-thu 08:00-18:00\n"
  stdout = """
    Compared 6 starts. The methods disagree at 6.

    Old fault: the old counter works through a holiday that it starts on (4 starts)
      start fri 2027-03-26 08:59  old fri 2027-03-26 10:00  new tue 2027-03-30 09:00
      start fri 2027-03-26 09:00  old fri 2027-03-26 10:00  new tue 2027-03-30 09:00
      start fri 2027-03-26 09:01  old fri 2027-03-26 10:01  new tue 2027-03-30 09:00
      start fri 2027-03-26 16:59  old tue 2027-03-30 09:59  new tue 2027-03-30 09:00

    Office dates: the old counter doesn't know the office's own dates (2 starts)
      start fri 2027-03-26 17:00  old tue 2027-03-30 10:00  new tue 2027-03-30 09:00
      start fri 2027-03-26 17:01  old tue 2027-03-30 10:00  new tue 2027-03-30 09:00

    """
  expect_report(hours, "--within 1h --from 2027-03-26 --to 2027-03-26 --all", stdout)
}

test "a closed range doesn't hide the old fault on a half day" with scenarios {
  hours = "{nine_to_five}2027-12-29..2027-12-31 closed\n"
  stdout = """
    Compared 12 starts. The methods disagree at 7.

    Old fault: the old counter works all of a half day that it starts on (5 starts)
      start fri 2027-12-24 11:01  old fri 2027-12-24 12:01  new tue 2028-01-04 09:01
      start fri 2027-12-24 11:59  old fri 2027-12-24 12:59  new tue 2028-01-04 09:59
      start fri 2027-12-24 12:00  old fri 2027-12-24 13:00  new tue 2028-01-04 10:00
      start fri 2027-12-24 12:01  old fri 2027-12-24 13:01  new tue 2028-01-04 10:00
      start fri 2027-12-24 16:59  old wed 2027-12-29 09:59  new tue 2028-01-04 10:00

    Office dates: the old counter doesn't know the office's own dates (2 starts)
      start fri 2027-12-24 17:00  old wed 2027-12-29 10:00  new tue 2028-01-04 10:00
      start fri 2027-12-24 17:01  old wed 2027-12-29 10:00  new tue 2028-01-04 10:00

    """
  expect_report(hours, "--within 1h --from 2027-12-24 --to 2027-12-24 --all", stdout)
}

// Comparisons that are refused.

test "compare refuses days that it can't cover" with scenarios {
  with_tool(() => {
    expect run_command("compare office --within 1h --from 0000-12-31 --to 0001-01-01")
      == refusal("0000-12-31 is before the year 1")
    expect run_command("compare office --within 3h --from 9999-12-30 --to 9999-12-30")
      == refusal("the deadlines run past the year 9999")
    expect run_command("compare office --within 179m --from 9999-12-30 --to 9999-12-30").exit_code
      == 0

    backward = run_command("compare office --within 1h --from 2027-01-02 --to 2027-01-01")
    expect backward.exit_code == 2 and backward.stderr.contains("--from is after --to")
  })
}

test "compare refuses days from which either method runs past the year 9999" with scenarios {
  dated = each("9999-12-31 00:00-24:00", "9999-12-30..9999-12-31 closed")
  day = if dated.ends_with("closed") { "9999-12-29" } else { "9999-12-30" }
  with_tool(() => {
    write_file("dated", "{nine_to_five}{dated}\n")
    expect run_command("compare dated --within 4h --from {day} --to {day}")
      == refusal("the deadlines run past the year 9999")
  })
}
