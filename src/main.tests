// Runs the real main, with the real C code, on a simulated machine. This file has the helpers for
// that, and the refusals of an office's file or a promise. The other tests of main are in
// due_command.tests, compare_command.tests and cut_short.tests.

import server/scenarios { CommandResult, run_command, write_file }
import ./samples { office_text }

pub const nine_to_five = "mon-fri 09:00-17:00\n"
pub const with_lunch = "mon-fri 09:00-17:00 lunch 12:00-13:00\n"
pub const always_open = "mon-sun 00:00-24:00\n"

// The machine starts with the sample office's hours in the file "office".
pub fn with_tool(scene: fn()) {
  scenarios.run(main, autostart: false, files: [("office", "{office_text}\n")], scene)
}

pub fn refusal(message: Str) -> CommandResult {
  CommandResult { exit_code: 2, stderr: "deadlines: {message}\n" }
}

pub fn warning(place: Str) -> Text {
  "deadlines: {place}: may be cut short, since it has no line ending\n"
}

// What an accepted input has to be warned of, if anything. `prefix` names the office's file.
pub fn warning_for(input: [u8], prefix: Str) -> Text {
  lines = (input.strip_prefix("\u{feff}") else input).split('\n').list()
  if lines[lines.size - 1].all(byte => " \t\r\u{c}".bytes.has(byte)) { return "" }
  warning("{prefix}line {lines.size}")
}

test "a bad office or promise is refused" with scenarios {
  with_tool(() => {
    write_file("empty", "")
    write_file("twice", "mon 09:00-10:00\nmon 11:00-12:00")
    expect run_command("due empty --within 1h") == refusal("empty: the office never opens")
    expect run_command("due twice --within 1h")
      == refusal("twice: line 2: a day's hours are given twice")
    expect run_command("due gone --within 1h") == refusal("\"gone\": no such file or folder")

    zero = run_command("due office --within 0h")
    expect zero.exit_code == 2 and zero.stderr.contains("must be a minute or more")
  })
}

// An editor shows two lines here, so Saturday's hours mustn't be taken for part of the comment.
test "an office's file whose lines end with CR alone is refused" with scenarios {
  with_tool(() => {
    write_file("mac", "mon-fri 09:00-17:00 # weekdays\rsat 09:00-12:00\r")
    expect run_command("due mac --within 1h", input: "2027-01-08 16:30")
      == refusal("mac: line 1: lines have to end with LF or CR LF, and no other line break")
  })
}

test "the later of two dated lines that clash is refused" with scenarios {
  ranges = """
    mon-fri 09:00-17:00
    2027-07-01..2027-07-31 mon-fri 08:00-15:00
    2027-07-31..2027-08-31 mon-fri 08:00-14:00
    2027-08-31..2027-09-30 tue 08:00-14:00
    """
  input = "2027-01-06 09:00\n"
  with_tool(() => {
    write_file("ranges", ranges)
    write_file("singles", "{nine_to_five}2027-02-01 closed\n2027-02-01 closed\n")
    expect run_command("due ranges --within 1h", input: input)
      == refusal("ranges: line 4: an earlier range gives hours to one of these dates")
    expect run_command("due singles --within 1h", input: input)
      == refusal("singles: line 3: a date is given twice")
  })
}

test "dated lines don't stand in for weekly hours, or lengthen the calendar" with scenarios {
  with_tool(() => {
    write_file("dated", "0001-01-01..9999-12-31 mon-fri 09:00-17:00")
    expect run_command("due dated --within 1h")
      == refusal("dated: the office never opens in a usual week, and needs weekly hours")

    write_file("lasting", "2027-01-01..9999-12-31 mon-fri 09:00-17:00\n")
    expect run_command("due lasting --within 1h", input: "2027-01-06 09:00\n")
      == refusal("lasting: the office never opens in a usual week, and needs weekly hours")

    write_file("gone", "{nine_to_five}2027-01-07..9999-12-31 closed\n")
    expect run_command("due gone --within 1h", input: "2027-01-06 16:00\n2027-01-06 16:01")
      == CommandResult {
        ..refusal("line 2: the deadline is after the year 9999"),
        stdout: "wed 2027-01-06 16:00 -> wed 2027-01-06 17:00\n",
      }
  })
}
