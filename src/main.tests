// These tests run the real main, with the real C code, on a simulated machine.
import server/scenarios { CommandResult, run_command, write_file }
import ./samples { office_text }

fn with_tool(scene: fn()) {
  scenarios.run(main, autostart: false, files: [("office", office_text)], scene)
}

fn refusal(message: Str) -> CommandResult {
  CommandResult { exit_code: 2, stderr: "deadlines: {message}\n" }
}

test "due prints each deadline, from a file or from standard input" with scenarios {
  starts = "2027-01-06 13:30\n\n 2027-03-25T16:00\r\n2027-12-24 10:00\n2027-01-01 09:00"
  stdout = """
    wed 2027-01-06 13:30 -> wed 2027-01-06 17:30
    thu 2027-03-25 16:00 -> tue 2027-03-30 11:30
    fri 2027-12-24 10:00 -> wed 2027-12-29 11:00
    fri 2027-01-01 09:00 -> mon 2027-01-04 14:00

    """
  with_tool(() => {
    write_file("starts", starts)
    expect run_command("due office starts --within 4h") == CommandResult { stdout }
    expect run_command("due office --within 240m", input: starts) == CommandResult { stdout }
  })
}

test "due stops at a start that it can't answer" with scenarios {
  with_tool(() => {
    expect run_command("due office --within 1h", input: "2027-01-06 09:00\nsoon\n2027-01-06 09:00")
      == CommandResult {
        ..refusal("line 2: expected a start such as 2027-01-06 09:30"),
        stdout: "wed 2027-01-06 09:00 -> wed 2027-01-06 10:00\n",
      }

    expect run_command("due office --within 1h", input: "9999-12-31 11:01")
      == refusal("line 1: the deadline is after the year 9999")
  })
}

test "a bad office or promise is refused" with scenarios {
  with_tool(() => {
    write_file("empty", "")
    write_file("twice", "mon 09:00-10:00\nmon 11:00-12:00")
    expect run_command("due empty --within 1h") == refusal("empty: the office never opens")
    expect run_command("due twice --within 1h")
      == refusal("twice: line 2: a day's hours are given twice")
    expect run_command("due gone --within 1h") == refusal("\"gone\": no such file or folder")

    zero = run_command("due office --within 0h")
    expect zero.exit_code == 2 and zero.stderr.contains("must be a minute or more")
  })
}
