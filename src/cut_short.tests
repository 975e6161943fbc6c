// Tests of the warning that an input may be cut short, in both commands.

import server/scenarios { CommandResult, becomes_true, run_command, start_command, write_file }
import ./main { nine_to_five, refusal, warning, warning_for, with_lunch, with_tool }

test "due warns of a list whose last line has no ending" with scenarios {
  input = "2027-03-25 13:00:01\n2027-03-25 13:00"
  stdout = """
    thu 2027-03-25 13:00:01 -> tue 2027-03-30 09:00:01
    thu 2027-03-25 13:00 -> thu 2027-03-25 17:00

    """
  with_tool(() => {
    write_file("office.txt", nine_to_five)
    expect run_command("due office.txt --within 4h", input: input)
      == CommandResult { stdout, stderr: warning("line 2") }
  })
}

test "a last line that ends with CR alone has no ending" with scenarios {
  stdout = """
    thu 2027-12-23 16:00 -> wed 2027-12-29 10:00
    fri 2027-12-31 09:00 -> tue 2028-01-04 11:00

    """
  with_tool(() => {
    write_file("office.txt", "mon-fri 09:00-17:00\r\nhalf-days 08:00\r\n")
    write_file("starts.txt", "\u{feff}2027-12-23 16:00\r\n\r\n2027-12-31 09:00\r")
    expect run_command("due office.txt starts.txt --within 2h")
      == CommandResult { stdout, stderr: warning("line 3") }
  })
}

test "due warns of an office's file whose last line has no ending" with scenarios {
  with_tool(() => {
    write_file("office.txt", "# Our hours.\nmon-thu 09:00-17:30")
    expect run_command("due office.txt --within 4h", input: "2027-01-06 09:15\n") == CommandResult {
      stdout: "wed 2027-01-06 09:15 -> wed 2027-01-06 13:15\n",
      stderr: warning("office.txt: line 2"),
    }
  })
}

test "compare warns of an office's file that ends inside a comment" with scenarios {
  stdout = """
    Compared 18 starts. The methods disagree at 2.

    Deliberate change: a deadline at closing time no longer rolls over (1 start)
      start wed 2027-01-06 16:00  old thu 2027-01-07 09:00  new wed 2027-01-06 17:00

    Deliberate change: a deadline at the start of lunch no longer rolls over (1 start)
      start wed 2027-01-06 11:00  old wed 2027-01-06 13:00  new wed 2027-01-06 12:00

    """
  with_tool(() => {
    write_file("office.txt", "{with_lunch}# The end")
    expect run_command("compare office.txt --within 1h --from 2027-01-06 --to 2027-01-06")
      == CommandResult { stdout, stderr: warning("office.txt: line 2") }
  })
}

test "each input gets its own warning, or else its own refusal" with scenarios {
  of_office = warning("hours: line 1")
  with_tool(() => {
    write_file("hours", nine_to_five.trim_end())
    expect run_command("due hours --within 1h", input: "2027-01-06 09:15") == CommandResult {
      stdout: "wed 2027-01-06 09:15 -> wed 2027-01-06 10:15\n",
      stderr: of_office + warning("line 1"),
    }

    bad_start = refusal("line 1: expected a start such as 2027-01-06 09:30")
    expect run_command("due hours --within 1h", input: "2027-01-06 09:1")
      == CommandResult { ..bad_start, stderr: of_office + bad_start.stderr }

    too_late = refusal("the deadlines run past the year 9999")
    expect run_command("compare hours --within 1h --from 9999-12-31 --to 9999-12-31")
      == CommandResult { ..too_late, stderr: of_office + too_late.stderr }

    write_file("shut", "# No hours")
    expect run_command("due shut --within 1h", input: "2027-01-06 09:15")
      == refusal("shut: the office never opens")
  })
}

test "due answers each line as it arrives, and only warns once the input has ended" with scenarios {
  first = "wed 2027-01-06 09:15 -> wed 2027-01-06 10:15\n"
  with_tool(() => {
    tool = start_command("due office --within 1h")
    tool.type_text("2027-01-06 09:15\n2027-01-06 09:15")
    expect becomes_true(1s, () => tool.stdout() == first)
    expect tool.wait_for_exit(1s) is none and tool.stderr() == ""

    tool.close_input()
    expect tool.wait_for_exit(1s) == 0
    expect tool.stdout() == first + first and tool.stderr() == warning("line 2")
  })
}

// The command reads the file "cut". Wherever that ends, the answer is the same as with a final LF,
// apart from the warning, which a refused input doesn't get.
fn expect_every_cut_is_noticed(whole: Str, command: Str, prefix: Str) {
  with_tool(
    () => for size in 0..=whole.size {
      input = whole.bytes[..size]
      write_file("cut", concat([input, "\n"]))
      ended = run_command(command, input: "2027-01-06 09:15\n")
      expect ended.exit_code == 2 or ended.stderr == ""

      write_file("cut", input)
      stderr = if ended.exit_code == 2 { ended.stderr } else { warning_for(input, prefix) }
      expect run_command(command, input: "2027-01-06 09:15\n") == CommandResult { ..ended, stderr }
    }
  )
}

test "wherever the starts are cut, a last line that's left unended is warned of" with scenarios {
  set_time_limit(120s)
  mark = each("", "\u{feff}")
  starts = "{mark}2027-03-25 13:00:01\r\n \t\r\n\n 2027-03-25T13:00 \n"
  expect_every_cut_is_noticed(starts, "due office cut --within 4h", "")
}

test "wherever the office's file is cut, a last line that's left unended is warned of"
    with scenarios {
  set_time_limit(120s)
  command = each("due cut --within 4h", "compare cut --within 1h --from 2027-01-06 --to 2027-01-06")
  hours = "\u{feff}wed 09:00-17:30 #\r\n\n \u{c}\n# é\n2027-01-07 closed\n"
  expect_every_cut_is_noticed(hours, command, "cut: ")
}
