// deadlines due OFFICE [STARTS] --within TIME
import cli
import io
import system
import ./calendar { Calendar }
import ./minutes { Promise }
import ./office
import ./week { Week }

// Works out when replies are due, in an office's working hours.
type Command =
  | due(office: cli.File, starts: cli.File?, Due)  // print the deadline of each start

data Due {
  within: PromiseOption,  // the working time promised, such as 8h or 7h30m
}

Command is cli.Cli
Due is cli.Cli { within as "--within TIME" }

data PromiseOption { promise: Promise }

PromiseOption is Shown {
  fn text(self) -> Text { "{@promise}m" }
}

PromiseOption is FromText {
  misfit = "must be a minute or more, written like 8h, 7h30m or 45m"
  fn read(text: Str) -> PromiseOption? {
    PromiseOption { promise: try minutes.parse_promise(text) }
  }
}

type BadInput { message: Text }

fn read_calendar(file: cli.File) -> Calendar {
  hours = office.parse(io.read_text(file.path())) catch office.InvalidLine(e) {
    fail BadInput { message: "{file.text()}: line {e.line_number}: {e.problem.message}" }
  }

  week = Week.of(hours) else fail BadInput { message: "{file.text()}: the office never opens" }
  calendar.with_holidays(week)
}

fn print_deadlines(calendar: Calendar, take starts: io.Reader, promise: Promise) {
  var line_number = 0
  starts.each_line(line => {
    line_number += 1
    if line.trim().is_empty() { return }

    start = minutes.parse_start(line.trim().utf8_lossy()) else fail BadInput {
      message: "line {line_number}: expected a start such as 2027-01-06 09:30",
    }

    deadline = calendar.deadline(start, promise)
      else fail BadInput { message: "line {line_number}: the deadline is after the year 9999" }
    Console.print("{minutes.format_start(start)} -> {minutes.format_deadline(deadline)}")
  })
}

fn run(command: Command) -> u8 {
  match command {
    :due(office_file, starts, options) => {
      calendar = read_calendar(office_file)
      print_deadlines(calendar, io.reader_or_stdin(starts?.path()), options.within.promise)
      0
    }
  }
}

fn main() -> u8 {
  command = cli.read<Command>("deadlines") catch e { return cli.report(e) }
  run(command) catch e {
    match e {
      BadInput(bad) => io.report(2, "deadlines: {system.unquoted_line(bad.message)}")
      io.Error(reason) => io.report(2, "deadlines: {reason}")
    }
  }
}
