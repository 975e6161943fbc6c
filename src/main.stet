// deadlines due OFFICE [STARTS] --within TIME
// deadlines compare OFFICE --within TIME --from DATE --to DATE [--all]
import cli
import io
import system
import time { Date }
import ./calendar { Calendar }
import ./comparison
import ./due
import ./legacy { Holidays }
import ./minutes { Day, Promise }
import ./office
import ./week { Week }

// No command works out a deadline by any other calendar.
claim before Calendar.deadline(calendar, _, _) { has_all_holidays(calendar) }

// Works out when replies are due, in an office's working hours.
type Command =
  | due(office: cli.File, starts: cli.File?, Due)  // print the deadline of each start
  | compare(office: cli.File, Compare)  // find the starts at which the old counter disagrees

data Due {
  within: PromiseOption,  // the working time promised, such as 8h or 7h30m
}

data Compare {
  within: PromiseOption,  // the working time promised, such as 8h or 7h30m
  from: Date,             // the first day on which to start, such as 2027-01-01
  to: Date,               // the last day on which to start
  all: Bool,              // list every disagreement, and not just the first three of each cause
} where from <= to, "--from is after --to"

Command is cli.Cli
Due is cli.Cli { within as "--within TIME" }

Compare is cli.Cli {
  within as "--within TIME", from as "--from DATE", to as "--to DATE"
}

data PromiseOption { promise: Promise }

PromiseOption is Shown {
  fn text(self) -> Text { "{@promise}m" }
}

PromiseOption is FromText {
  misfit = "must be a minute or more, written like 8h, 7h30m or 45m"
  fn read(text: Str) -> PromiseOption? {
    PromiseOption { promise: try minutes.parse_promise(text) }
  }
}

type BadInput { message: Text }

// The calendar has the old routine's holidays and half days, for every year.
spec fn has_all_holidays(calendar: Calendar) -> Bool {
  any Holidays.in_years(first, last) returned holidays {
    first == 1 and last == 9999 and calendar.has_exactly(holidays)
  }
}

fn read_calendar(file: cli.File) -> Calendar {
  claim if succeeds { has_all_holidays(result) }

  hours = office.parse(io.read_text(file.path())) catch office.InvalidLine(e) {
    fail BadInput { message: "{file.text()}: line {e.line_number}: {e.problem.message}" }
  }

  week = Week.of(hours) else fail BadInput { message: "{file.text()}: the office never opens" }
  calendar.with_holidays(week)
}

fn day_of(date: Date) -> Day {
  minutes.day_of(date) else fail BadInput { message: "{date} is before the year 1" }
}

// Returns the exit code, which is 1 if a disagreement has no known cause.
fn print_comparison(calendar: Calendar, options: Compare) -> u8 {
  request = comparison.Request {
    first_day: day_of(options.from),
    last_day: day_of(options.to),
    promise: options.within.promise,
    lists_all: options.all,
  }

  findings = comparison.run(calendar, request) catch comparison.PastCalendar(_) {
    fail BadInput { message: "the deadlines run past the year 9999" }
  }

  findings.print()
  if findings.has_unexplained() { 1 } else { 0 }
}

fn run(command: Command) -> u8 {
  match command {
    :due(office_file, starts, options) => {
      calendar = read_calendar(office_file)
      due.print_deadlines(calendar, io.reader_or_stdin(starts?.path()), options.within.promise)
      0
    }
    :compare(office_file, options) => print_comparison(read_calendar(office_file), options)
  }
}

fn main() -> u8 {
  command = cli.read<Command>("deadlines") catch e { return cli.report(e) }
  run(command) catch e {
    match e {
      BadInput(bad) => io.report(2, "deadlines: {system.unquoted_line(bad.message)}")
      due.RefusedLine(line) => io.report(
        2,
        "deadlines: {system.unquoted_line("line {line.line_number}: {line.problem.message}")}",
      )
      io.Error(reason) => io.report(2, "deadlines: {reason}")
    }
  }
}
