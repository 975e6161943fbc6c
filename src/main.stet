// deadlines due OFFICE [STARTS] --within TIME
// deadlines compare OFFICE --within TIME --from DATE --to DATE [--all]
import cli
import io
import system
import time { Date }
import ./calendar { Calendar }
import ./comparison
import ./due
import ./findings { printed_lines }
import ./legacy { HolidayRoutine }
import ./lines { Tail }
import ./minutes { Day, Promise }
import ./office
import ./schedule { Schedule }
import ./week { Week }

// No command works out a deadline by any other calendar.
claim before Calendar.deadline(calendar, _, _) { has_all_days_off(calendar) }
claim before Calendar.deadline_in_seconds(calendar, _, _) { has_all_days_off(calendar) }

// Apart from its help, it prints nothing but deadlines and the comparison's report.
claim never uses Stdout except [cli.read, cli.report, due.print_deadlines, print_comparison]

// Only `due` can take starts from standard input.
claim never uses Stdin except [io.reader_or_stdin, due.print_deadlines]

// Works out when replies are due, in an office's working hours.
type Command =
  | due(office: cli.File, starts: cli.File?, Due)  // print the deadline of each start
  | compare(office: cli.File, Compare)  // find the starts at which the old counter disagrees

data Due {
  within: PromiseOption,  // the working time promised, such as 8h or 7h30m
}

data Compare {
  within: PromiseOption,  // the working time promised, such as 8h or 7h30m
  from: Date,             // the first day on which to start, such as 2027-01-01
  to: Date,               // the last day on which to start
  all: Bool,              // list every disagreement, and not just the first three of each cause
} where from <= to, "--from is after --to"

Command is cli.Cli
Due is cli.Cli { within as "--within TIME" }

Compare is cli.Cli {
  within as "--within TIME", from as "--from DATE", to as "--to DATE"
}

data PromiseOption { promise: Promise }

PromiseOption is Shown {
  fn text(self) -> Text { "{@promise}m" }
}

PromiseOption is FromText {
  misfit = "must be a minute or more, written like 8h, 7h30m or 45m"
  fn read(text: Str) -> PromiseOption? {
    claim result?.promise == minutes.parse_promise(text)

    PromiseOption { promise: try minutes.parse_promise(text) }
  }
}

type BadInput { message: Text }

// The calendar has the old routine's holidays and half days, for every year.
spec fn has_all_days_off(calendar: Calendar) -> Bool {
  any HolidayRoutine.days_off(first, last) returned listed {
    first == 1 and last == 9999 and calendar.has_exactly(listed)
  }
}

spec fn has_hours_from(file: cli.File, calendar: Calendar) -> Bool {
  any io.read_text(path, _) returned text {
    path == file.path()
      and office.is_as_written(text.lines(), calendar.weekly(), calendar.schedule.dates)
  }
}

// How a message names a line. Only the office's file is named, and never the file of starts.
fn place(line_number: Int, file: cli.File? = none) -> Text {
  prefix = if file is some(named) { "{named.text()}: " } else { "" }
  "{prefix}line {line_number}"
}

fn warn_if_cut(tail: Tail, file: cli.File? = none) {
  if not tail.may_be_cut() { return }
  line = system.unquoted_line(place(tail.line_number, file))
  Log.line("deadlines: {line}: may be cut short, since it has no line ending")
}

fn read_calendar(file: cli.File) -> Calendar {
  claim if succeeds { has_hours_from(file, result) and has_all_days_off(result) }
  claim if fails {
    io.read_text failed _ or office.parse failed _ or Week.of returned none
  }

  text = io.read_text(file.path())
  given = office.parse(text) catch office.InvalidLine(e) {
    fail BadInput { message: "{place(e.line_number, file)}: {e.problem.message}" }
  }

  week = Week.of(given.weekly) else {
    hint = if given.dates.lines.is_empty() {
      ""
    } else {
      " in a usual week, and needs weekly hours"
    }

    fail BadInput { message: "{file.text()}: the office never opens{hint}" }
  }

  // A file that's refused gets only its refusal, so this comes after those.
  warn_if_cut(lines.tail_of(text), file)
  calendar.with_days_off(Schedule.of(week, given.dates))
}

fn day_of(date: Date) -> Day {
  minutes.day_of(date) else fail BadInput { message: "{date} is before the year 1" }
}

spec fn asks_for(options: Compare, request: comparison.Request) -> Bool {
  minutes.date_of(request.first_day) == options.from
    and minutes.date_of(request.last_day) == options.to
    and request.promise == options.within.promise
    and request.lists_all == options.all
}

// Returns the exit code, which is 1 if a disagreement has no known cause.
fn print_comparison(calendar: Calendar, options: Compare) -> u8 {
  claim if succeeds {
    any comparison.run(_, request) returned found {
      asks_for(options, request)
        and comparison.is_complete(calendar, request, found)
        and printed_lines() == found.report()
        and result == if found.has_unexplained() { 1 } else { 0 }
    }
  }

  claim if fails {
    options.from.year == 0 or any comparison.run(_, request) failed _ {
      asks_for(options, request) and comparison.runs_past_calendar(calendar, request)
    }
  }

  request = comparison.Request {
    first_day: day_of(options.from),
    last_day: day_of(options.to),
    promise: options.within.promise,
    lists_all: options.all,
  }

  found = comparison.run(calendar, request) catch comparison.PastCalendar(_) {
    fail BadInput { message: "the deadlines run past the year 9999" }
  }

  found.print()
  if found.has_unexplained() { 1 } else { 0 }
}

fn run(command: Command) -> u8 {
  // Each command gets the office and the options that were named, and runs once.
  claim before due.print_deadlines(calendar, reader, promise) {
    command is :due(office_file, starts, options)
      and has_hours_from(office_file, calendar)
      and has_all_days_off(calendar)
      and promise == options.within.promise
      and any io.reader_or_stdin(path) returned opened {
        path == starts?.path() and identical(reader.input, opened)
      }
  }

  claim before print_comparison(calendar, passed) {
    command is :compare(office_file, options)
      and has_hours_from(office_file, calendar)
      and has_all_days_off(calendar)
      and passed == options
  }

  claim due.print_deadlines.calls.size + print_comparison.calls.size <= 1
  claim if succeeds {
    (due.print_deadlines returned _ and result == 0)
      or last print_comparison returned code and result == code
  }

  // It refuses nothing itself.
  claim if fails {
    read_calendar failed _
      or io.reader_or_stdin failed _
      or due.print_deadlines failed _
      or print_comparison failed _
  }

  match command {
    :due(office_file, starts, options) => {
      calendar = read_calendar(office_file)
      var reader = lines.Reader.of(io.reader_or_stdin(starts?.path()))
      promise = options.within.promise
      due.print_deadlines(calendar, edit reader, promise) catch due.RefusedLine(line) {
        fail BadInput { message: "{place(line.line_number)}: {line.problem.message}" }
      }

      warn_if_cut(reader.tail)
      0
    }
    :compare(office_file, options) => print_comparison(read_calendar(office_file), options)
  }
}

fn main() -> u8 {
  claim before run(command) {
    last cli.read<Command>(_, _, _, _, _) returned given and command == given
  }

  claim every run(_) returned code { result == code }
  claim if run failed _ { result == 2 }
  claim run.calls.size == if cli.read<Command> returned _ { 1 } else { 0 }

  command = cli.read<Command>("deadlines") catch e { return cli.report(e) }
  run(command) catch e {
    match e {
      BadInput(bad) => io.report(2, "deadlines: {system.unquoted_line(bad.message)}")
      io.Error(reason) => io.report(2, "deadlines: {reason}")
    }
  }
}
