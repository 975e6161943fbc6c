// Prints the deadline of each start in a list.

import io
import ./calendar { Calendar }
import ./lines
import ./minutes {
  Deadline, Minute, Promise, deadline_text, end_of_calendar, spells_start, start_text,
}
import ./seconds { Second }

pub table Problem | message: Str {
  bad_start       | "expected a start such as 2027-01-06 09:30"
  past_calendar   | "the deadline is after the year 9999"
}

pub data RefusedLine { line_number: Int, problem: Problem }

// The answer repeats the line's start, and gives the instant at which its promised minutes run out.
// Both are written in the form that the start has.
spec fn is_answer(calendar: Calendar, promise: Promise, line: [u8], answer: [u8]) -> Bool {
  is_answer_in_minutes(calendar, promise, line.trim(), answer)
    or is_answer_in_seconds(calendar, promise, line.trim(), answer)
}

spec fn is_answer_in_minutes(
  calendar: Calendar,
  promise: Promise,
  text: [u8],
  answer: [u8],
) -> Bool {
  any start: Minute, deadline: Deadline {
    spells_start(text, start)
      and calendar.working_minutes(start, deadline) == promise
      and calendar.works(deadline - 1)
      and answer == start_text(start) + " -> " + deadline_text(deadline)
  }
}

spec fn is_answer_in_seconds(
  calendar: Calendar,
  promise: Promise,
  text: [u8],
  answer: [u8],
) -> Bool {
  any start: Second, deadline: seconds.Deadline {
    seconds.spells_start(text, start)
      and calendar.working_seconds(start, deadline) == 60 * promise
      and calendar.works((deadline - 1) / 60)
      and answer == seconds.start_text(start) + " -> " + seconds.deadline_text(deadline)
  }
}

spec fn has_problem(calendar: Calendar, promise: Promise, line: [u8], problem: Problem) -> Bool {
  match problem {
    :bad_start => (every start: Minute { not spells_start(line.trim(), start) })
      and every start: Second { not seconds.spells_start(line.trim(), start) }
    :past_calendar => (any start: Minute {
      spells_start(line.trim(), start)
        and calendar.working_minutes(start, end_of_calendar) < promise
    })
      or any start: Second {
        seconds.spells_start(line.trim(), start)
          and calendar.working_seconds(start, seconds.end_of_calendar) < 60 * promise
      }
  }
}

fn answer(calendar: Calendar, promise: Promise, line: [u8]) -> Text {
  claim if succeeds { is_answer(calendar, promise, line, result) }
  claim if fails problem { has_problem(calendar, promise, line, problem) }

  text = line.trim().utf8() else fail Problem.bad_start
  if minutes.parse_start(text) is some(start) {
    deadline = calendar.deadline(start, promise) else fail Problem.past_calendar
    return "{minutes.format_start(start)} -> {minutes.format_deadline(deadline)}"
  }

  start = seconds.parse_start(text) else fail Problem.bad_start
  deadline = calendar.deadline_in_seconds(start, promise) else fail Problem.past_calendar
  "{seconds.format_start(start)} -> {seconds.format_deadline(deadline)}"
}

// The lines that have been read so far, apart from the blank ones.
spec fn questions() -> [[u8]] {
  io.Reader.read_line.calls
    .map(call => (call.result else none) else [])
    .filter(line => line.trim().size > 0)
}

spec fn are_answered(calendar: Calendar, promise: Promise) -> Bool {
  Console.print.calls.size <= questions().size and every i, call in Console.print.calls {
    is_answer(calendar, promise, questions()[i], call.args.t)
  }
}

pub fn print_deadlines(calendar: Calendar, edit starts: lines.Reader, promise: Promise) {
  // Each line that isn't blank gets its answer, in order, and nothing else is printed.
  claim are_answered(calendar, promise)
  claim if succeeds {
    last io.Reader.read_line returned none and Console.print.calls.size == questions().size
  }

  // It only stops early at the first line that has no answer, or if the input can't be read.
  claim if fails io.Error(_) { io.Reader.read_line failed _ }
  claim if fails RefusedLine(refused) {
    refused.line_number == io.Reader.read_line.calls.size
      and Console.print.calls.size == questions().size - 1
      and last io.Reader.read_line returned some(line)
      and has_problem(calendar, promise, line, refused.problem)
  }

  // Those claims wouldn't see any other way to read or to print.
  claim never uses files except [io.Reader.read_line]
  claim never uses Stdin except [io.Reader.read_line]
  claim never uses Stdout except [Console.print]

  var line_number = 0
  while starts.read_line() is some(line) {
    invariant are_answered(calendar, promise) and Console.print.calls.size == questions().size
    invariant line_number == io.Reader.read_line.calls.size

    line_number += 1
    if line.trim().is_empty() { continue }
    Console.print(answer(calendar, promise, line) catch problem {
      fail RefusedLine { line_number, problem }
    })
  }
}
