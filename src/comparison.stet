// Runs both methods from each start that's worth trying.

import ./calendar { Calendar, counts_add_up }
import ./causes { Answers }
import ./findings { Findings, Outcome }
import ./legacy { OldCounter }
import ./minutes { Day, Minute, Promise, end_of_calendar, per_day }
import ./probes

pub data Request { first_day: Day, last_day: Day, promise: Promise, lists_all: Bool }

pub data PastCalendar {}

// The new deadline is right, and so is the cause.
spec fn is_judged_rightly(calendar: Calendar, promise: Promise, outcome: Outcome) -> Bool {
  opaque
  answers = outcome.answers
  calendar.working_minutes(answers.start, answers.new_due) == promise
    and calendar.works(answers.new_due - 1)
    and causes.is_cause(calendar, calendar.without_dates(), promise, answers, outcome.cause)
}

// Each answer that the old counter has given has its own outcome.
spec fn has_every_answer(calendar: Calendar, promise: Promise, outcomes: [Outcome]) -> Bool {
  calls = OldCounter.add_working_minutes.calls
  calls.size == outcomes.size and every i, outcome in outcomes {
    legacy.is_asked(
      calls[i],
      calendar.weekly(),
      outcome.answers.start,
      promise,
      outcome.answers.old_due,
    ) and is_judged_rightly(calendar, promise, outcome)
  }
}

// The starts are between these instants, none is repeated, and none that's worth trying is missed.
spec fn covers(
  calendar: Calendar,
  promise: Promise,
  outcomes: [Outcome],
  from: Int,
  to: Int,
) -> Bool {
  (every outcome in outcomes { from <= outcome.answers.start < to })
    and (every i in 1..outcomes.size { outcomes[i - 1].answers.start < outcomes[i].answers.start })
    and every start: Minute {
      if from <= start < to and probes.is_worth_trying(calendar, promise, start) {
        any outcome in outcomes { outcome.answers.start == start }
      }
    }
}

pub spec fn is_complete(calendar: Calendar, request: Request, findings: Findings) -> Bool {
  from = request.first_day * per_day
  to = (request.last_day + 1) * per_day
  findings.lists_all == request.lists_all
    and has_every_answer(calendar, request.promise, findings.outcomes)
    and covers(calendar, request.promise, findings.outcomes, from, to)
}

// From the request's last minute, the promise would use up all the working time that's left, with
// the office's dates or without them.
pub spec fn runs_past_calendar(calendar: Calendar, request: Request) -> Bool {
  last_start = (request.last_day + 1) * per_day - 1
  calendar.working_minutes(last_start, end_of_calendar) <= request.promise
    or calendar.without_dates().working_minutes(last_start, end_of_calendar) <= request.promise
}

// Whether this start's deadline fits in the calendar, even after it has rolled over.
fn has_room(calendar: Calendar, start: Minute, promise: Promise) -> Bool {
  claim result == (calendar.working_minutes(start, end_of_calendar) > promise)

  rolled_over = calendar.working_minute_after(calendar.total_at(start) + promise)
  proof counts_add_up(calendar, rolled_over + 1, end_of_calendar)
  rolled_over < end_of_calendar
}

pub fn run(calendar: Calendar, request: Request) -> Findings {
  claim if succeeds { is_complete(calendar, request, result) }
  claim fails == runs_past_calendar(calendar, request)

  promise = request.promise
  undated = calendar.without_dates()
  last_start = (request.last_day + 1) * per_day - 1
  if not (has_room(calendar, last_start, promise) and has_room(undated, last_start, promise)) {
    fail PastCalendar {}
  }

  var findings = Findings.new(request.lists_all)
  spec from = request.first_day * per_day
  for day in request.first_day..request.last_day + 1 {
    // The earlier days are done, and nothing that was found on them has been lost.
    invariant has_every_answer(calendar, promise, findings.outcomes)
    invariant covers(calendar, promise, findings.outcomes, from, day * per_day)

    spec midnight = (day + 1) * per_day
    starts = probes.starts_on(calendar, day, promise)
    for index, start in starts {
      invariant has_every_answer(calendar, promise, findings.outcomes)
      invariant covers(calendar, promise, findings.outcomes, from, starts.get(index) else midnight)

      spec earlier = findings.outcomes
      new_due = calendar.deadline(start, promise) else panic("even the last start has room")
      old_due = legacy.deadline(calendar.weekly(), start, promise)
      answers = Answers { start, old_due, new_due }

      // No start has less room than the last.
      proof counts_add_up(undated, start, last_start)
      proof counts_add_up(undated, start, end_of_calendar)
      proof counts_add_up(undated, last_start, end_of_calendar)
      cause = causes.cause_with_dates(calendar, undated, promise, answers)

      // Settling this outcome by itself keeps the proof quick.
      prove is_judged_rightly(calendar, promise, Outcome { answers, cause })
      findings.add(answers, cause)
      proof one_more_start(
        calendar,
        promise,
        earlier,
        Outcome { answers, cause },
        from,
        starts.get(index + 1) else midnight,
      )
    }
  }

  findings
}

// Comparing one more start covers all the time up to the next that's worth trying.
proof fn one_more_start(
  calendar: Calendar,
  promise: Promise,
  earlier: [Outcome],
  outcome: Outcome,
  from: Int,
  next: Int,
) {
  require from <= outcome.answers.start < next
  require covers(calendar, promise, earlier, from, outcome.answers.start)
  require every start: Minute {
    if outcome.answers.start < start < next { not probes.is_worth_trying(calendar, promise, start) }
  }

  claim covers(calendar, promise, earlier + [outcome], from, next)
}
