// Runs both methods from each start that's worth trying.

import ./calendar { Calendar }
import ./causes { Answers }
import ./findings { Findings }
import ./legacy
import ./minutes { Day, Promise, end_of_calendar, per_day }
import ./probes

pub data Request { first_day: Day, last_day: Day, promise: Promise, lists_all: Bool }

pub data PastCalendar {}

pub fn run(calendar: Calendar, request: Request) -> Findings {
  promise = request.promise

  // The last start's deadline has to fit in the calendar, even after it has rolled over.
  last_total = calendar.total_at((request.last_day + 1) * per_day - 1) + promise
  if calendar.working_minute_after(last_total) >= end_of_calendar { fail PastCalendar {} }

  var findings = Findings.new(request.lists_all)
  for day in request.first_day..=request.last_day {
    for start in probes.starts_on(calendar, day, promise) {
      new_due = calendar.deadline(start, promise) else panic("a later start's deadline fits")
      old_due = legacy.deadline(calendar.week.office, start, promise)
      answers = Answers { start, old_due, new_due }
      findings.add(answers, causes.cause_of(calendar, promise, answers))
    }
  }

  findings
}
