// Chooses the starts at which the two methods are compared. An edge is an opening or a closing,
// including those of lunch and of a half day.

import ./calendar { Calendar, counts_add_up }
import ./minutes { Day, Deadline, Minute, Promise, per_day }
import ./week { usually_works }

spec fn closes_at(calendar: Calendar, instant: Int) -> Bool {
  calendar.works(instant - 1) and not calendar.works(instant)
}

// A day off or a changed day keeps its weekly edges, since a method that overlooks it goes wrong at
// those.
spec fn is_opening_edge(calendar: Calendar, instant: Int) -> Bool {
  weekly = calendar.weekly()
  (not calendar.works(instant - 1) and calendar.works(instant))
    or (not usually_works(weekly, instant - 1) and usually_works(weekly, instant))
}

spec fn is_closing_edge(calendar: Calendar, instant: Int) -> Bool {
  weekly = calendar.weekly()
  closes_at(calendar, instant)
    or (usually_works(weekly, instant - 1) and not usually_works(weekly, instant))
}

spec fn is_near_edge(calendar: Calendar, start: Int) -> Bool {
  any edge in max(start - 1, 1)..=start + 1 {
    is_opening_edge(calendar, edge) or is_closing_edge(calendar, edge)
  }
}

spec fn is_due_near(calendar: Calendar, promise: Promise, start: Int, closing: Int) -> Bool {
  calendar.works(start)
    and start < closing
    and closes_at(calendar, closing)
    and promise - 1 <= calendar.working_minutes(start, closing) <= promise + 1
}

// The starts that a comparison mustn't miss.
pub spec fn is_worth_trying(calendar: Calendar, promise: Promise, start: Minute) -> Bool {
  is_near_edge(calendar, start)
    or any closing: Deadline { is_due_near(calendar, promise, start, closing) }
}

// The times of day at which the old counter may take the office to open or shut.
fn weekly_times(calendar: Calendar, day: Size) -> List<Int> {
  claim every edge in day * per_day..(day + 1) * per_day {
    if not usually_works(calendar.weekly(), edge - 1) and usually_works(calendar.weekly(), edge) {
      result.has(edge - day * per_day)
    }
  }

  claim every edge in day * per_day + 1..=(day + 1) * per_day {
    if usually_works(calendar.weekly(), edge - 1) and not usually_works(calendar.weekly(), edge) {
      result.has(edge - day * per_day)
    }
  }

  hours = calendar.weekly().days[day % 7] else return []
  var clock_times: List<Int> = [hours.open.from, hours.open.to]
  if hours.lunch is some(lunch) { clock_times.extend([lunch.from, lunch.to]) }
  if calendar.kind_of(day) == :half_day { clock_times.push(calendar.weekly().half_day_closing) }
  clock_times
}

// The times of day at which it really does.
fn actual_times(calendar: Calendar, day: Size) -> List<Int> {
  claim every edge in day * per_day..(day + 1) * per_day {
    if not calendar.works(edge - 1) and calendar.works(edge) { result.has(edge - day * per_day) }
  }

  claim every edge in day * per_day + 1..=(day + 1) * per_day {
    if closes_at(calendar, edge) { result.has(edge - day * per_day) }
  }

  hours = calendar.schedule.dates.hours_on(day, calendar.weekly().days[day % 7]) else return []
  shuts = calendar.shut_from(day)
  if shuts <= hours.open.from { return [] }
  closing = min(hours.open.to, shuts)
  match hours.lunch {
    some(lunch) if lunch.to < closing => [hours.open.from, lunch.from, lunch.to, closing]
    some(lunch) => [hours.open.from, min(lunch.from, closing)]
    none => [hours.open.from, closing]
  }
}

fn edges_on(calendar: Calendar, day: Size) -> List<Int> {
  claim every edge in day * per_day..(day + 1) * per_day {
    if day >= 0 and is_opening_edge(calendar, edge) { result.has(edge) }
  }

  claim every edge in day * per_day + 1..=(day + 1) * per_day {
    if day >= 0 and is_closing_edge(calendar, edge) { result.has(edge) }
  }

  clock_times = weekly_times(calendar, day) + actual_times(calendar, day)
  var edges = List<Int>()
  for index, clock_time in clock_times {
    invariant every done in clock_times[..index] { edges.has(day * per_day + done) }

    edges.push_unique(day * per_day + clock_time)
  }

  edges
}

fn edges_between(calendar: Calendar, first_day: Int, last_day: Int) -> List<Int> {
  require first_day >= 0
  claim every edge in first_day * per_day..(last_day + 1) * per_day {
    if is_opening_edge(calendar, edge) { result.has(edge) }
  }

  claim every edge in first_day * per_day + 1..=(last_day + 1) * per_day {
    if is_closing_edge(calendar, edge) { result.has(edge) }
  }

  var edges = List<Int>()
  for day in first_day..last_day + 1 { edges.append(edges_on(calendar, day)) }

  edges
}

// The edges of the days on which the running total reaches any of these values. It jumps the days
// between those, since a closed range may last for centuries.
fn edges_of_totals(calendar: Calendar, first: Int, last: Int) -> List<Int> {
  require first > 0
  claim every closing: Deadline {
    if closes_at(calendar, closing) and first <= calendar.working_minutes(0, closing) <= last {
      result.has(closing)
    }
  }

  var edges = List<Int>(), total = first
  while total <= last {
    // The closings with smaller totals have all been found.
    invariant every closing: Deadline {
      if closes_at(calendar, closing) and first <= calendar.working_minutes(0, closing) < total {
        edges.has(closing)
      }
    }

    minute = calendar.reaches(total) - 1
    day = minute / per_day

    // A closing whose total is passed over here is on this day.
    prove every closing: Deadline {
      if closes_at(calendar, closing)
          and total
            <= calendar.working_minutes(0, closing)
            <= calendar.working_minutes(0, (day + 1) * per_day) {
        minute < closing <= (day + 1) * per_day
      }
    } by {
      counts_add_up(calendar, (day + 1) * per_day, closing - 1)
    }

    edges.append(edges_on(calendar, day))
    total = calendar.total_at((day + 1) * per_day) + 1
  }

  edges
}

fn with_neighbors(numbers: [Int]) -> List<Int> {
  claim every number in numbers {
    result.has(number - 1) and result.has(number) and result.has(number + 1)
  }

  numbers.flat_map(number => [number - 1, number, number + 1])
}

// The minutes of this day that are within a minute of an edge, which may be a neighbor's midnight.
fn starts_near_edges(calendar: Calendar, day: Day) -> List<Minute> {
  claim every start in result { start / per_day == day }
  claim every start in day * per_day..(day + 1) * per_day {
    if is_near_edge(calendar, start) { result.has(start) }
  }

  edges = edges_between(calendar, max(day - 1, 0), day + 1)
  nearby = with_neighbors(edges)
  prove every start in day * per_day..(day + 1) * per_day {
    if is_near_edge(calendar, start) { nearby.has(start) }
  }

  var starts = List<Minute>()
  for start in nearby {
    if start.floor_div(per_day) == day { starts.push(start) }
  }

  starts
}

// The working minutes of this day whose deadlines are within a working minute of an edge. A
// rollover only shows at these, which may be far from any edge themselves.
fn starts_due_near_edges(calendar: Calendar, day: Day, promise: Promise) -> List<Minute> {
  claim every start in result { start / per_day == day }
  claim every start: Minute, closing: Deadline {
    if start / per_day == day and is_due_near(calendar, promise, start, closing) {
      result.has(start)
    }
  }

  before = calendar.total_at(day * per_day)
  after = calendar.total_at((day + 1) * per_day)
  edges = edges_of_totals(calendar, max(before + promise - 1, 1), after + promise)
  totals = with_neighbors(edges.map(edge => calendar.total_at(edge) - promise))

  // Such a start's closing is one of those edges, so the start's total is one of those totals.
  prove every start: Minute, closing: Deadline {
    if start / per_day == day and is_due_near(calendar, promise, start, closing) {
      before <= calendar.working_minutes(0, start) < after
        and totals.has(calendar.working_minutes(0, start))
    }
  } by {
    counts_add_up(calendar, day * per_day, start)
    counts_add_up(calendar, start + 1, (day + 1) * per_day)
    prove if start / per_day == day and is_due_near(calendar, promise, start, closing) {
      edges.has(closing)
    }
  }

  var starts = List<Minute>()
  for index, total in totals {
    invariant every start: Minute {
      if start / per_day == day
          and calendar.works(start)
          and totals[..index].has(calendar.working_minutes(0, start)) {
        starts.has(start)
      }
    }

    proof totals_on(calendar, day, total)
    if before <= total < after { starts.push(calendar.working_minute_after(total)) }
  }

  starts
}

// The starts to try on this day, in order and with no repeats.
pub fn starts_on(calendar: Calendar, day: Day, promise: Promise) -> List<Minute> {
  claim every start in result { start / per_day == day }
  claim every i in 1..result.size { result[i - 1] < result[i] }
  claim every start: Minute {
    if start / per_day == day and is_worth_trying(calendar, promise, start) { result.has(start) }
  }

  var starts = starts_near_edges(calendar, day) + starts_due_near_edges(calendar, day, promise)
  starts.sort()
  starts.dedup()
  starts
}

// A day's working minutes are those whose totals are between its midnights', and no two share one.
proof fn totals_on(calendar: Calendar, day: Day, total: Int) {
  claim every minute: Int {
    if calendar.works(minute) and minute >= 0 and calendar.working_minutes(0, minute) == total {
      (minute / per_day == day)
        == (calendar.working_minutes(0, day * per_day)
          <= total
          < calendar.working_minutes(0, (day + 1) * per_day))
    }
  } by {
    counts_add_up(calendar, minute + 1, day * per_day)
  }

  claim every minute: Size, other: Size {
    if calendar.works(minute) and minute < other {
      calendar.working_minutes(0, minute) < calendar.working_minutes(0, other)
    }
  }
}
