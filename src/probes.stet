// Chooses the starts at which the two methods are compared. An edge is an opening or a closing,
// including those of lunch and of a half day.

import ./calendar { Calendar }
import ./minutes { Day, Minute, Promise, per_day }

const offsets = [-1, 0, 1]

// A holiday keeps its usual edges, since a method that overlooks the holiday goes wrong at those.
fn edges_on(calendar: Calendar, day: Int) -> List<Int> {
  office = calendar.week.office
  hours = office.days[day % 7] else return []
  var clock_times: List<Int> = [hours.open.from, hours.open.to]
  if hours.lunch is some(lunch) { clock_times.extend([lunch.from, lunch.to]) }
  if calendar.kind_of(day) == :half_day { clock_times.push(office.half_day_closing) }
  clock_times.map(clock_time => day * per_day + clock_time)
}

// The minutes of this day that are within a minute of an edge, which may be a neighbor's midnight.
fn starts_near_edges(calendar: Calendar, day: Day) -> List<Minute> {
  var starts = List<Minute>()
  for edge_day in max(day - 1, 0)..=day + 1 {
    for edge in edges_on(calendar, edge_day) {
      for offset in offsets {
        start = edge + offset
        if start.floor_div(per_day) == day { starts.push(start) }
      }
    }
  }

  starts
}

// The working minutes of this day whose deadlines are within a working minute of an edge. A
// rollover only shows at these, which may be far from any edge themselves.
fn starts_due_near_edges(calendar: Calendar, day: Day, promise: Promise) -> List<Minute> {
  before = calendar.total_at(day * per_day)
  after = calendar.total_at((day + 1) * per_day)
  first_due_day = (calendar.reaches(max(before + promise - 1, 1)) - 1) / per_day
  last_due_day = (calendar.reaches(after + promise) - 1) / per_day

  var starts = List<Minute>()
  for due_day in first_due_day..=last_due_day {
    for edge in edges_on(calendar, due_day) {
      total_at_start = calendar.total_at(edge) - promise
      for offset in offsets {
        total = total_at_start + offset
        if before <= total < after { starts.push(calendar.working_minute_after(total)) }
      }
    }
  }

  starts
}

// The starts to try on this day, in order and with no repeats.
pub fn starts_on(calendar: Calendar, day: Day, promise: Promise) -> List<Minute> {
  var starts = starts_near_edges(calendar, day) + starts_due_near_edges(calendar, day, promise)
  starts.sort()
  starts.dedup()
  starts
}
