// The hours of a day and of a week, and the running total of working minutes within a day.

import ./minutes { ClockTime }

// It includes the minute that begins at `from`, but not the one that begins at `to`.
pub data Span { from: ClockTime, to: ClockTime } where from < to

pub data Hours { open: Span, lunch: Span? } where lunch_fits(open, lunch)

// All that the old counter knows of an office. Its own dates are in dates.stet.
pub data WeeklyHours {
  days: [Hours?; 7],  // Monday is first, and none is a day that the office doesn't open.
  half_day_closing: ClockTime,
}

pub fn lunch_fits(open: Span, lunch: Span?) -> Bool {
  some(span) = lunch else return true
  open.from < span.from and span.to < open.to
}

fn Span.total_at(self, clock_time: ClockTime) -> Int { clock_time.clamp(@from, @to) - @from }

// The working minutes before this time of day.
pub fn Hours.total_at(self, clock_time: ClockTime) -> ClockTime {
  at_lunch = if @lunch is some(lunch) { lunch.total_at(clock_time) } else { 0 }
  @open.total_at(clock_time) - at_lunch
}

// The first time of day at which `total` minutes have been worked.
pub fn Hours.reaches(self, total: Int) -> ClockTime {
  require 0 < total <= @total_at(@open.to)

  without_lunch = @open.from + total
  match @lunch {
    some(lunch) if without_lunch > lunch.from => without_lunch + lunch.to - lunch.from
    else => without_lunch
  }
}
