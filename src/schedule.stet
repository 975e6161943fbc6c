// Running totals over an office's weekly hours and its dated lines. The calendar is cut wherever a
// dated line begins or ends. Each period between two cuts repeats one week, so a count can still
// jump whole weeks. Holidays are left to calendar.stet.

import ./dates { DatedLine, Dates, hours_given }
import ./hours { Hours, WeeklyHours }
import ./minutes { Count, per_day }
import ./week { Week, never_opens, usual_total, usual_total_grows, usually_works }

// What it means for the office to work in this minute, if there's no holiday or half day.
pub spec fn is_scheduled(weekly: WeeklyHours, lines: [DatedLine], minute: Int) -> Bool {
  day = minute.floor_div(per_day)
  clock_time = minute.floor_mod(per_day)
  hours = hours_given(lines, day, weekly.days[day.floor_mod(7)]) else return false
  if hours.lunch is some(lunch) and lunch.from <= clock_time < lunch.to { return false }
  hours.open.from <= clock_time < hours.open.to
}

// Those minutes, counted one at a time from the start of the calendar.
pub spec fn scheduled_total(weekly: WeeklyHours, lines: [DatedLine], until: Int) -> Int {
  claim 0 <= result <= max(until, 0)

  if until <= 0 { return 0 }
  scheduled_total(weekly, lines, until - 1)
    + if is_scheduled(weekly, lines, until - 1) { 1 } else { 0 }
}

// It lasts until the next period begins.
data Period {
  begins: Count,
  before: Count,  // The running total when it begins.
  week: Week?,    // This is none if the office is shut throughout.
}

fn Period.total_at(self, instant: Size) -> Int {
  week = @week else return @before
  @before + week.total_at(instant) - week.total_at(@begins)
}

spec fn Period.works(self, minute: Int) -> Bool {
  @week is some(week) and usually_works(week.hours, minute)
}

// The last of these periods lasts for ever.
spec fn is_during(periods: [Period], index: Int, minute: Int) -> Bool {
  0 <= index < periods.size
    and periods[index].begins <= minute
    and (index + 1 == periods.size or minute < periods[index + 1].begins)
}

pub type Schedule {
  pub readonly week: Week,  // The weekly hours alone.
  pub readonly dates: Dates,
  periods: List<Period>,
}
  claim @periods.size > 0
    and @periods[0].begins == 0
    and @periods[@periods.size - 1].week is not none
  claim every period in @periods {
    period.before == scheduled_total(@week.hours, @dates.lines, period.begins)
  }
  claim every index: Int, minute: Int {
    if is_during(@periods, index, minute) {
      @periods[index].works(minute) == is_scheduled(@week.hours, @dates.lines, minute)
    }
  }

pub spec fn Schedule.works(self, minute: Int) -> Bool {
  is_scheduled(@week.hours, @dates.lines, minute)
}

pub spec fn Schedule.total(self, until: Int) -> Int {
  scheduled_total(@week.hours, @dates.lines, until)
}

// The days on which a period begins, in order.
fn cuts(lines: [DatedLine]) -> List<Int> {
  claim result.size > 0 and result[0] == 0
  claim every j in 0..result.size {
    every i in 0..j { result[i] < result[j] }
  }

  claim every line in lines {
    result.has(line.first_day()) and result.has(line.last_day() + 1)
  }

  var days = lines.map(line => Int(line.first_day())) + lines.map(line => line.last_day() + 1)
  days.push(0)
  days.sort()
  days.dedup()
  days
}

// The hours of the seven days from this one, each in its weekday's place.
fn hours_from(weekly: WeeklyHours, dates: Dates, first_day: Size) -> WeeklyHours {
  claim result.half_day_closing == weekly.half_day_closing
  claim every weekday in 0..7 {
    result.days[weekday] == hours_given(
      dates.lines,
      first_day + (weekday - first_day).floor_mod(7),
      weekly.days[weekday],
    )
  }

  var days: [Hours?; 7] = [none; 7]
  for weekday in 0..7 {
    day = first_day + (weekday - first_day).floor_mod(7)
    days[weekday] = dates.hours_on(day, weekly.days[weekday])
  }

  WeeklyHours { ..weekly, days }
}

pub fn Schedule.of(take week: Week, take dates: Dates) -> Schedule {
  claim result.week == week and result.dates.lines == dates.lines

  var periods = List<Period>()
  days = cuts(dates.lines)
  for index, day in days {
    invariant periods.size == index
    invariant every i, period in periods {
      period.begins == days[i] * per_day
        and period.before == scheduled_total(week.hours, dates.lines, period.begins)
    }

    invariant every i, period in periods {
      every minute: Int {
        if period.begins <= minute and (i + 1 == days.size or minute < days[i + 1] * per_day) {
          period.works(minute) == is_scheduled(week.hours, dates.lines, minute)
        }
      }
    }

    invariant if index == days.size { periods[index - 1].week is not none }

    begins = day * per_day
    proof if index > 0 {
      total_in_period(week.hours, dates.lines, periods[index - 1], begins)
    }

    before = periods.last()?.total_at(begins) else 0
    period_hours = hours_from(week.hours, dates, day)

    // That week repeats until the next cut. After the last, it's the usual week.
    prove every minute: Int {
      if begins <= minute and (index + 1 == days.size or minute < days[index + 1] * per_day) {
        usually_works(period_hours, minute) == is_scheduled(week.hours, dates.lines, minute)
      }
    } by {
      week_repeats(week.hours, dates.lines, period_hours, day, minute)
    }

    prove if index + 1 == days.size { period_hours == week.hours }
    proof never_opens(period_hours)
    periods.push(Period { begins, before, week: Week.of(period_hours) })
  }

  Schedule { week, dates, periods }
}

// The scheduled minutes before this instant.
pub fn Schedule.total_at(self, instant: Size) -> Int {
  claim result == @total(instant)

  index = @periods.partition_point(period => period.begins <= instant) - 1
  proof total_in_period(@week.hours, @dates.lines, @periods[index], instant)
  @periods[index].total_at(instant)
}

// The first instant at which the running total is `total`, which is the end of a scheduled minute.
// There always is one, since the weekly hours go on after the last dated line.
pub fn Schedule.reaches(self, total: Int) -> Int {
  require total > 0
  claim @total(result) == total
  claim @total(result - 1) == total - 1

  index = @periods.partition_point(earlier => earlier.before < total) - 1
  period = @periods[index]
  spec is_last = index + 1 == @periods.size
  proof if not is_last {
    total_in_period(@week.hours, @dates.lines, period, @periods[index + 1].begins)
  }

  week = period.week else panic("the total only grows in a period that has hours")
  instant = week.reaches(total - period.before + week.total_at(period.begins))

  // The instant is inside that period.
  proof usual_total_grows(week.hours, instant, period.begins)
  proof if not is_last {
    usual_total_grows(week.hours, @periods[index + 1].begins, instant - 1)
  }

  proof total_in_period(@week.hours, @dates.lines, period, instant)
  proof total_in_period(@week.hours, @dates.lines, period, instant - 1)
  instant
}

pub proof fn total_grows(schedule: Schedule, from: Int, to: Int) {
  claim if from <= to { schedule.total(from) <= schedule.total(to) }
}

// The running total's formula, for an instant up to which a period's week is kept.
proof fn total_in_period(weekly: WeeklyHours, lines: [DatedLine], period: Period, instant: Int) {
  require instant >= period.begins
  require period.before == scheduled_total(weekly, lines, period.begins)
  require every minute in period.begins..instant {
    period.works(minute) == is_scheduled(weekly, lines, minute)
  }

  claim scheduled_total(weekly, lines, instant)
    == period.before + match period.week {
      some(week) => usual_total(week.hours, instant) - usual_total(week.hours, period.begins)
      none => 0
    }

  if instant > period.begins { total_in_period(weekly, lines, period, instant - 1) }
}

// The seven days from `first_day` repeat until a dated line begins or ends.
proof fn week_repeats(
  weekly: WeeklyHours,
  lines: [DatedLine],
  period_hours: WeeklyHours,
  first_day: Size,
  minute: Int,
) {
  require first_day * per_day <= minute
  require every weekday in 0..7 {
    period_hours.days[weekday]
      == hours_given(lines, first_day + (weekday - first_day).floor_mod(7), weekly.days[weekday])
  }

  require every line in lines {
    not (first_day < line.first_day() <= minute / per_day)
      and not (first_day <= line.last_day() < minute / per_day)
  }

  claim usually_works(period_hours, minute) == is_scheduled(weekly, lines, minute)

  spec day = minute / per_day
  spec like = first_day + (day % 7 - first_day).floor_mod(7)
  prove every line in lines { line.covers(day) == line.covers(like) }
}
