// Running totals over an office's weekly hours and its dated lines. The calendar is cut wherever a
// dated line begins or ends. Each period between two cuts repeats one week, so a count can still
// jump whole weeks. Holidays are left to calendar.stet.

import ./dates { DatedLine, Dates, hours_given }
import ./hours { Hours }
import ./minutes { Count, per_day }
import ./office { Office }
import ./week { Week, usual_total, usually_works }

// What it means for the office to work in this minute, if there's no holiday or half day.
pub spec fn is_scheduled(office: Office, lines: [DatedLine], minute: Int) -> Bool {
  day = minute.floor_div(per_day)
  clock_time = minute.floor_mod(per_day)
  hours = hours_given(lines, day, office.days[day.floor_mod(7)]) else return false
  if hours.lunch is some(lunch) and lunch.from <= clock_time < lunch.to { return false }
  hours.open.from <= clock_time < hours.open.to
}

// Those minutes, counted one at a time from the start of the calendar.
pub spec fn scheduled_total(office: Office, lines: [DatedLine], until: Int) -> Int {
  claim 0 <= result <= max(until, 0)

  if until <= 0 { return 0 }
  scheduled_total(office, lines, until - 1)
    + if is_scheduled(office, lines, until - 1) { 1 } else { 0 }
}

// It lasts until the next period begins.
data Period {
  begins: Count,
  before: Count,  // The running total when it begins.
  week: Week?,    // This is none if the office is shut throughout.
}

fn Period.total_at(self, instant: Size) -> Int {
  week = @week else return @before
  @before + week.total_at(instant) - week.total_at(@begins)
}

spec fn Period.works(self, minute: Int) -> Bool {
  @week is some(week) and usually_works(week.office, minute)
}

// The last of these periods lasts for ever.
spec fn is_during(periods: [Period], index: Int, minute: Int) -> Bool {
  0 <= index < periods.size
    and periods[index].begins <= minute
    and (index + 1 == periods.size or minute < periods[index + 1].begins)
}

pub type Schedule {
  pub readonly week: Week,  // The weekly hours alone.
  pub readonly dates: Dates,
  periods: List<Period>,
}
  claim @periods.size > 0
    and @periods[0].begins == 0
    and @periods[@periods.size - 1].week is not none
  claim every period in @periods {
    period.before == scheduled_total(@week.office, @dates.lines, period.begins)
  }
  claim every index: Int, minute: Int {
    if is_during(@periods, index, minute) {
      @periods[index].works(minute) == is_scheduled(@week.office, @dates.lines, minute)
    }
  }

pub spec fn Schedule.works(self, minute: Int) -> Bool {
  is_scheduled(@week.office, @dates.lines, minute)
}

pub spec fn Schedule.total(self, until: Int) -> Int {
  scheduled_total(@week.office, @dates.lines, until)
}

// The days on which a period begins, in order.
fn cuts(lines: [DatedLine]) -> List<Int> {
  var days: List<Int> = [0]
  for line in lines { days.extend([line.first_day(), line.last_day() + 1]) }
  days.sort()
  days.dedup()
  days
}

// The hours of the seven days from this one.
fn week_from(office: Office, dates: Dates, first_day: Size) -> Office {
  var days: [Hours?; 7] = [none; 7]
  for weekday in 0..7 {
    day = first_day + (weekday - first_day).floor_mod(7)
    days[weekday] = dates.hours_on(day, office.days[weekday])
  }

  Office { ..office, days }
}

pub fn Schedule.of(take week: Week, take dates: Dates) -> Schedule {
  claim result.week == week and result.dates.lines == dates.lines

  var periods = List<Period>()
  for day in cuts(dates.lines) {
    begins = day * per_day
    before = periods.last()?.total_at(begins) else 0
    periods.push(Period { begins, before, week: Week.of(week_from(week.office, dates, day)) })
  }

  Schedule { week, dates, periods }
}

// The scheduled minutes before this instant.
pub fn Schedule.total_at(self, instant: Size) -> Int {
  claim result == @total(instant)

  index = @periods.partition_point(period => period.begins <= instant) - 1
  @periods[index].total_at(instant)
}

// The first instant at which the running total is `total`, which is the end of a scheduled minute.
// There always is one, since the weekly hours go on after the last dated line.
pub fn Schedule.reaches(self, total: Int) -> Int {
  require total > 0
  claim @total(result) == total
  claim @total(result - 1) == total - 1

  index = @periods.partition_point(earlier => earlier.before < total) - 1
  period = @periods[index]
  week = period.week else panic("the total only grows in a period that has hours")
  week.reaches(total - period.before + week.total_at(period.begins))
}

pub proof fn total_grows(schedule: Schedule, from: Int, to: Int) {
  claim if from <= to { schedule.total(from) <= schedule.total(to) }
}
