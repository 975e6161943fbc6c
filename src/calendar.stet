// The new method's running total of working minutes. It's the schedule's total, less what holidays
// and half days have taken. The deadlines that follow from it are in calendar/deadlines.stet, and
// the rules that they keep are in calendar/rules.stet.

part calendar/deadlines, calendar/rules, calendar/lemmas

import ./dates { Dates, is_single_date }
import ./hours { Hours, WeeklyHours }
import ./legacy { HolidayRoutine, Kind, ListedDayOff, Year }
import ./minutes { ClockTime, Count, Day, Deadline, Minute, Promise, end_of_calendar, per_day }
import ./ranges { Range }
import ./schedule { Schedule, total_grows }
import ./seconds { Second, per_minute }

// A holiday or a half day.
pub data DayOff { day: Day, kind: Kind }

pub type DaysOff = List<DayOff> where every i in 1..it.size { it[i - 1].day < it[i].day }

pub type Calendar {
  pub readonly schedule: Schedule,
  pub readonly days_off: DaysOff,
  lost: List<Count>,  // The scheduled minutes that the first 0, 1, 2… days off take away.
  worked: List<Int>,  // The running total as the office shuts for each day off.
}
  claim @lost.size == @days_off.size + 1 and @lost[0] == 0
  claim every i, off in @days_off { @lost[i + 1] == @lost[i] + minutes_lost(@schedule, off) }
  claim @worked.size == @days_off.size
  claim every i, off in @days_off {
    @worked[i] == @schedule.total(off.shuts(@schedule)) - @lost[i]
  }

pub fn Calendar.weekly(self) -> read WeeklyHours { @schedule.week.hours }

// What it means for the office to work in this minute.
pub spec fn Calendar.works(self, minute: Int) -> Bool {
  day = minute.floor_div(per_day)
  is_afternoon = minute.floor_mod(per_day) >= @weekly().half_day_closing
  is_off = any off in @days_off { off.day == day and (off.kind is :holiday or is_afternoon) }

  @schedule.works(minute) and (is_single_date(@schedule.dates.lines, day) or not is_off)
}

// The working minutes between two instants, counted one at a time.
pub spec fn Calendar.working_minutes(self, from: Int, to: Int) -> Int {
  claim 0 <= result <= max(to - from, 0)
  decreases max(to - from, 0)

  if to <= from { return 0 }
  @working_minutes(from, to - 1) + if @works(to - 1) { 1 } else { 0 }
}

// The same for seconds. The office works in every second of a working minute, and in no others.
pub spec fn Calendar.working_seconds(self, from: Int, to: Int) -> Int {
  claim 0 <= result <= max(to - from, 0)
  decreases max(to - from, 0)

  if to <= from { return 0 }
  @working_seconds(from, to - 1) + if @works((to - 1).floor_div(60)) { 1 } else { 0 }
}

// The office is shut from this time of day until midnight. A single date's line is taken as it's
// written, so its day loses nothing.
fn DayOff.shut_from(self, schedule: Schedule) -> ClockTime {
  if schedule.dates.has_single(@day) { return per_day }
  match @kind {
    :holiday => 0
    :half_day => schedule.week.hours.half_day_closing
  }
}

fn DayOff.shuts(self, schedule: Schedule) -> Size { @day * per_day + @shut_from(schedule) }

fn DayOff.ends(self) -> Size { (@day + 1) * per_day }

spec fn minutes_lost(schedule: Schedule, off: DayOff) -> Int {
  schedule.total(off.ends()) - schedule.total(off.shuts(schedule))
}

pub fn Calendar.of(take schedule: Schedule, take days_off: DaysOff) -> Calendar {
  claim identical(result.schedule, schedule) and result.days_off == days_off

  var lost: List<Count> = [0], worked = List<Int>()
  for i, off in days_off {
    when_shut = schedule.total_at(off.shuts(schedule))
    worked.push(when_shut - lost[i])
    lost.push(lost[i] + schedule.total_at(off.ends()) - when_shut)
  }

  Calendar { schedule, days_off, lost, worked }
}

// These are its days off, with none added or left out, and each is of the same kind.
pub spec fn Calendar.has_exactly(self, listed: [ListedDayOff]) -> Bool {
  @days_off.size == listed.size and every i, off in listed {
    minutes.date_of(@days_off[i].day) == off.date and @days_off[i].kind == off.kind
  }
}

// The calendar that has the old module's holidays and half days. Tests ask for fewer years.
pub fn with_days_off(take schedule: Schedule, first: Year = 1, last: Year = 9999) -> Calendar {
  claim identical(result.schedule, schedule)
  claim any HolidayRoutine.days_off(from, to) returned listed {
    from == first and to == last and result.has_exactly(listed)
  }

  days_off = HolidayRoutine.days_off(first, last).map(off => {
    day = minutes.day_of(off.date) else panic("the old module listed a day in the year 0")
    DayOff { day, kind: off.kind }
  })

  Calendar.of(schedule, days_off)
}

// The calendar that the old counter knows.
pub fn Calendar.without_dates(self) -> Calendar {
  claim result.schedule.week == @schedule.week and result.days_off == @days_off
  claim result.schedule.dates.lines.size == 0

  Calendar.of(Schedule.of(@schedule.week, Dates.new()), @days_off)
}

fn Calendar.day_off(self, day: Int) -> DayOff? {
  off = try @days_off.get(@days_off.partition_point(earlier => earlier.day < day))
  if off.day == day { off } else { none }
}

// Returns none for an ordinary day.
pub fn Calendar.kind_of(self, day: Int) -> Kind? {
  claim every kind: Kind {
    (result == kind) == any off in @days_off { off.day == day and off.kind == kind }
  }

  @day_off(day)?.kind
}

// The time from which a holiday or a half day shuts the office on this day, or else 24:00.
pub fn Calendar.shut_from(self, day: Int) -> ClockTime {
  claim every minute in day * per_day..(day + 1) * per_day {
    @works(minute) == (@schedule.works(minute) and minute < day * per_day + result)
  }

  @day_off(day)?.shut_from(@schedule) else per_day
}

// The working minutes before this instant.
pub fn Calendar.total_at(self, instant: Size) -> Int {
  claim result == @working_minutes(0, instant)

  past = @days_off.partition_point(off => off.ends() <= instant)
  proof total_between_days_off(self, past, instant)
  counted = match @days_off.get(past) {
    some(next) => min(instant, next.shuts(@schedule))
    none => instant
  }

  @schedule.total_at(counted) - @lost[past]
}

pub fn Calendar.is_open(self, minute: Size) -> Bool {
  claim result == @works(minute)

  @total_at(minute + 1) > @total_at(minute)
}

// The first instant at which the running total is `total`, which is the end of a working minute.
// It may be past the end of the calendar.
pub fn Calendar.reaches(self, total: Int) -> Int {
  require total > 0
  claim @working_minutes(0, result) == total
  claim @working_minutes(0, result - 1) == total - 1

  past = @worked.partition_point(earlier => earlier < total)
  instant = @schedule.reaches(total + @lost[past])

  // The instant is after the last of those days off has ended…
  proof if past > 0 { total_grows(@schedule, instant, @days_off[past - 1].ends()) }

  // …and no later than the office shuts for the next one.
  proof if past < @days_off.size {
    total_grows(@schedule, @days_off[past].shuts(@schedule), instant - 1)
  }

  proof total_between_days_off(self, past, instant)
  proof total_between_days_off(self, past, instant - 1)
  instant
}

// The working minute that has `total` others before it.
pub fn Calendar.working_minute_after(self, total: Int) -> Int {
  require total >= 0
  claim @working_minutes(0, result) == total and @works(result)

  @reaches(total + 1) - 1
}
