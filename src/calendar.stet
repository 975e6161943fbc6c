// The new method. A deadline is where the running total of working minutes has grown by the promise
// since the start. That total is the schedule's, less what holidays and half days have taken.

import ./dates { Dates, is_single_date }
import ./hours { Hours, WeeklyHours }
import ./legacy { HolidayRoutine, Kind, ListedDayOff, Year }
import ./minutes { ClockTime, Count, Day, Deadline, Minute, Promise, end_of_calendar, per_day }
import ./ranges { Range }
import ./schedule { Schedule, total_grows }
import ./seconds { Second, per_minute }

// A holiday or a half day.
pub data DayOff { day: Day, kind: Kind }

pub type DaysOff = List<DayOff> where every i in 1..it.size { it[i - 1].day < it[i].day }

pub type Calendar {
  pub readonly schedule: Schedule,
  pub readonly days_off: DaysOff,
  lost: List<Count>,  // The scheduled minutes that the first 0, 1, 2… days off take away.
  worked: List<Int>,  // The running total as the office shuts for each day off.
}
  claim @lost.size == @days_off.size + 1 and @lost[0] == 0
  claim every i, off in @days_off { @lost[i + 1] == @lost[i] + minutes_lost(@schedule, off) }
  claim @worked.size == @days_off.size
  claim every i, off in @days_off {
    @worked[i] == @schedule.total(off.shuts(@schedule)) - @lost[i]
  }

pub fn Calendar.weekly(self) -> read WeeklyHours { @schedule.week.hours }

// What it means for the office to work in this minute.
pub spec fn Calendar.works(self, minute: Int) -> Bool {
  day = minute.floor_div(per_day)
  is_afternoon = minute.floor_mod(per_day) >= @weekly().half_day_closing
  is_off = any off in @days_off { off.day == day and (off.kind is :holiday or is_afternoon) }

  @schedule.works(minute) and (is_single_date(@schedule.dates.lines, day) or not is_off)
}

// The working minutes between two instants, counted one at a time.
pub spec fn Calendar.working_minutes(self, from: Int, to: Int) -> Int {
  claim 0 <= result <= max(to - from, 0)
  decreases max(to - from, 0)

  if to <= from { return 0 }
  @working_minutes(from, to - 1) + if @works(to - 1) { 1 } else { 0 }
}

// The same for seconds. The office works in every second of a working minute, and in no others.
pub spec fn Calendar.working_seconds(self, from: Int, to: Int) -> Int {
  claim 0 <= result <= max(to - from, 0)
  decreases max(to - from, 0)

  if to <= from { return 0 }
  @working_seconds(from, to - 1) + if @works((to - 1).floor_div(60)) { 1 } else { 0 }
}

// The office is shut from this time of day until midnight. A single date's line is taken as it's
// written, so its day loses nothing.
fn DayOff.shut_from(self, schedule: Schedule) -> ClockTime {
  if schedule.dates.has_single(@day) { return per_day }
  match @kind {
    :holiday => 0
    :half_day => schedule.week.hours.half_day_closing
  }
}

fn DayOff.shuts(self, schedule: Schedule) -> Size { @day * per_day + @shut_from(schedule) }

fn DayOff.ends(self) -> Size { (@day + 1) * per_day }

pub fn Calendar.of(take schedule: Schedule, take days_off: DaysOff) -> Calendar {
  claim identical(result.schedule, schedule) and result.days_off == days_off

  var lost: List<Count> = [0], worked = List<Int>()
  for i, off in days_off {
    when_shut = schedule.total_at(off.shuts(schedule))
    worked.push(when_shut - lost[i])
    lost.push(lost[i] + schedule.total_at(off.ends()) - when_shut)
  }

  Calendar { schedule, days_off, lost, worked }
}

// These are its days off, with none added or left out, and each is of the same kind.
pub spec fn Calendar.has_exactly(self, listed: [ListedDayOff]) -> Bool {
  @days_off.size == listed.size and every i, off in listed {
    minutes.date_of(@days_off[i].day) == off.date and @days_off[i].kind == off.kind
  }
}

// The calendar that has the old module's holidays and half days. Tests ask for fewer years.
pub fn with_days_off(take schedule: Schedule, first: Year = 1, last: Year = 9999) -> Calendar {
  claim identical(result.schedule, schedule)
  claim any HolidayRoutine.days_off(from, to) returned listed {
    from == first and to == last and result.has_exactly(listed)
  }

  days_off = HolidayRoutine.days_off(first, last).map(off => {
    day = minutes.day_of(off.date) else panic("the old module listed a day in the year 0")
    DayOff { day, kind: off.kind }
  })

  Calendar.of(schedule, days_off)
}

// The calendar that the old counter knows.
pub fn Calendar.without_dates(self) -> Calendar {
  claim result.schedule.week == @schedule.week and result.days_off == @days_off
  claim result.schedule.dates.lines.size == 0

  Calendar.of(Schedule.of(@schedule.week, Dates.new()), @days_off)
}

fn Calendar.day_off(self, day: Int) -> DayOff? {
  off = try @days_off.get(@days_off.partition_point(earlier => earlier.day < day))
  if off.day == day { off } else { none }
}

// Returns none for an ordinary day.
pub fn Calendar.kind_of(self, day: Int) -> Kind? {
  claim every kind: Kind {
    (result == kind) == any off in @days_off { off.day == day and off.kind == kind }
  }

  @day_off(day)?.kind
}

// The time from which a holiday or a half day shuts the office on this day, or else 24:00.
pub fn Calendar.shut_from(self, day: Int) -> ClockTime {
  claim every minute in day * per_day..(day + 1) * per_day {
    @works(minute) == (@schedule.works(minute) and minute < day * per_day + result)
  }

  @day_off(day)?.shut_from(@schedule) else per_day
}

// The working minutes before this instant.
pub fn Calendar.total_at(self, instant: Size) -> Int {
  claim result == @working_minutes(0, instant)

  past = @days_off.partition_point(off => off.ends() <= instant)
  proof total_between_days_off(self, past, instant)
  counted = match @days_off.get(past) {
    some(next) => min(instant, next.shuts(@schedule))
    none => instant
  }

  @schedule.total_at(counted) - @lost[past]
}

// The first instant at which the running total is `total`, which is the end of a working minute.
// It may be past the end of the calendar.
pub fn Calendar.reaches(self, total: Int) -> Int {
  require total > 0
  claim @working_minutes(0, result) == total
  claim @working_minutes(0, result - 1) == total - 1

  past = @worked.partition_point(earlier => earlier < total)
  instant = @schedule.reaches(total + @lost[past])

  // The instant is after the last of those days off has ended…
  proof if past > 0 { total_grows(@schedule, instant, @days_off[past - 1].ends()) }

  // …and no later than the office shuts for the next one.
  proof if past < @days_off.size {
    total_grows(@schedule, @days_off[past].shuts(@schedule), instant - 1)
  }

  proof total_between_days_off(self, past, instant)
  proof total_between_days_off(self, past, instant - 1)
  instant
}

// The working minute that has `total` others before it.
pub fn Calendar.working_minute_after(self, total: Int) -> Int {
  require total >= 0
  claim @working_minutes(0, result) == total and @works(result)

  @reaches(total + 1) - 1
}

// Returns none if the calendar ends first.
pub fn Calendar.deadline(self, start: Minute, promise: Promise) -> Deadline? {
  claim never panics
  claim (result is none) == (@working_minutes(start, end_of_calendar) < promise)
  claim if result is some(due) { @working_minutes(start, due) == promise }

  // It ends a working minute, so it stays at closing time, and is never inside a break.
  claim if result is some(due) { start < due and @works(due - 1) }

  due = @reaches(@total_at(start) + promise)
  proof counts_add_up(self, start, due)
  proof counts_add_up(self, due, start)
  proof counts_add_up(self, start, end_of_calendar)
  proof counts_add_up(self, due, end_of_calendar)
  proof counts_add_up(self, end_of_calendar, due - 1)
  Deadline.of(due)
}

// The working seconds before this one. Those of its own minute only count if the office is open.
fn Calendar.seconds_before(self, second: Second) -> Int {
  claim result == @working_seconds(0, second)

  proof seconds_from_minutes(self, second)
  minute = second / per_minute
  total = @total_at(minute)
  is_open = @total_at(minute + 1) > total
  total * per_minute + if is_open { second % per_minute } else { 0 }
}

// The deadline of a start that has seconds. Returns none if the calendar ends first.
pub fn Calendar.deadline_in_seconds(self, start: Second, promise: Promise) -> seconds.Deadline? {
  claim never panics
  claim (result is none) == (@working_seconds(start, seconds.end_of_calendar) < 60 * promise)
  claim if result is some(due) { @working_seconds(start, due) == 60 * promise }

  // It ends a working second, so seconds that are left at closing time wait for the next opening.
  claim if result is some(due) { start < due and @works((due - 1) / 60) }

  before_last = @seconds_before(start) + promise * per_minute - 1
  last_minute = @working_minute_after(before_last / per_minute)
  due = last_minute * per_minute + before_last % per_minute + 1
  proof seconds_from_minutes(self, due - 1)
  proof seconds_add_up(self, start, due)
  proof seconds_add_up(self, due, start)
  proof seconds_add_up(self, start, seconds.end_of_calendar)
  proof seconds_add_up(self, due, seconds.end_of_calendar)
  proof seconds_add_up(self, seconds.end_of_calendar, due - 1)
  seconds.Deadline.of(due)
}

pub proof fn later_start_is_never_due_earlier(
  calendar: Calendar,
  start: Minute,
  later: Minute,
  promise: Promise,
) {
  require start <= later
  claim if calendar.deadline(later, promise) is some(later_due) {
    calendar.deadline(start, promise) is some(due) and due <= later_due
  }
}

pub proof fn deadline_stays_at_closing(
  calendar: Calendar,
  start: Minute,
  promise: Promise,
  closing: Deadline,
) {
  require calendar.works(closing - 1) and not calendar.works(closing)
  require calendar.working_minutes(start, closing) == promise
  claim calendar.deadline(start, promise) == closing

  counts_add_up(calendar, start, closing)
  if calendar.deadline(start, promise) is some(due) { counts_add_up(calendar, due, closing - 1) }
}

// Only a single date's line can open the office on a holiday.
pub proof fn nothing_falls_due_on_a_holiday(calendar: Calendar, start: Minute, promise: Promise) {
  claim if calendar.deadline(start, promise) is some(due) {
    not calendar.days_off.has(DayOff { day: (due - 1) / per_day, kind: :holiday })
      or is_single_date(calendar.schedule.dates.lines, (due - 1) / per_day)
  }
}

// Adding, removing or reordering lines changes nothing on a day, if the same ones cover it.
pub proof fn only_its_own_lines_change_a_day(calendar: Calendar, other: Calendar, minute: Minute) {
  spec day = minute / per_day
  spec (lines, other_lines) = (calendar.schedule.dates.lines, other.schedule.dates.lines)

  require calendar.schedule.week == other.schedule.week and calendar.days_off == other.days_off
  require every line in lines {
    if line.covers(day) { other_lines.has(line) }
  }

  require every line in other_lines {
    if line.covers(day) { lines.has(line) }
  }

  claim calendar.works(minute) == other.works(minute)
}

pub proof fn a_single_date_is_worked_as_written(calendar: Calendar, day: Day, hours: Hours?) {
  require calendar.schedule.dates.lines.has(:single(day, hours))
  claim every time in 0..per_day {
    calendar.works(day * per_day + time)
      == (hours is some(given)
        and given.open.from <= time < given.open.to
        and not (given.lunch is some(lunch) and lunch.from <= time < lunch.to))
  }
}

pub proof fn nothing_falls_due_in_a_closed_range(
  calendar: Calendar,
  start: Minute,
  promise: Promise,
  range: Range,
) {
  spec lines = calendar.schedule.dates.lines

  require lines.has(:range(range, none))

  claim if calendar.deadline(start, promise) is some(due) and range.covers((due - 1) / per_day) {
    is_single_date(lines, (due - 1) / per_day)
  }
}

// Adding :00 to a start doesn't move its deadline, so the rules hold for a list that mixes forms.
pub proof fn both_forms_are_due_together(calendar: Calendar, start: Minute, promise: Promise) {
  claim match calendar.deadline(start, promise) {
    some(due) => calendar.deadline_in_seconds(60 * start, promise) == 60 * due
    none => calendar.deadline_in_seconds(60 * start, promise) is none
  }
}

pub proof fn later_second_is_never_due_earlier(
  calendar: Calendar,
  start: Second,
  later: Second,
  promise: Promise,
) {
  require start <= later
  claim if calendar.deadline_in_seconds(later, promise) is some(later_due) {
    calendar.deadline_in_seconds(start, promise) is some(due) and due <= later_due
  }
}

pub proof fn deadline_in_seconds_stays_at_closing(
  calendar: Calendar,
  start: Second,
  promise: Promise,
  closing: Deadline,
) {
  require calendar.works(closing - 1) and not calendar.works(closing)
  require calendar.working_seconds(start, 60 * closing) == 60 * promise
  claim calendar.deadline_in_seconds(start, promise) == 60 * closing

  seconds_add_up(calendar, start, 60 * closing)
  if calendar.deadline_in_seconds(start, promise) is some(due) {
    seconds_add_up(calendar, start, due)
    seconds_add_up(calendar, due, 60 * closing - 1)
    seconds_add_up(calendar, 60 * closing, due - 1)
  }
}

spec fn minutes_lost(schedule: Schedule, off: DayOff) -> Int {
  schedule.total(off.ends()) - schedule.total(off.shuts(schedule))
}

pub proof fn counts_add_up(calendar: Calendar, from: Int, to: Int) {
  claim if 0 <= from <= to {
    calendar.working_minutes(0, to)
      == calendar.working_minutes(0, from) + calendar.working_minutes(from, to)
  }
}

proof fn seconds_add_up(calendar: Calendar, from: Int, to: Int) {
  claim if 0 <= from <= to {
    calendar.working_seconds(0, to)
      == calendar.working_seconds(0, from) + calendar.working_seconds(from, to)
  }
}

proof fn seconds_from_minutes(calendar: Calendar, instant: Int) {
  require instant >= 0
  claim calendar.working_seconds(0, instant)
    == 60 * calendar.working_minutes(0, instant / 60)
      + if calendar.works(instant / 60) { instant % 60 } else { 0 }

  if instant > 0 { seconds_from_minutes(calendar, instant - 1) }
}

// The running total's formula, for an instant at which `past` days off are over.
proof fn total_between_days_off(calendar: Calendar, past: Int, instant: Int) {
  require 0 <= past <= calendar.days_off.size, instant >= 0
  require past == 0 or calendar.days_off[past - 1].ends() <= instant
  require past == calendar.days_off.size or instant <= calendar.days_off[past].ends()
  decreases instant + past

  spec schedule = calendar.schedule
  spec counted = if past < calendar.days_off.size {
    min(instant, calendar.days_off[past].shuts(schedule))
  } else {
    instant
  }

  claim calendar.working_minutes(0, instant) == schedule.total(counted) - calendar.lost[past]

  if past > 0 and instant == calendar.days_off[past - 1].ends() {
    total_between_days_off(calendar, past - 1, instant)
  } else if instant > 0 {
    total_between_days_off(calendar, past, instant - 1)
  }
}
