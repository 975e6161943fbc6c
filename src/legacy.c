// The C side of legacy.stet. It only converts values, and leaves every decision to legacy/.
// files: legacy
// cc: -O2 -Ilegacy legacy/holidays.c legacy/counter.c
#include "counter.h"
#include "holidays.h"
#include "stet.h"

static TimeDate to_stet_date(struct date date) {
  return (TimeDate){.year = date.year, .month = date.month, .day = date.day};
}

static ListedDayOffList legacy_days_off(int64_t first, int64_t last) {
  ListedDayOffList found = {0};
  for (struct date date = {first, 1, 1}; date.year <= last; date = day_after(date)) {
    enum day_kind kind = kind_of_day(date);
    if (kind == ORDINARY_DAY) continue;
    ListedDayOff off = {to_stet_date(date), kind == HOLIDAY ? Kind_holiday : Kind_half_day};
    stet_push(&found, off);
  }
  return found;
}

static struct office to_old_office(WeeklyHours weekly) {
  struct office old = {.half_day_closes = weekly.half_day_closing};
  for (int weekday = MONDAY; weekday <= SUNDAY; weekday++) {
    if (!weekly.days.data[weekday].is_some) continue;
    Hours hours = weekly.days.data[weekday].value;
    Span lunch = hours.lunch.is_some ? hours.lunch.value : (Span){0, 0};
    old.days[weekday] = (struct hours){hours.open.from, hours.open.to, lunch.from, lunch.to};
  }
  return old;
}

static StampOrNone legacy_add_working_minutes(WeeklyHours weekly, Stamp start, int64_t promise) {
  struct office old = to_old_office(weekly);
  struct stamp clock = {{start.date.year, start.date.month, start.date.day}, start.minute};
  if (!add_working_minutes(&old, &clock, promise)) return (StampOrNone){.is_some = false};
  return (StampOrNone){.is_some = true, .value = {to_stet_date(clock.date), clock.minute}};
}
