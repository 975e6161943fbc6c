/* This is what the new method is compared with, so leave its behavior as it is, faults and all. */
#include "counter.h"

static int is_open(const struct office *office, enum weekday weekday, enum day_kind kind,
                   int minute) {
  const struct hours *hours = &office->days[weekday];
  if (kind == HOLIDAY) return 0;
  if (kind == HALF_DAY && minute >= office->half_day_closes) return 0;
  if (minute >= hours->lunch_begins && minute < hours->lunch_ends) return 0;
  return minute >= hours->opens && minute < hours->closes;
}

int add_working_minutes(const struct office *office, struct stamp *clock, long long minutes) {
  enum weekday weekday = weekday_of(clock->date);
  enum day_kind kind = ORDINARY_DAY; /* The fault: it isn't looked up until the first midnight. */

  for (;;) {
    if (is_open(office, weekday, kind, clock->minute)) {
      if (minutes == 0) return 1;
      minutes--;
    }
    if (++clock->minute == 24 * 60) {
      clock->minute = 0;
      clock->date = day_after(clock->date);
      if (clock->date.year > 9999) return 0;
      weekday = weekday_of(clock->date);
      kind = kind_of_day(clock->date);
    }
  }
}
