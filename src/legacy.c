// The C side of legacy.stet. It only converts values, and leaves every decision to legacy/.
// files: legacy
// cc: -O2 -Ilegacy legacy/holidays.c
#include "holidays.h"
#include "stet.h"

static TimeDate to_stet_date(struct date date) {
  return (TimeDate){.year = date.year, .month = date.month, .day = date.day};
}

static HolidayList legacy_in_years(int64_t first, int64_t last) {
  HolidayList found = {0};
  for (struct date date = {first, 1, 1}; date.year <= last; date = day_after(date)) {
    enum day_kind kind = kind_of_day(date);
    if (kind == ORDINARY_DAY) continue;
    stet_push(&found, (Holiday){to_stet_date(date), kind == HOLIDAY ? Kind_holiday : Kind_half_day});
  }
  return found;
}
