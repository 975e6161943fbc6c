/* Works out deadlines by counting forward one minute at a time. */
#ifndef COUNTER_H
#define COUNTER_H

#include "holidays.h"

/* Times of day are minutes since midnight. A day off, or a day with no lunch, has zeros. */
struct hours {
  int opens, closes, lunch_begins, lunch_ends;
};

struct office {
  struct hours days[7]; /* indexed by enum weekday */
  int half_day_closes;
};

struct stamp {
  struct date date;
  int minute;
};

/* Moves *clock on by this many working minutes, and then to the next minute in which the office is
   open. Returns 0 if that would be after the year 9999. */
int add_working_minutes(const struct office *office, struct stamp *clock, long long minutes);

#endif
