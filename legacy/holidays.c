#include "holidays.h"

static int days_in_month(int year, int month) {
  static const int days[12] = {31, 28, 31, 30, 31, 30, 31, 31, 30, 31, 30, 31};
  if (month == 2 && year % 4 == 0 && (year % 100 != 0 || year % 400 == 0)) return 29;
  return days[month - 1];
}

/* Sakamoto's method, which counts January and February with the year before. */
enum weekday weekday_of(struct date date) {
  static const int offsets[12] = {6, 2, 1, 4, 6, 2, 4, 0, 3, 5, 1, 3};
  int year = date.month < 3 ? date.year - 1 : date.year;
  return (year + year / 4 - year / 100 + year / 400 + offsets[date.month - 1] + date.day) % 7;
}

struct date day_after(struct date date) {
  if (date.day < days_in_month(date.year, date.month)) {
    date.day++;
  } else if (date.month < 12) {
    date.month++;
    date.day = 1;
  } else {
    date.year++;
    date.month = date.day = 1;
  }
  return date;
}

/* Gauss's method. Returns Easter Sunday as a day of March, so 32 is the first of April. */
static int easter_sunday(int year) {
  int century = year / 100, golden = year % 19;
  int moon_shift = 15 + (3 * century + 3) / 4 - (8 * century + 13) / 25;
  int moon_age = (19 * golden + moon_shift) % 30;
  int full_moon = 21 + moon_age - (moon_age + golden / 11) / 29;
  int first_sunday = 7 - (year + year / 4 + 2 - (3 * century + 3) / 4 + 700) % 7;
  return full_moon + 7 - (full_moon - first_sunday) % 7;
}

static int is_holiday(struct date date) {
  int day = date.day, from_easter;

  switch (date.month) {
  case 1: /* New Year's Day, and the Monday after if it falls on a weekend. */
    return day == 1 || (day <= 3 && weekday_of(date) == MONDAY);
  case 3:
  case 4: /* Good Friday and Easter Monday. */
    from_easter = (date.month == 4 ? day + 31 : day) - easter_sunday(date.year);
    return from_easter == -2 || from_easter == 1;
  case 5: /* The first Monday and the last. */
    return (day <= 7 || day >= 25) && weekday_of(date) == MONDAY;
  case 8: /* The last Monday. */
    return day >= 25 && weekday_of(date) == MONDAY;
  case 12: /* Christmas Day, Boxing Day, and a weekday for each that falls on a weekend. */
    return day == 25 || day == 26 || ((day == 27 || day == 28) && weekday_of(date) <= TUESDAY);
  default:
    return 0;
  }
}

enum day_kind kind_of_day(struct date date) {
  if (is_holiday(date)) return HOLIDAY;
  if (date.month == 12 && (date.day == 24 || date.day == 31)) return HALF_DAY;
  return ORDINARY_DAY;
}
