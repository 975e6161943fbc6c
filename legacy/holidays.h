/* The office's calendar: dates, and which of them are holidays. */
#ifndef HOLIDAYS_H
#define HOLIDAYS_H

/* A date in the Gregorian calendar, from the year 1 on. */
struct date {
  int year, month, day;
};

enum weekday { MONDAY, TUESDAY, WEDNESDAY, THURSDAY, FRIDAY, SATURDAY, SUNDAY };
enum day_kind { ORDINARY_DAY, HALF_DAY, HOLIDAY };

enum weekday weekday_of(struct date date);
struct date day_after(struct date date);

/* The holidays are the bank holidays of England and Wales. Christmas Eve and New Year's Eve are
   half days. */
enum day_kind kind_of_day(struct date date);

#endif
