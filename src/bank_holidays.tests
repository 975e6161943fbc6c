// A second version of the holiday rules, which shares nothing with the C module.

import time { Date }
import ./legacy { ListedDayOff }

fn date_of(year: Int, month: Int, day: Int) -> Date {
  Date.of(year, month, day) else panic("no such date")
}

fn shifted(date: Date, days: Int) -> Date { date.plus_days(days) else panic("no such date") }

// The method that Meeus gives, which isn't the one that the C uses.
fn easter_sunday(year: Int) -> Date {
  golden = year % 19
  century = year / 100
  rest = year % 100
  moon = (19 * golden + century - century / 4 - (century - (century + 8) / 25 + 1) / 3 + 15) % 30
  to_sunday = (32 + 2 * (century % 4) + 2 * (rest / 4) - moon - rest % 4) % 7
  shifted(
    date_of(year, 3, 22),
    moon + to_sunday - 7 * ((golden + 11 * moon + 22 * to_sunday) / 451),
  )
}

pub fn plain_days_off(year: Int) -> List<ListedDayOff> {
  easter = easter_sunday(year)
  fixed = [date_of(year, 1, 1), date_of(year, 12, 25), date_of(year, 12, 26)]
  var dates: List<Date> = [shifted(easter, -2), shifted(easter, 1)]
  for (month, day) in [(5, 7), (5, 31), (8, 31)] { dates.push(date_of(year, month, day).monday()) }
  dates.extend(fixed)
  for date in fixed {
    if date.weekday() <= 5 { continue }
    var substitute = date
    while substitute.weekday() > 5 or dates.has(substitute) { substitute = shifted(substitute, 1) }
    dates.push(substitute)
  }

  var days_off = dates.map(date => ListedDayOff { date, kind: :holiday })
  for day in [24, 31] {
    days_off.push(ListedDayOff { date: date_of(year, 12, day), kind: :half_day })
  }

  days_off.sorted_by(off => off.date)
}
