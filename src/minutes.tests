test parse_start {
  "0001-01-01 00:00"    => 0
  "0001-01-02T09:30"    => 2010
  "0000-12-31 23:59"    => none
  "2027-02-29 09:00"    => none
  "2027-01-06 24:00"    => none
  "2027-01-06 09:60"    => none
  "2027-01-06 9:00"     => none
  "2027-01-06 +9:00"    => none
  "2027-01-06 09:00:30" => none
  "2027-01-06"          => none
}

expect parse_start("9999-12-31 23:59") == end_of_calendar - 1

test parse_clock_time {
  "00:00" => 0
  "24:00" => 1440
  "24:01" => none
}

expect parse_start("2027-01-06 16:05").map(start => format_start(start)) == "wed 2027-01-06 16:05"

test parse_promise {
  "8h"                    => 480
  "7h30m"                 => 450
  "90m"                   => 90
  "0h1m"                  => 1
  "0h"                    => none
  ""                      => none
  "8"                     => none
  "7h30"                  => none
  "h5m"                   => none
  "2d"                    => none
  "-1h"                   => none
  "9223372036854775807h"  => none
  "99999999999999999999m" => none
}

test format_deadline {
  1               => "mon 0001-01-01 00:01"
  per_day         => "mon 0001-01-01 24:00"
  end_of_calendar => "fri 9999-12-31 24:00"
}

test "a start reads back from the way that it's printed" (start: Minute) {
  expect parse_start(format_start(start)[4..]) == start
}

test "days are numbered from a Monday" (day: Day) { expect date_of(day).weekday() == day % 7 + 1 }
