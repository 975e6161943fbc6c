test parse_start {
  "0001-01-01 00:00:00"       => 0
  "0001-01-02T09:30:07"       => 120_607
  "0000-12-31 23:59:59"       => none
  "2027-02-29 09:00:00"       => none
  "2027-01-06 24:00:00"       => none
  "2027-01-06 09:60:00"       => none
  "2027-01-06 09:15:60"       => none
  "2016-12-31 23:59:60"       => none
  "2027-01-06 09:15"          => none
  "2027-01-06 09:15:"         => none
  "2027-01-06 09:15:4"        => none
  "2027-01-06 09:15:+4"       => none
  "2027-01-06 09:15: 4"       => none
  "2027-01-06 09:15:é"        => none
  "2027-01-06 09:15:042"      => none
  "2027-01-06 09:15:42.5"     => none
  "2027-01-06 09:15:42:00"    => none
  "2027-01-06T09:15:42Z"      => none
  "2027-01-06T09:15+01:00"    => none
  "2027-01-06T09:15:42+01:00" => none
}

expect parse_start("9999-12-31 23:59:59") == end_of_calendar - 1

test format_start {
  7      => "mon 0001-01-01 00:00:07"
  86_400 => "tue 0001-01-02 00:00:00"
}

test format_deadline {
  1               => "mon 0001-01-01 00:00:01"
  86_399          => "mon 0001-01-01 23:59:59"
  86_400          => "mon 0001-01-01 24:00:00"
  86_401          => "tue 0001-01-02 00:00:01"
  86_460          => "tue 0001-01-02 00:01:00"
  end_of_calendar => "fri 9999-12-31 24:00:00"
}

test "a start with seconds reads back from the way that it's printed" (start: Second) {
  expect parse_start(format_start(start)[4..]) == start
}
