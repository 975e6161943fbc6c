#!/bin/sh
# Runs the built program, $PROGRAM, on offices with long ranges and many dated lines. It runs in an
# empty folder.
set -eu

awk 'BEGIN {
  for (i = 0; i < 1000000; i++) {
    printf "%d-%02d-%02d %02d:%02d\n", 2027 + i % 997, 1 + i % 12, 1 + i % 25, i % 23, i % 59
  }
}' > starts

# Each office has to give the same million deadlines as this one, some five thousand years away.
echo 'mon-fri 08:00-16:30 lunch 12:00-12:30' > weekly
"$PROGRAM" due weekly starts --within 10000000h > expected

cat > lasting <<'END'
mon 09:00-17:00
2027-01-01..9999-12-31 mon-fri 08:00-16:30 lunch 12:00-12:30
END

# Three lines for each year, last year first. Its closed ranges all overlap.
awk 'BEGIN {
  print "mon-sun 09:00-17:00"
  for (year = 9999; year >= 2027; year--) {
    print year "-01-01.." year "-12-31 mon-fri 08:00-16:30 lunch 12:00-12:30"
    print year "-01-01..9999-12-31 sat-sun closed"
    print year "-12-25 closed"
  }
}' > many

for office in lasting many; do
  timeout 60 "$PROGRAM" due $office starts --within 10000000h > deadlines
  cmp expected deadlines
done

# They also have to agree once the starts have seconds.
awk '{ printf "%s:%02d\n", $0, NR % 60 }' starts > stamps
"$PROGRAM" due weekly stamps --within 10000000h > expected
for office in lasting many; do
  timeout 60 "$PROGRAM" due $office stamps --within 10000000h > deadlines
  cmp expected deadlines
done

# These starts are before and inside a closure of seven thousand years.
printf 'mon-fri 09:00-17:00\n2027-02-01..9000-12-31 closed\n' > closed
timeout 60 "$PROGRAM" compare closed --within 1m --from 2027-01-01 --to 2036-12-31 > out
grep -qxF '  start fri 2027-01-29 17:00  old mon 2027-02-01 09:01  new fri 9001-01-02 09:01' out
