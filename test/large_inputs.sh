#!/bin/sh
# Runs the built program, $PROGRAM, on large inputs with no dated lines. It runs in an empty folder.
set -eu

cat > office <<'END'
mon-thu 09:00-17:30 lunch 12:30-13:30
fri     09:00-16:00 lunch 12:30-13:00
END

expect_line() {
  grep -qxF -- "$1" out || { echo "expected '$1', but got: $(head -n 40 out)"; exit 1; }
}

# Each of these deadlines is over five thousand years away, and takes the old counter seconds.
awk 'BEGIN { for (i = 0; i < 500000; i++) print "2027-01-04 15:00" }' > starts
"$PROGRAM" due office starts --within 10000000h > deadlines
test "$(wc -l < deadlines)" -eq 500000
uniq deadlines > out
test "$(cat out)" = 'mon 2027-01-04 15:00 -> mon 7462-07-07 17:30'

# A million starts in the minute before that one, whose seconds all carry over.
awk 'BEGIN {
  for (i = 0; i < 1000000; i++) {
    printf "mon 2027-01-04 14:59:%02d -> mon 7462-07-07 17:29:%02d\n", i % 60, i % 60
  }
}' > expected
cut -c 5-23 expected > starts
timeout 60 "$PROGRAM" due office starts --within 10000000h > deadlines
cmp expected deadlines

# It exits with 1 if any disagreement in these forty years is unexplained.
"$PROGRAM" compare office --within 4h --from 2000-01-01 --to 2039-12-31 > out
test "$(grep -c '^Deliberate change: ' out)" -eq 3
test "$(grep -c '^Old fault: ' out)" -eq 2

# A promise of some fifty years, in which the new method jumps thousands of weeks.
"$PROGRAM" compare office --within 100000h --from 2027-01-04 --to 2027-01-04 > out
expect_line 'Compared 18 starts. The methods disagree at 2.'
