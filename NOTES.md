# Notes

## Rules that must always hold
1. The working time between my start and my deadline is exactly the minutes that I was promised, to the second.
2. Starting later never gets me an earlier deadline.
3. A deadline that lands exactly at closing time stays on that day.
4. Nothing falls due while the office has been shut, or on a holiday unless a single date's line opens it.
5. The old module's routine decides which days are holidays, for both methods.
6. Every disagreement that the comparison meets is reported under its true cause. Only the old rollover is ever passed as a deliberate change, and only if the office, with its dated lines, really shuts at the new deadline, as its heading says. The office's own dates never hide an unexplained disagreement, nor the old counter's known fault on a day that no single date's line opens.
7. `due` answers or refuses every line that isn't blank. A start is accepted exactly when it's a real time, with or without two digits of seconds. Its answer repeats it to the second, and the deadline that it prints is mine.
8. The office's hours are the ones in its file, and a dated line never changes a day that it doesn't cover. Whatever the order of the lines, a day is decided by the first of these that covers it: a single date's line, a closed range, a range with hours, the weekly hours. Holidays and half days apply to all but the first.
9. An input whose last line isn't blank and has no LF is read like any other, and gets one warning unless it's refused. A warning never changes standard output or the exit code.

## Other rules
- A start is a time from 00:00 to 23:59:59, so 24:00 is refused. A deadline that's a second after midnight is printed as 00:00:01 of the new day.
- A day has one opening and at most one lunch, and closes by 24:00.
- A half day never opens the office for longer than usual, and is a day off if it closes before the usual opening.
- Two ranges with hours clash even if the date that both cover is a holiday, or another line decides it.
- The office's lines end with LF or CR LF. A line with another kind of break inside it, such as CR alone, is refused, since a comment could hide the hours that follow.
- In either input, a line is blank if it has only ASCII whitespace. `due` ignores that around a start.
- Each input is warned of by itself. An office's file that's accepted gets its warning at once, even if the starts or the comparison are then refused. The starts get theirs after the last answer.
- `compare` doesn't try a range's hours on a day when they aren't worked.
- A start at which the two methods agree isn't listed, even if they would disagree with no dated lines.
- A start that meets both the old fault and a rollover is listed under the fault.
