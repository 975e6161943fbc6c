# Notes

## Open questions
None.

## Rules that must always hold
1. The working time between my start and my deadline is exactly the minutes that I was promised, to the second.
2. Starting later never gets me an earlier deadline.
3. A deadline that lands exactly at closing time stays on that day.
4. Nothing falls due while the office has been shut, or on a holiday unless a single date's line opens it.
5. The old module's routine decides which days are holidays, for both methods.
6. Every disagreement that the comparison meets is reported, and only the old rollover is ever passed as a deliberate change. It's only called that if the office, with its dated lines, really shuts at the new deadline, as its heading says.
7. `due` answers or refuses every line that isn't blank, and the deadline that it prints is mine.
8. The office's hours are the ones in its file. Whatever the order of the lines, a day is decided by the first of these that covers it: a single date's line, a closed range, a range with hours, the weekly hours. Holidays and half days apply to all but the first.
9. A dated line never changes a day that it doesn't cover.
10. The office's own dates never hide an unexplained disagreement under another cause, nor the old counter's known fault on a day that no single date's line opens.
11. A start without seconds gets exactly the answer that it got before starts could have seconds.
12. A start is accepted exactly when it's a real time, with or without two digits of seconds, and its answer repeats it to the second.
13. An input whose last line isn't blank and has no LF is read like any other, and gets one warning unless it's refused. A warning never changes standard output or the exit code.

## Other rules
- Times are on the office's own clock. There are no time zones, and every day has 24 hours.
- Dates run from the year 1 to 9999. A deadline after that is refused, and so is a comparison whose last deadline would roll over past it, even if only the old counter's would.
- A promise is at least one minute. It, the office's hours and `compare` are in whole minutes.
- A start outside working time counts from the next opening, whatever its seconds.
- A start is a time from 00:00 to 23:59:59, and may have a T after its date. It has no fraction of a second and no time zone. Both times in its answer show seconds exactly when it does.
- A deadline at exactly midnight is printed as 24:00 or 24:00:00 of the day that ends. A second later is 00:00:01 of the next.
- A day has one opening and at most one lunch, and closes by 24:00. An office with no weekly hours is refused, whatever its dated lines give.
- A half day never opens the office for longer than usual, and is a day off if it closes before the usual opening.
- `due` skips lines that are empty or only ASCII whitespace, and ignores that around a start. It stops at the first line that it can't answer, after printing the earlier ones.
- `compare` counts only the starts that it tries. The starts in the middle of a night or a holiday aren't tried, and may disagree for the same causes.
- `compare` doesn't try a range's hours on a day when they aren't worked.
- A start at which the two methods agree isn't listed, even if they would disagree with no dated lines.
- An old fault is reported, but doesn't change the exit code. A start that meets both the fault and a rollover is listed under the fault.
- In the office's file, `#` begins a comment. Giving a day's hours or the half days' closing twice is refused, even if they're the same.
- Two ranges with hours only clash if some date is in both and on a weekday that both name. They clash even if that date is a holiday, or another line decides it.
- If several of the office's lines are at fault, the first is named. A date in the year 0 doesn't exist.
- The office's lines end with LF or CR LF. A line with another kind of break inside it, such as CR alone, is refused, since a comment could hide the hours that follow.
- Each input is warned of by itself. An office's file that's accepted gets its warning at once, even if the starts or the comparison are then refused. The starts get theirs after the last answer.
- A last line that ends with CR alone has no line ending. In either input, a line is blank if it has only ASCII whitespace.
