# Business Hours Deadlines

This command works out when a reply is due, for an office that promises replies within so many working hours.

The office's old C module, in legacy/, decides which days are holidays and counts forward one minute at a time. This command keeps the holiday routine, and replaces the counting with running totals that jump whole weeks. `due` prints deadlines, and `compare` runs both methods and says where and why they disagree.

To try it, build the program, which needs a C compiler. Then give `due` the office's hours, a list of starts and the promise. Each line of the answer has a start and its deadline.

    $ stet build
    $ tmp/main due examples/office.txt examples/starts.txt --within 4h
    wed 2027-01-06 09:15 -> wed 2027-01-06 14:15
    wed 2027-01-06 13:30 -> wed 2027-01-06 17:30
    thu 2027-03-25 16:00 -> tue 2027-03-30 11:30
    fri 2027-12-24 10:00 -> wed 2027-12-29 11:00

If you move tmp/main, keep the folder main.foreign beside it.

It's proved that every deadline gives exactly the working time that was promised, and that a later start is never due earlier. The C module is only tested. The last three sections say just what's proved and what isn't.

## Printing deadlines
`due` reads one start on each line, such as `2027-01-06 09:15`, from a file or from standard input. A start may have a T in place of its space, and dates run from the year 1 to 9999. Write the promise like `4h`, `7h30m` or `45m`.

A start outside working time counts from the next opening. If the promised time runs out just as the office shuts, that instant is the deadline, and midnight is printed as 24:00 of the day that ends. `due` skips blank lines. It stops with exit code 2 at the first line that isn't a start, or that has no deadline before the year 9999 ends.

A start may end with a colon and two digits of seconds, from 00 to 59, but no fraction or time zone. Its answer then has seconds too, and a list may mix the two forms.

    $ printf '2027-01-06 %s\n' 08:59:30 09:15:42 13:30:00 13:30:30 | tmp/main due examples/office.txt --within 4h
    wed 2027-01-06 08:59:30 -> wed 2027-01-06 14:00:00
    wed 2027-01-06 09:15:42 -> wed 2027-01-06 14:15:42
    wed 2027-01-06 13:30:00 -> wed 2027-01-06 17:30:00
    wed 2027-01-06 13:30:30 -> thu 2027-01-07 09:00:30

Only working seconds count. So a start's seconds carry over if the office is open then, and any that are left at closing time go on to the next opening. Starts with seconds take about a third longer to answer. The promise, the office's hours and `compare` are in whole minutes.

## The office's hours
A file such as examples/office.txt gives the weekly hours. The office is shut on any day that isn't listed, and `#` begins a comment.

    mon-thu 09:00-17:30 lunch 12:30-13:30
    fri     09:00-16:00 lunch 12:30-13:00
    half-days 12:00

The holidays are the bank holidays of England and Wales. 24 and 31 December are half days, which close at the `half-days` time, or at 12:00 if there's no such line.

## The office's own dates
The same file may have dated lines, in any order. Both commands use them.

    2023-05-08 closed
    2027-01-09 10:00-14:00
    2027-12-29..2027-12-31 closed
    2027-08-01..2027-08-31 fri closed
    2027-07-01..2027-08-31 mon-fri 08:00-15:00 lunch 12:00-12:30

A range includes both ends. A range with hours has to name weekdays, and a closed range may. It then covers only those weekdays. A single date names none. For a lasting change, let a range run to 9999-12-31.

The first of these that covers a day decides it:
1. A single date's line. It's taken exactly as written, even on a weekend, a holiday or a half day.
2. A closed range.
3. A range with hours, even on a weekday when the office is usually shut.
4. The weekly hours.

Under 3 and 4, holidays are still shut, and half days still close early.

Two lines for the same single date are refused, and so are two ranges with hours that both cover some date, even if they agree. Closed ranges may overlap anything. The office still needs weekly hours.

With thousands of dated lines, `due` answers a million starts in a second or two, however long the promise. Tens of thousands of ranges are slower to read if the latest come first: 30,000 that each name every weekday took ten seconds.

## Input that may be cut short
If the last line of the office's file or of the starts isn't blank and doesn't end with LF, it's read as usual, and that input gets one warning on standard error. A comment counts as a line.

    deadlines: office.txt: line 2: may be cut short, since it has no line ending
    deadlines: line 2: may be cut short, since it has no line ending

The first is for the office's file, in both commands, and the second is for the starts. Standard output and the exit code don't change, and an input that's refused gets only its refusal.

A cut between lines can't be seen, so an input that gets no warning may still be incomplete.

## Comparing the two methods
`compare` tries the starts that are within a minute of an opening or a closing, and the working minutes whose deadlines are. Lunch, half days and dated lines count too, and a holiday or a changed day also keeps its weekly openings and closings. It lists the first three disagreements for each cause, or all of them with `--all`. Other starts, such as those in the middle of a weekend, may disagree too, and aren't counted.

    $ tmp/main compare examples/office.txt --within 1h --from 2027-03-25 --to 2027-03-26
    Compared 30 starts. The methods disagree at 12.

    Deliberate change: a deadline at closing time no longer rolls over (1 start)
      start thu 2027-03-25 16:30  old tue 2027-03-30 09:00  new thu 2027-03-25 17:30

    Deliberate change: a deadline at the start of lunch no longer rolls over (1 start)
      start thu 2027-03-25 11:30  old thu 2027-03-25 13:30  new thu 2027-03-25 12:30

    Old fault: the old counter works through a holiday that it starts on (10 starts)
      start fri 2027-03-26 08:59  old fri 2027-03-26 10:00  new tue 2027-03-30 10:00
      start fri 2027-03-26 09:00  old fri 2027-03-26 10:00  new tue 2027-03-30 10:00
      start fri 2027-03-26 09:01  old fri 2027-03-26 10:01  new tue 2027-03-30 10:00
      and 7 more

The exit code is 1 if any disagreement is unexplained, and otherwise 0. Bad input exits with 2.

A year's comparison of a four-hour promise takes a tenth of a second. It takes longer for a longer promise, since the old counter still visits every minute.

## The cause of a disagreement
A cause is only named if it predicts the old deadline to the minute. With no dated lines, the first of these that fits gives the cause:
1. It's a deliberate change if the office shuts at the new deadline and next opens at the old one, which is called a rollover.
2. It's an old fault if the start is on a holiday or a half day, and working that day's usual hours gives the old deadline.
3. Anything else is unexplained.

The old counter knows nothing of dated lines. So in an office that has them, the cause depends on what it would be without them:
- A deliberate change stays one if they don't move its new deadline, and the office really shuts then. They may move the next opening.
- An old fault stays one, unless a single date's line opens the start's day and the new deadline has moved.
- An unexplained disagreement stays unexplained.
- Any other disagreement goes under `Office dates`. That can include a rollover, or the known fault on a day that a single date's line opens, but no other fault.

A deliberate change is listed under the stop that the office really makes. That's lunch if the office reopens that day. Otherwise it's a half day's closing on a half day that no single date's line decides, and closing time on any other day.

## What may surprise you
- One-off and moved bank holidays need dated lines, since the old routine doesn't know them. Without `2023-05-08 closed`, the office works on the coronation's bank holiday.
- Clock changes are ignored. Times are on the office's own clock, with no time zone, and every day has 24 hours.
- A range with hours leaves other weekdays alone. So a four-day week needs `2027-01-01..9999-12-31 fri closed` as well as `2027-01-01..9999-12-31 mon-thu 08:00-18:00`.
- An office that works weekends is shut on both a holiday and its substitute, and is open on Easter Sunday. With `mon-sun 09:00-17:00`, it's shut from 25 to 28 December 2027.
- After a lasting change of hours, `compare` may list no deliberate change, since the deadlines that moved go under `Office dates`. To see the deliberate changes, compare with the new hours as the weekly ones.

## What's proved
These hold for any hours, any dated lines, any list of holidays and half days, and any start and promise. Working minutes and seconds are defined by counting them one at a time.

**A day's hours**
- Deadlines count exactly the hours that each day has by the numbered list under "The office's own dates".
- A dated line never changes a day that it doesn't cover, and the order of the dated lines doesn't matter.

**Deadlines**
- The working minutes between a start and its deadline equal the minutes promised. If the start has seconds, that's exact to the second.
- A later start never gets an earlier deadline, and adding :00 to a start doesn't move its deadline.
- If the promised minutes run out just as the office shuts, that instant is the deadline.
- The office is always open just before a deadline, so none falls inside a break. A deadline is only on a holiday or in a closed range if a single date's line opens that day.
- Once the running totals are built, working out a deadline never crashes, and gives none only if the year 9999 ends first.

**What's read**
- Both commands use exactly the holidays and half days that the old routine lists for the years 1 to 9999.
- They use the hours and dated lines that the named file gives, and no others. No line of it is ignored, apart from blanks and comments.
- A line of that file is only refused if it's malformed, gives a weekday's hours or the half days' closing a second time, or clashes with an earlier dated line. Dated lines that clash are always refused.
- A start is accepted exactly when it's a real time in the years 1 to 9999, written as described above. A promise is accepted exactly when it's written as described and is within the program's limits. Both are read as written.

**`due`**
- Each line that isn't blank gets one line of output, in order, with its start and the deadline described above. Both have seconds exactly when the line does. Nothing else goes to standard output.
- As long as its output can be written, it only stops early if the input can't be read, or where "Printing deadlines" says that it does. It then exits with 2.
- A printed time has the right weekday, date and time of day, with a deadline at midnight as 24:00 or 24:00:00. Different deadlines are never printed alike.

**`compare`**
- On the days asked for, it tries every start within a minute of when the office opens or shuts, or would by its weekly hours. It also tries every working minute that falls due within a working minute of when the office shuts. No start is tried twice.
- The old counter is asked once about each start, with the weekly hours and the same promise. Its answer counts as a disagreement exactly when it differs from the new deadline.
- Each disagreement gets exactly the cause, and each deliberate change the stop, that "The cause of a disagreement" gives it.
- The report counts every disagreement under its cause. Which of them it lists, and whether it exits with 0 or 1, are as described above.
- Once the command line and the office's file are accepted, a comparison is only refused in two cases. One is that `--from` is before the year 1. The other is that a start at 23:59 on the `--to` day would fall due or roll over past the year 9999, with the dated lines or without them.

`stet prove` checks all of these, and `stet test --scripts` runs the tests. The proofs begin with what Stet's library returns for the command line, the office's file and each line of input, and with what the C module answers. They end at the lines that are handed to the library to print. Apart from working out a deadline, they're about runs that don't crash.

## What's only tested
- The C module is only tested, and so is the C that passes values to it and back. For all 9,999 years, a second version of the holiday rules is compared with the routine's list, with the days that the old counter skips, and with the length of the working year that `due` finds.
- Tests check that the old counter has no other fault, so that `compare` finds nothing unexplained.
- They check that `compare` tries no other starts, and how fast either command is.
- They check that an office with no weekly hours is refused with its own message, and that the first of several bad lines is the one named.
- They check that a weekday's hours or the half days' closing can't be given twice, even if the two lines agree. Lines that disagree are proved to be refused.
- The proofs take the limits on a promise and on lunch from the code, so those are only tested. A promise may be from one minute to 9,999 years. Lunch may be any length, if it begins after opening and ends before closing.
- Tests check the names of the options, that `--from` may be any day up to and including `--to`, and that a bad command line exits with 2.
- They check the warning that an input may be cut short, and when it's given.
- They check how the input is split into lines, and the wording of error messages and of each cause.

## What's checked at run time
- The program checks that the C module's answers are real dates and times, and that its holidays are in order and none is in the year 0. It crashes if they aren't.
- It checks that each start which `compare` tries has a deadline, once the last one is known to.
