# Reviews

## 2027-01-06: independent review

### What was tried
- `due` against a separate minute-by-minute model, at six million starts in 300 random offices, mostly around Christmas, Easter and the end of February. Every deadline matched. In those offices `compare` left nothing unexplained, and listed each rollover that the model found from a working minute of an ordinary day.
- The first and last days of the calendar, bad dates and promises, a byte-order mark, text that isn't UTF-8, a 200 MB line, links, pipes, a folder, closed input, a full disk, and the program's own output as its input.
- Comparing 400 years took 10 seconds, and a year with a promise of 2,000 hours took 6.
- Small slips in the code, to see which of them the claims permit.

### One bug, now fixed
**A comment could hide a day's hours.** The office's file was `mon-fri 09:00-17:00 # weekdays`, a CR with no LF, and `sat 09:00-12:00`. An editor shows two lines, so an hour from 2027-01-08 16:30 is due on Saturday at 09:30. The program printed Monday at 09:30, with no warning. It now refuses a line that has a CR, or another of Unicode's line breaks, inside it.

### What the claims permitted, and now don't
The code did none of these.
- Losing a start before `due` saw it, or refusing a good command.
- Calling the old counter's known fault unexplained.
- Never trying a start on a holiday, which would hide that fault.

### For the owner to decide
These were tried, and left as they are. The owner has since settled them: the office's file can now list the days in 1, and the rest stay.
1. **One-off and moved holidays are worked.** With examples/office.txt, an hour from 2023-05-05 15:30 falls due on 8 May, the coronation's bank holiday. In 2022 it skips 30 May, which was worked, and works 2 June, which wasn't. Both methods use the old routine, as SPEC.md asks, so `compare` can't show this. The alternative is to list such days in the office's file.
2. **`compare` can report no disagreement on days that have many.** With that office, `--within 7h30m --from 2027-01-09 --to 2027-01-10` prints "Compared 0 starts. The methods disagree at 0." Yet every start of that weekend is due at Monday's closing, which the old counter rolls over. The alternative is to report each closed stretch as a range.
3. **Clock changes are ignored.** In an office that's always open, an hour from 2027-03-28 00:30 is due at 01:30, a time that British clocks skip. It only matters to an office that's open in the early hours of Sunday. The alternative is a time zone in the office's file.
4. **A deadline at the start of lunch stays there.** An hour from 11:30 is due at 12:30, where the old counter said 13:30. SPEC.md only asks for that at closing time. The alternative is to keep the rollover at lunch.

## 2027-01-06: second review, after dated lines and seconds

No bug was found.

### What was tried
- `due` against a separate model with its own holiday rules, at 2.3 million starts in 1,400 random offices with shuffled dated lines. The starts mixed both forms, and included the seconds around each opening and closing, at Christmas, Easter, the end of February and both ends of the calendar. Every answer matched, and all 183 files with clashing lines were refused.
- `compare --all` in nearly all of those offices. Its 73,000 disagreements had the model's two deadlines and heading, and none was missed at a start that it promises to try.
- Bad seconds, fractions and time zones, the seconds around midnight, dated lines cut short, byte-order marks, CR endings, links, pipes, a start that arrives in pieces, the office's file replaced during a run, and the program's own output as its input. A full disk gives a message and exit code 101.
- A million starts with seconds took 1 to 1.5 seconds, even with 100,000 single dates or 30,000 nested closures. With README.md's 30,000 ranges, latest first, they took ten. Comparing the years 1 to 9999 took 137 seconds, and left nothing unexplained.
- Three slips, in a scratch copy: refusing a lunch of over an hour, a promise of over 168 hours, and a comparison of a single day. Every claim was still proved, so README.md now lists those limits as only tested. The committed code has none of these slips.

### For the owner to decide
These follow the tickets or NOTES.md, but could surprise a user. Each has `mon-fri 09:00-17:00` and a promise of four hours, unless it says otherwise.
1. **One second can move a deadline by days.** 2027-03-25 13:00:00 is due at 17:00:00 that day, and 13:00:01 is due after Easter, on 30 March at 09:00:01. Seconds before opening are dropped, so 08:59:30 is due at 13:00:00. These are the two open questions in NOTES.md. Always carrying the seconds over would break SPEC.md's rule of exact working time.
2. **A list that's cut short can lose its last seconds with no warning.** If `2027-03-25 13:00:01` is cut after its minutes, it's a valid start, and is due five days earlier. The answer does show the start that was read. The alternative is to refuse a last line that has no line ending.
3. **A move to a four-day week leaves Friday open.** With `2027-01-01..9999-12-31 mon-thu 08:00-18:00`, a start at 2027-01-07 16:00 is due on Friday at 11:00. The office also needs `2027-01-01..9999-12-31 fri closed`. The alternative is for a range with hours to shut the weekdays that it leaves out.
4. **`Office dates` can hide the old counter's known fault.** Comparing one hour on Good Friday, 2027-03-26, lists four starts under `Old fault`. With the `mon-thu` line in 3 they're under `Office dates`, and the fault isn't mentioned, though the old counter still works that holiday. The alternative is to keep them under the fault.
5. **A rollover can be named for a closing that doesn't happen.** With `2027-01-06 09:00-18:00`, that day's 13:00 is due at 17:00. `compare` calls that "a deadline at closing time", though the office is open for another hour. The alternative is to list it under `Office dates`.

## 2027-01-07: third review, where the second didn't look

No bug was found.

### What was tried
- `due` at every minute of a week, against a list of working minutes, in 679 offices with extreme hours: one-minute days, openings at 00:00, closings at 24:00, lunches that last all day, and half days that close at 00:00 or 24:00. A third of the promises ran for over a month, and some for years. All 6.8 million answers matched. The model took its holidays from the old routine.
- `compare --all` in those offices, against the old counter called directly. All 19,779 disagreements had the right deadlines and cause, and two halves of a week always added up to the whole.
- The old counter at every minute of that week, in 450 of them, to see what `compare`'s choice of starts misses. Nothing was unexplained. A cause went unlisted only once: the known fault, at a single start on a closed date whose other starts were under `Office dates`.
- Five new faults, each put into the old counter in a scratch copy. The built program listed every one as unexplained and exited with 1, with and without a lasting change of hours.
- The C module's process killed or paused, and the program interrupted, during a comparison. A pause left the report the same, and the rest gave no report and a failing exit code. A century's comparison was also the same on one core, and in 16 copies at once.
- `due` fed a line at a time, which it answers at once, and through non-blocking pipes. Twenty million starts took 14 seconds and 26 MB.
- Swapped files, repeated options (the last one wins), the office's file on standard input, the program reached by a link or without main.foreign, and an office's file cut at every byte.
- Ranges listed latest first take four times as long for twice as many: 10,000 took a second, and 60,000 took 36. README.md warns of this.

### For the owner to decide
These follow the tickets or NOTES.md, but could surprise a user.
1. **An office's file that's cut short can still be accepted.** If examples/office.txt ends after `mon-thu 09:00-17:30`, lunch and Friday are lost. Four hours from 2027-01-06 09:15 is then due at 13:15, and not 14:15, with no warning. Unlike a start that's cut short, nothing in the answer shows what was read. Refusing a last line that has no line ending would catch a cut inside a line, though not one between lines.
2. **An office that works weekends loses a holiday and its substitute.** With `mon-sun 09:00-17:00`, four hours from 2027-12-24 11:00 is due on the 29th, since the 25th to the 28th are all shut. Yet it works on Easter Sunday: four hours from 2027-03-27 16:00 is due on the 28th at 12:00. Those are the old routine's days, and single dates can change them. The alternative is to say so in README.md.
3. **After a lasting change of hours, `compare` can list no deliberate change at all.** With `mon-fri 09:00-17:00` and `2027-01-01..9999-12-31 mon-fri 08:00-16:00`, comparing one hour over 2027 puts all 2,580 disagreements under `Office dates`. Neither the rollover nor the known fault is mentioned. To see them, compare with a file whose weekly hours are the new ones.
