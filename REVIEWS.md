# Reviews

## 2027-01-06: independent review

### What was tried
- `due` against a separate minute-by-minute model, at six million starts in 300 random offices, mostly around Christmas, Easter and the end of February. Every deadline matched. In those offices `compare` left nothing unexplained, and listed each rollover that the model found from a working minute of an ordinary day.
- The first and last days of the calendar, bad dates and promises, a byte-order mark, text that isn't UTF-8, a 200 MB line, links, pipes, a folder, closed input, a full disk, and the program's own output as its input.
- Comparing 400 years took 10 seconds, and a year with a promise of 2,000 hours took 6.
- Small slips in the code, to see which of them the claims permit.

### One bug, now fixed
**A comment could hide a day's hours.** The office's file was `mon-fri 09:00-17:00 # weekdays`, a CR with no LF, and `sat 09:00-12:00`. An editor shows two lines, so an hour from 2027-01-08 16:30 is due on Saturday at 09:30. The program printed Monday at 09:30, with no warning. It now refuses a line that has a CR, or another of Unicode's line breaks, inside it.

### What the claims permitted, and now don't
The code did none of these.
- Losing a start before `due` saw it, or refusing a good command.
- Calling the old counter's known fault unexplained.
- Never trying a start on a holiday, which would hide that fault.

### For the owner to decide
These were tried, and left as they are. The owner has since settled them: the office's file can now list the days in 1, and the rest stay.
1. **One-off and moved holidays are worked.** With examples/office.txt, an hour from 2023-05-05 15:30 falls due on 8 May, the coronation's bank holiday. In 2022 it skips 30 May, which was worked, and works 2 June, which wasn't. Both methods use the old routine, as SPEC.md asks, so `compare` can't show this. The alternative is to list such days in the office's file.
2. **`compare` can report no disagreement on days that have many.** With that office, `--within 7h30m --from 2027-01-09 --to 2027-01-10` prints "Compared 0 starts. The methods disagree at 0." Yet every start of that weekend is due at Monday's closing, which the old counter rolls over. The alternative is to report each closed stretch as a range.
3. **Clock changes are ignored.** In an office that's always open, an hour from 2027-03-28 00:30 is due at 01:30, a time that British clocks skip. It only matters to an office that's open in the early hours of Sunday. The alternative is a time zone in the office's file.
4. **A deadline at the start of lunch stays there.** An hour from 11:30 is due at 12:30, where the old counter said 13:30. SPEC.md only asks for that at closing time. The alternative is to keep the rollover at lunch.
