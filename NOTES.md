# Notes

## Open questions
- **Whose holidays?** SPEC.md doesn't say. The old module has today's rules for bank holidays in England and Wales, with 24 and 31 December as half days. It applies them to every year, and knows no one-off or moved holidays. So a reply can fall due on one, such as 8 May 2023.
- **Does a deadline at the start of lunch stay there too?** SPEC.md only speaks of closing time. It stays, as it does when a half day closes, and both are listed as deliberate changes.
- **What else does the old counter get wrong?** SPEC.md names only the rollover, but asks for causes. So the old module was written with one fault for the comparison to find: it treats the day that it starts on as an ordinary day, even if that's a holiday or a half day.
- **Should `compare` count every start that disagrees?** SPEC.md asks for those around each opening and closing, so it counts only those. A weekend by itself reports none, even with a promise for which all of its starts disagree.

## Rules that must always hold
1. The working minutes between my start and my deadline are exactly the minutes that I was promised.
2. Starting later never gets me an earlier deadline.
3. A deadline that lands exactly at closing time stays on that day.
4. Nothing falls due on a holiday, or while the office has been shut.
5. The old module's routine decides which days are holidays, for both methods.
6. Every disagreement that the comparison meets is reported, and only the old rollover is ever passed as a deliberate change.
7. `due` answers or refuses every line that isn't blank, and the deadline that it prints is mine.
8. The office's hours are the ones in its file.

## Other rules
- Times are on the office's own clock. There are no time zones, and every day has 24 hours.
- Dates run from the year 1 to 9999. A deadline after that is refused, and so is a comparison whose last deadline would roll over past it.
- A promise is at least one minute.
- A start outside working time counts from the next opening.
- A start is a time from 00:00 to 23:59, and may have a T after its date. A deadline at midnight is printed as 24:00 of the day that ends.
- A day has one opening and at most one lunch, and closes by 24:00. An office that never opens is refused.
- A half day never opens the office for longer than usual, and is a day off if it closes before the usual opening.
- `due` skips lines that are empty or only ASCII whitespace, and ignores that around a start. It stops at the first line that it can't answer, after printing the earlier ones.
- `compare` counts only the starts that it tries. The starts in the middle of a night or a holiday aren't tried, and may disagree for the same causes.
- An old fault is reported, but doesn't change the exit code. A start that meets both the fault and a rollover is listed under the fault.
- In the office's file, `#` begins a comment. Giving a day's hours or the half days' closing twice is refused, even if they're the same.
- The office's lines end with LF or CR LF. A line with another kind of break inside it, such as CR alone, is refused, since a comment could hide the hours that follow.
