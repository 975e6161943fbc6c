# Notes

## Open questions
- **Whose holidays?** SPEC.md doesn't say. The old module has today's rules for bank holidays in England and Wales, with 24 and 31 December as half days. It applies them to every year, and knows no one-off holidays.
- **Does a deadline at the start of lunch stay there too?** SPEC.md only speaks of closing time. It stays, as it does when a half day closes, and both are listed as deliberate changes.
- **What else does the old counter get wrong?** SPEC.md names only the rollover, but asks for causes. So the old module was written with one fault for the comparison to find: it treats the day that it starts on as an ordinary day, even if that's a holiday or a half day.

## Rules that must always hold
1. The working minutes between my start and my deadline are exactly the minutes that I was promised.
2. Starting later never gets me an earlier deadline.
3. A deadline that lands exactly at closing time stays on that day.
4. Nothing falls due on a holiday, or while the office has been shut.
5. The old module's routine decides which days are holidays, for both methods.
6. Every disagreement that the comparison meets is reported, and only the old rollover is ever passed as a deliberate change.
