# Notes

## Open questions about the spec
- **What does "must use the rollover of minutes and hours" demand?** It's taken to mean that the
  minute digits can't be read by themselves, and that only the carry from 59 minutes into the next
  hour settles them (rule 5). It isn't taken to mean that every puzzle passes midnight, since a
  reader who knew that would nearly know the hour. From 7% (easy) to 18% (hard) do pass it.
- **Must the rollover be needed even by a reader who knows the levels?** It's taken that a reader
  has only the sheet, which doesn't say how many bars are dead. One who knows README.md's limits
  can rule out every wrong minute by counting dead bars, in 58% of easy puzzles and 25% of the
  others. Refusing those would give many seeds a new puzzle, against rule 7.
- **Is it a 12-hour or a 24-hour clock?** It's taken to run from 00:00 to 23:59, with a leading
  zero. Without AM and PM, a 12-hour clock would always leave two starting times.

## Rules that must always hold
1. The same bars are dead in every picture, and every other bar shows the true time.
2. From one picture to the next, the time moves on by exactly the stated minutes, even past midnight.
3. Only one starting time fits the pictures, whichever bars I suppose to be dead.
4. The key calls a bar dead only if the pictures prove it, and it misses none that they do prove.
5. I can't do without the rollover. The minutes roll over between two pictures, and the minute
   digits alone also fit a wrong time, at which I'd mix up dead bars and unlit ones.
6. The puzzle sheet gives nothing away: a dead bar looks just like an unlit one.
7. A puzzle's seed and level always give me the same puzzle, and the key that belongs to it.

## Other rules that a user would notice
- Every picture is needed: without any one of them, more than one starting time fits.
- No digit is ever wholly dark, and no two pictures look the same.
- The minute digits alone leave two to four starting minutes to try.
- The key may show fewer dead bars in a digit than the level has, or none, since no picture calls
  for the rest.
- Any wait is at least 3 minutes.
- No puzzle both starts and ends between 10:00 and 19:59. A leading 1 could always be a 0 with dead
  bars, so two starting times would fit.
