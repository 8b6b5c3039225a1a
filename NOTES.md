# Notes

## Rules that must always hold
1. The same bars are dead in every picture, and every other bar shows the true time.
2. From one picture to the next, the time moves on by exactly the stated minutes, even past midnight.
3. Only one starting time fits the pictures, whichever bars I suppose to be dead.
4. The key calls a bar dead only if the pictures prove it, and it misses none that they do prove.
5. I can't do without the rollover. The minutes roll over between two pictures, and the minute
   digits alone also fit a wrong time, at which I'd mix up dead bars and unlit ones.
6. The puzzle sheet gives nothing away: a dead bar looks just like an unlit one.
7. A puzzle's seed and level, with its `--start` if it had one, always give me the same puzzle, and
   the key that belongs to it. README.md gives the one exception, which was made for rule 12.
8. No two puzzles in a booklet have the same answer, and no two half-hour puzzles are neighbours.
9. Key number k belongs to puzzle number k, and both match the single pages of that seed and level.
10. Every hint is true, and the hints are the only part of any answer in a puzzle booklet, even
    unseen in its source.
11. When I get a puzzle with `--start`, its answer is the time that I gave.
12. The first picture never shows the answer with no bar missing.
13. Hint 2 always rules out at least one of hint 1's minutes.

## Other rules that a user would notice
- The clock is a 24-hour one, from 00:00 to 23:59, with a leading zero.
- The rollover is the carry from 59 minutes into the next hour. A puzzle needn't pass midnight.
- The reader has only the printed pages, not the levels' limits. One who knew those could often
  rule out a wrong minute by counting dead bars.
- Every picture is needed: without any one of them, more than one starting time fits.
- No digit is ever wholly dark, and no two pictures look the same.
- The minute digits alone leave two to four starting minutes to try.
- The key may show fewer dead bars in a digit than the level has, or none, since no picture calls
  for the rest.
- Any wait is at least 3 minutes.
- `--start` takes two digits, a colon and two digits, from 00:00 to 23:59, and can't go with
  `--booklet`. Anything else exits with 2 and writes no page.
- A time that its level can't have is refused, and isn't let in by longer waits or a printed clue. It
  writes no page either, and leaves any old file as it was.
- A booklet's first puzzle has the booklet's seed. Each later place tries the seeds after the last
  one taken, in order and at its own level, and takes the first that keeps rule 8. After the largest
  seed comes 0.
- A half-hour puzzle is one whose minute digits also allow the starting minute 30 away from the true
  one.
- When a booklet climbs through the levels, one puzzle left over goes to easy, and a second to
  medium.
- Hint 2 says that the hour "has not changed", or "has changed" "once", "twice", "3 times" and so on.
- Every page of a booklet gives the booklet's seed, count and any level asked for.
- Each page of a booklet takes exactly one sheet of A4 or Letter, in black and grey on white. Glowing
  bars are solid black, and dark ones are faint outlines. A key's four kinds of bar differ by pattern
  or outline.
- A booklet that's refused, or can't be saved, prints no list and leaves no half-written file.
