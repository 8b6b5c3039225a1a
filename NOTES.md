# Notes

## Rules that must always hold
1. The same bars are dead in every picture, and every other bar shows the true time.
2. From one picture to the next, the time moves on by exactly the stated minutes, even past
   midnight.
3. Only one starting time fits the pictures, whichever bars I suppose to be dead. If I chose a time
   with `--start`, it's that one.
4. The key calls a bar dead only if the pictures prove it, and it misses none that they do prove.
5. I can't do without the rollover. The minutes roll over between two pictures, and the minute
   digits alone also fit a wrong time, at which I'd mix up dead bars and unlit ones.
6. A puzzle gives nothing away. A dead bar looks just like an unlit one, and the first picture never
   shows the answer with no bar missing. In a puzzle booklet, the hints are the only part of any
   answer, even unseen in its source.
7. A puzzle's seed and level, with its `--start` if it had one, always give me the same puzzle, and
   the key that belongs to it. In a booklet, puzzle number k and key number k both match the single
   pages of one seed and level. README.md gives the one exception, which was made for rule 6.
8. No two puzzles in a booklet have the same answer, and no two half-hour puzzles are neighbours.
9. Every hint is true, and hint 2 always rules out at least one of hint 1's minutes.

## Other rules that a user would notice
- Every puzzle has a rollover, but it needn't pass midnight.
- The key may show fewer dead bars in a digit than the level has, or none, since no picture calls
  for the rest.
- `--start` can't go with `--booklet`.
- A run that's refused writes no page, and leaves any old file as it was. A booklet that's refused,
  or can't be saved, prints no list and leaves no half-written file.
- A booklet's first puzzle has the booklet's seed. Each later place tries the seeds after the last
  one taken, in order and at its own level, and takes the first that keeps rule 8. After the largest
  seed comes 0.
- When a booklet climbs through the levels, one puzzle left over goes to easy, and a second to
  medium.
- Hint 2 says that the hour "has not changed", or "has changed" "once", "twice", "3 times" and so
  on.
- In a booklet, glowing bars are solid black, and dark ones are faint outlines. A key's four kinds
  of bar differ by pattern or outline.
