# The Failing Motel Clock

Makes puzzles about the clock on a motel sign, some of whose bars have burned out. A puzzle is an
SVG page with a few glimpses of the clock, at stated intervals. The reader works out the starting
time and the dead bars, which can't be done without following the minutes as they roll over into
the hour. The key gives the reasoning, restores each reading, and marks each bar as dead, working
or impossible to tell.

## Running it

    stet release -o out/motel-clock

    out/motel-clock --seed 7 --level easy --out puzzle.svg
    out/motel-clock --seed 7 --level easy --key --out key.svg
    out/motel-clock > surprise.svg

Without `--seed` it makes a random puzzle, and without `--level` a medium one. Both are printed on
the page, and `--key` needs the same two. A wrong option exits with 2, and a failed save with 1.

| Level | Pictures | Longest wait | Dead bars in each digit | Can't be read by themselves |
|-|-|-|-|-|
| easy | 3 | 45 minutes | 1 to 3 | the minutes |
| medium | 4 | 59 minutes | 2 to 4 | the minutes |
| hard | 4 | 150 minutes | 3 to 5 | the minutes, and the hour |

## How far to trust it

**Proved,** of the puzzle that's handed to the drawing code:
- The same bars are dead in every picture, and every other bar shows the true time.
- The time moves on by exactly the stated waits, as a clock ticks, including past midnight.
- No other starting time fits, whichever bars are supposed to be dead. The search checks this for
  each puzzle, and the check is proved to miss no rival.
- The key calls a bar dead, or working, only if every explanation of the pictures agrees. It says
  "can't tell" only if the pictures would be the same either way.
- The bars that the key fills in for a restored reading are just those of the true time.

**Checked for each puzzle as it's made,** by code that's only tested: that it needs the rollover,
that it needs every picture, and that a hard one hides its hour.

**Only tested:** which bars each time lights (for all 1,440 times), the SVG itself, the key's
written reasoning, the command line, and that the search ends, which usually takes under a tenth of
a second. The tests read the SVG back by where each bar is drawn, solve it with a separate slow
solver, and compare that with the key.
