# The Failing Motel Clock

Makes puzzles about the clock on a motel sign, some of whose bars have burned out. A puzzle is an
SVG page with a few glimpses of the clock, at stated intervals. The reader works out the starting
time and the dead bars, which can't be done without following the minutes as they roll over into
the hour. The key gives the reasoning, restores each reading, and marks each bar as dead, working
or impossible to tell. It also makes booklets to print, with hints.

## Running it

    stet release -o out/motel-clock

    out/motel-clock --seed 7 --level easy --out puzzle.svg
    out/motel-clock --seed 7 --level easy --key --out key.svg
    out/motel-clock > surprise.svg

Without `--seed` it makes a random puzzle, and without `--level` a medium one. Both are printed on
the page, and `--key` needs the same two: without `--level`, it draws the key to that seed's medium
puzzle. A wrong option exits with 2, and a failed save with 1.

To print a puzzle or a key, open it in a browser. It shrinks to fit one upright sheet of A4 or Letter.

| Level | Pictures | Longest wait | Dead bars in each digit | Can't be read by themselves |
|-|-|-|-|-|
| easy | 3 | 45 minutes | 1 to 3 | the minutes |
| medium | 4 | 59 minutes | 2 to 4 | the minutes |
| hard | 4 | 150 minutes | 3 to 5 | the minutes, and the hour |

The first picture always lacks at least one bar of the answer, though a later one may be whole.

The same options always make the same puzzle, with one exception. Earlier versions could show the
answer whole in the first picture, as for `--seed 887 --level easy`. Just those few options now make
another puzzle, with its own key, and a booklet that tries such a seed goes by the new puzzle. So
print such a sheet or booklet again before you use a new key with it.

## Choosing the answer

    out/motel-clock --start 04:17 --seed 7 --out puzzle.svg
    out/motel-clock --start 04:17 --seed 7 --key --out key.svg

`--start HH:MM` makes a single puzzle whose first look is at that time. Another seed usually gives
another puzzle with the same answer. The sheet says "chosen start" but not the time, so keep a note
of it: the key needs the same `--start`, as well as the seed and level.

Not every time can be the answer to a puzzle. A leading 1 could always be a 0 with dead bars, so a
puzzle that starts at 10:00 or later has to go on until 20:00. For a few other times, no waits and
dead bars keep all the level's rules. These are refused with exit code 2, whatever the seed, and the
message names any levels that would work. Hard has the most answers, and no level has those that it
lacks.

| Level | Times that can't be the answer |
|-|-|
| easy | 10:00 to 18:32, 18:35, 18:38, 18:39, 18:50 to 18:52, 18:55, and 22 or 28 past any hour |
| medium | 10:00 to 17:11, and 17:19 to 17:22 |
| hard | 10:00 to 12:31, 12:40, 13:19, 13:29 and 13:30 |

## Making and printing a booklet

    out/motel-clock --booklet 12 --seed 7 --out puzzles.html
    out/motel-clock --booklet 12 --seed 7 --key --out keys.html

Each saves one HTML file, and lists its puzzles in lines such as `3 medium seed 11`. A booklet has
1 to 24 puzzles. It climbs through easy, medium and hard in equal shares, or with `--level` keeps to
one. Seeds are passed over so that no answer repeats and no two half-hour puzzles are neighbours.
Most medium puzzles are of that kind, so 24 medium ones can take half a minute.

Booklets from nearby seeds share puzzles: `--booklet 12` has 11 of the same with seeds 7 and 8. To
get fresh ones, use the seed in the list's last line, such as `next booklet: --seed 27`. That's the
seed after the last puzzle's, or 0 after the largest. An answer can still come up again in a later
booklet.

Open each file in a browser and print it, upright on A4 or Letter. Every page takes one sheet, and
is black and grey for the photocopier. Turn off the browser's headers and footers if you don't want
them. The puzzles end with a page of hints, in two columns so that one can be covered. The foot of
every page gives the options that make the keys, even if the seed was a random one.

Hint 1 lists the starting minutes that the minute digits allow. Hint 2 says how often the hour has
changed since the first look, as in "By look 4, the hour has changed 4 times." It takes the earliest
look at which hint 1's minutes wouldn't all give the same count. Midnight is a change like any other.

## How far to trust it

**Proved,** of every puzzle that's handed to the drawing code:
- The same bars are dead in every picture, and every other bar shows the true time.
- The time moves on by exactly the stated waits, as a clock ticks, including past midnight.
- There are as many pictures as the level says, and each wait is from 3 minutes to its longest.

**Checked for each puzzle as it's made, by checks that are proved** to let no bad one through:
- No other starting time fits, whichever bars are supposed to be dead.
- The first picture lacks at least one bar of the true starting time.
- It needs the rollover. The hour changes between two pictures, and the minute digits alone also fit
  a wrong minute, at which a dead bar and an unlit one get mixed up. Every such minute would change
  the hour at the wrong point, which is what rules it out.
- Without any one picture, a wrong starting time fits.
- No digit is wholly dark, no two pictures are alike, and the minute digits leave two to four
  starting minutes to try.
- At hard, the hour digits alone fit a wrong hour.

A wrong time "fits" if some dead bars would explain the pictures, however many that takes. A reader
who knows how many a level allows can often find the minute by counting them, without the rollover.

**Proved,** of what the key is given to draw:
- It calls a bar dead, or working, only if every explanation of the pictures agrees. It says "can't
  tell" only if the pictures would be the same either way.
- A restored reading fills in just the bars of the true time. Those that glow in that picture are
  marked working, and the rest dead.
- The reasoning tries each minute that the minute digits allow, once, and no other. Each step, such
  as "(H+2):15", is that minute moved on by the time that has passed. "No hour fits." and "Only
  H = 05 fits." are true whichever bars are supposed to be dead.

**Proved,** of the puzzles that are chosen for a booklet:
- There are as many as were asked for, and each is the ordinary puzzle of its seed and level. The
  first has the booklet's seed, and all have any level that was asked for.
- No two have the same answer, and no two half-hour puzzles are neighbours. A seed is only passed
  over if its puzzle would break one of those rules. (In a half-hour puzzle, the minute digits also
  allow a start that's 30 minutes from the true one.)
- The first hint's minutes are just those that the minute digits allow, ascending. The true one is
  among them, and never alone.
- Every puzzle has a second hint. Its count of the hour's changes is true, and rules out at least one
  of the first hint's minutes. No earlier look's count would rule out any.
- The list of puzzles isn't printed until the booklet has been saved.

**Proved,** of `--start`:
- Only HH:MM, from 00:00 to 23:59, is read as a time, and each is read correctly.
- A puzzle that's made for a chosen time has that time as its answer. That you get a puzzle whenever
  the level has one is only tested.
- A time from 10:00 to 19:59 can only be the answer to a puzzle that goes on until 20:00 or later.

**Where the proofs stop.** They take on trust which bars each time lights, and that the program's
table of levels is the one above. They don't cover passing your options to the proved code, or
drawing its results: the pictures, the waits, the key and the hints as they appear on the page. Nor
do they show that the search for a puzzle, or for a booklet's next one, ever ends.

**Only tested:**
- Which bars each time lights, and how it's written, for all 1,440 times.
- The pages. The tests read the SVG back by where each bar is drawn, solve it with a separate slow
  solver, and compare that with the key, its reasoning and its legend. They also check that the
  stylesheet's colors can be told apart.
- What a reader sees. test/browser.py has Chromium draw six puzzles and their keys, solves each
  from the pixels, reads its key by the legend, and checks that no text is cut off. It does that
  again in DejaVu, a wide font that stands in for missing ones. It needs Chromium, and DejaVu for
  the second half, and is skipped without them.
- A single page on paper. test/single_sheet.py has Chromium print a puzzle and a key of every height,
  on A4 and Letter, and checks that each is whole on one sheet. It's skipped without Chromium.
- That the sheet gives nothing away: two sheets differ only in their captions, their waits and which
  bars glow.
- That a seed still makes the puzzle that was printed, in its waits and every bar, for 20 seeds at
  each level, with and without `--start`. The compiler checks that the searches and the drawing use
  no clock, file or outside randomness.
- That the time given to `--start` reaches the search, and that just the times listed under
  "Choosing the answer" are refused. test/chosen.py tries the hardest ones, and solves each sheet.
  slow/every_start.py, which is run by hand, does that for all 1,440 times at each level. The
  slowest take about a second.
- A booklet's pages: that puzzle k and key k hold the single pages of one seed and level, how the
  hints are worded, and that two puzzle booklets differ only in their seeds, waits, glowing bars and
  hints. Also how the levels are shared out, and that a crash or a failing disk leaves no half file.
- The list's last line, and that the booklet it leads to has none of this one's seeds.
- A booklet on paper. test/paper.py has Chromium print three booklets and their keys on A4 and
  Letter, and counts the sheets. It solves each page from a black and white copy, and checks its key
  and hints, and that no text is cut off. It too runs again in DejaVu, and is skipped without them.
  No other browser has been tried.
- The table of levels, how many bars are dead in each digit, the command line, and that the search
  ends, which usually takes under a fifth of a second.
