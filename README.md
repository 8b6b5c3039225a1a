# The Failing Motel Clock

This program makes puzzles to print, about the clock on a motel sign. Some of the clock's bars have
burned out, and a dead bar looks just like an unlit one. From a few pictures of the clock, taken at
stated intervals, the reader works out the starting time and which bars are dead. The program also
makes each puzzle's key, and whole booklets with hints.

## What a puzzle looks like

These are the pictures in the easy puzzle of seed 1. The clock runs from 00:00 to 23:59.

      First look            37 minutes later      11 minutes later
           _         _           _         _           _     _   _
      | |  _  .   |  _|     | |  _  .   | |_|     | |  _  .   | | |
      |_| |_  .   | |_      |_|  _| .   |  _      |_|  _| .   | |_

A bar that glows in any picture works, so wherever it's dark, it's simply unlit. By that test, the
minute digits could read :12, :49 and :00, or else :42, :19 and :30. To choose between those, the
reader needs the *rollover*, which is the step from 59 minutes into the next hour. Here the hour
changes between the first two pictures, so the start was at :42. Only 02 and then 03 fit the hour
digits, and so the answer is 02:42.

The key gives this reasoning, restores each reading, and marks each bar as dead, working or
impossible to tell.

## Making a puzzle

Build the program, which takes a few minutes since it runs the proofs and tests. Then make the
puzzle above, and its key:

    stet release -o out/motel-clock
    out/motel-clock --seed 1 --level easy --out puzzle.svg
    out/motel-clock --seed 1 --level easy --key --out key.svg

Open either file in a browser to print it. It shrinks to fit one upright sheet of A4 or Letter.

Without `--seed` you get a random puzzle, and without `--level` a medium one. Both are printed on
the page, and `--key` needs the same two. Without `--out`, the SVG goes to standard output. A wrong
option exits with 2, and a failed save with 1.

| Level | Pictures | Each wait | Dead bars in each digit | Can't be read by themselves |
|-|-|-|-|-|
| easy | 3 | 3 to 45 minutes | 1 to 3 | the minutes |
| medium | 4 | 3 to 59 minutes | 2 to 4 | the minutes |
| hard | 4 | 3 to 150 minutes | 3 to 5 | the minutes, and the hour |

## Choosing the answer

    out/motel-clock --start 04:17 --seed 7 --out puzzle.svg
    out/motel-clock --start 04:17 --seed 7 --key --out key.svg

`--start HH:MM` makes a single puzzle whose first look is at that time. Another seed usually gives
another puzzle with the same answer. The sheet says "chosen start" but not the time, so keep a note
of it: the key needs the same `--start`, as well as the seed and level.

Not every time can be the answer. A leading 1 could always be a 0 with dead bars, so a puzzle that
starts from 10:00 to 19:59 has to go on until 20:00. For a few other times, no waits and dead bars
keep all the level's rules. These are refused with exit code 2, whatever the seed, and the message
names any levels that would work.

| Level | Times that can't be the answer |
|-|-|
| easy | 10:00 to 18:32, 18:35, 18:38, 18:39, 18:50 to 18:52, 18:55, and 22 or 28 past any hour |
| medium | 10:00 to 17:11, and 17:19 to 17:22 |
| hard | 10:00 to 12:31, 12:40, 13:19, 13:29 and 13:30 |

## Making a booklet

    out/motel-clock --booklet 12 --seed 7 --out puzzles.html
    out/motel-clock --booklet 12 --seed 7 --key --out keys.html

Each command saves one HTML file, and lists its puzzles in lines such as `3 easy seed 11`. A booklet
has 1 to 24 puzzles. It climbs through easy, medium and hard in equal shares, or with `--level`
keeps to one. Seeds are passed over so that no answer repeats and no two *half-hour puzzles* are
neighbours. In those, the minute digits also allow the start that's 30 minutes from the true one, as
they do above. Most medium puzzles are of that kind, so 24 medium ones can take half a minute.

Open each file in a browser and print it, upright on A4 or Letter. Every page takes one sheet, and
is black and grey for the photocopier. Turn off the browser's headers and footers if you don't want
them. The foot of every page gives the options that make the keys, even if the seed was a random
one.

The puzzles end with a page of hints, in two columns so that one can be covered. Hint 1 lists the
starting minutes that the minute digits allow, in ascending order. Hint 2 says how often the hour
has changed since the first look, as in "By look 4, the hour has changed 4 times." It takes the
earliest look at which hint 1's minutes wouldn't all give the same count. Midnight is a change like
any other.

Booklets from nearby seeds share most of their puzzles. For fresh ones, use the seed in the list's
last line, such as `next booklet: --seed 27`. That's the seed after the last puzzle's, or 0 after
the largest. An answer can still come up again in a later booklet.

## Keys to old printouts

The same options always make the same puzzle, with one exception. Earlier versions could show the
answer whole in the first picture, as for `--seed 887 --level easy`. Just those few options now make
another puzzle, and a booklet that tries such a seed goes by the new one. So print such a sheet or
booklet again before you use a new key with it.

## How far to trust it

The proofs cover what goes into a page. Passing your options to the proved code, and drawing its
results, are only tested.

**These things are proved.**
- The same bars are dead in every picture, and every other bar shows the true time. That moves on by
  exactly the stated waits, and the waits and the number of pictures keep to the level.
- The key calls a bar dead or working only if the pictures prove it, and says "can't tell" only if
  they'd be the same either way. Its readings are true, and so is its reasoning, which tries just
  the minutes that the minute digits allow.
- `--start` reads only HH:MM, and any puzzle that it makes has that answer.
- A booklet has as many puzzles as you asked for, each the ordinary one of its seed and level. No
  answer repeats, no half-hour puzzles are neighbours, and no seed is passed over for another
  reason. It's saved before it's listed.
- Hint 1 lists just the minutes that the minute digits allow, and the true one is never alone. Hint
  2 is true, and rules out one of them at the earliest look that can.

**Each puzzle is checked as it's made,** by checks that are proved to let no bad one through.
- Only one starting time fits, and more would if any picture were left out.
- It needs the rollover. The minute digits leave two to four minutes to try, one of which mixes up
  dead bars and unlit ones. At hard, the hour digits alone also fit a wrong hour.
- The first picture lacks a bar of the answer, though a later one may be whole. No digit is wholly
  dark, and no two pictures are alike.

A time "fits" if any number of dead bars would explain the pictures. A reader who knows the level's
limits, or who guesses the minute with the fewest dead bars, can often do without the rollover.

**These things are only tested.**
- The proofs take on trust which bars each time lights, and the table of levels. Tests check both,
  and how many bars are dead.
- Separate slow solvers read the pages back, and check the keys and the hints' wording. Other tests
  check that a puzzle gives nothing away, and that key k belongs to puzzle k.
- Chromium draws and prints sample pages, to show that they can be read and each fit one sheet. No
  other browser has been tried, and these tests are skipped without it. A second pass in a wide font
  needs DejaVu.
- Nothing proves that a search ends, or that `--start` refuses just the times above. Tests try the
  hardest times, and slow/every_start.py, which is run by hand, tries them all.
- Sample seeds are pinned to the puzzles that they've always made. Tests also cover the command
  line, a booklet's share of levels and its next seed, and that a crash leaves no half-written
  booklet.

## Changing the program

A change has to pass `stet prove --thorough` and `stet test --thorough --scripts`, and keep the
rules in NOTES.md. Start reading at src/puzzle.stet, which says what a puzzle is. In the code, a
picture or a look is always a *glimpse*, and the hour's changing is a *rollover*. A function whose
name ends in `_spec` states a rule for the proofs, and the one without that ending is the code that
decides it.
