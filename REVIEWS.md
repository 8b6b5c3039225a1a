# Reviews

## 2027-01-09, after `--start` was added

**No bug found.**

### What I tried
- `--start` with all 1,440 times, at each level and with three seeds, and 900 ordinary puzzles. A
  solver of my own read each sheet and key, and checked the answer, the level's rules, the reasoning
  and every bar. All were right. The slowest run took 1.3 s.
- An exhaustive search of my own, for a puzzle at any refused time. It found none, so no time is
  refused needlessly, and README.md's table of them is right.
- 20 booklets and their keys, of 1 to 24 puzzles, some running past the largest seed. The hints,
  lists and keys matched the single pages. The slowest, 24 medium ones, took 20 s on a busy machine.
- 126 pages, and a booklet and its keys, without `--start`. They were byte for byte what the program
  made before it had that option.
- Malformed times, odd seeds, and repeated or clashing options. Saving through links, to a pipe, a
  folder and a full device, and from four runs at once. A refused time left the old file as it was.
- A sheet and its key in Chromium, past midnight and with the largest seed.

### For the owner to decide
These follow the rules in NOTES.md or README.md, but could hurt a user.

1. **Many lock codes can't be had.** `--start 12:00` exits with 2 at every level, as do 155 other
   times. Easy refuses 550, and medium 436. This is the open question in NOTES.md.
2. **A reader who knows the level's limits can often skip the rollover.** The sheet names its level,
   and README.md says how many bars are dead in each digit. `--seed 1000 --level easy` leaves :06 and
   :46 to try, but :06 needs four dead bars in one digit, and easy has three at most. NOTES.md says
   "sometimes". Counting like that settled the minute in 64% of 300 easy puzzles, 25% of medium and
   23% of hard ones. With `--start` it was 62%, 49% and 27%. The answer is the same either way.
3. **A mistyped `--start` gives another puzzle's key, under the right caption.** The keys from
   `--seed 7 --key` with `--start 04:17` and with `--start 04:18` are both headed "Key · seed 7 ·
   medium · chosen start". Only the pictures and waits show which belongs to the sheet, and nothing
   on the sheet lets a setter who has lost the time make its key, short of solving it.
4. **For a few times, two teams can get the same puzzle.** `--start 17:26` makes the same one with
   seeds 1 and 5, and 20 different ones in seeds 1 to 30. All 30 have the same waits, as they do for
   17:12, 17:14, 17:25 and 17:28 at medium, 00:26 at easy, 12:32 at hard, and some others.
5. **Booklets from nearby seeds are nearly the same.** `--booklet 12` with seeds 7 and 8 differs only
   in puzzle 1, so a setter who adds one to the seed for next week's booklet repeats 11 puzzles.

## 2027-01-09, a second look

**No bug found.** The five points above are still open.

### What I tried
- The release build, with 3,000 ordinary puzzles at each level and every `--start` at one seed. Each
  had just one answer, by a solver of my own, and the slowest took 1.1 s. Then I looked in them for
  ways to guess: an undamaged picture, no dead bar to find, the fewest dead bars, and the true
  minute's place in hint 1. Each has a dead bar to find, and the place gives little or nothing away.
- 7,000 more easy seeds and 28,200 easy runs with `--start`, for an undamaged first picture.
- 80 runs with no seed, each made again from the seed in its caption. 48 pages from both builds, and
  on one core with another locale and time zone. All matched byte for byte.
- 100 booklets of 24 medium puzzles, the slowest kind. Half took over the quarter of a minute that
  README.md gives. The slowest, from seed 96095, takes 25 s on an idle machine.
- Output that's full, closed or sent to the `--out` file itself. File names of 255 bytes, or not in
  UTF-8. Saving over a private file, and Ctrl-C during a booklet. No file was left half written. If a
  booklet's list can't be printed, the booklet is saved, and the run exits with 101 and says why.
- Options with one dash, or run together. Printing single pages from Chromium.

### For the owner to decide
6. **Now and then, the first picture simply shows the answer.** With `--seed 887 --level easy` it
   reads 21:17, with no bar missing, and that's the answer. So it does for the lock code in
   `--start 21:11 --seed 209 --level easy`. A team that tries what it sees gets in at once. I don't
   call it a bug, since the reader can't know that the picture is whole: 21:37 looks the same until
   the rollover rules it out, and easy seed 1521 reads a whole 23:14 at 23:48. But it sits badly
   with "the sheet gives nothing away". It happened in 2 of 10,000 ordinary easy puzzles, in 15 of
   3,000 for easy 21:11, and in none at medium or hard. Ruling it out would change those seeds'
   puzzles, which rule 7 forbids.
7. **Hint 2 often doesn't help to choose among hint 1's minutes.** `--booklet 1 --seed 0 --level hard`
   says "Try :08, :48." and "The hour first changes between looks 1 and 2." The first wait is 54
   minutes, so that's true of both, and the reader knew it already. It ruled out no minute in 83% of
   hard puzzles, 40% of medium and 6% of easy ones. In those, a later rollover settles it.
8. **The likeliest guess at the minute is usually right.** Of the minutes that the minute digits
   allow, the one that needs the fewest dead bars was the true one in 76% of easy puzzles, 70% of
   medium and 68% of hard ones. Unlike point 2, this takes no knowledge of the levels' limits.
9. **A long key takes two sheets.** Chromium prints `--seed 8 --level hard --key`, which has three
   minutes to try, on two sheets of Letter. About one hard puzzle in nine has three or four. Only a
   booklet's pages are promised to fit, and `--booklet 1` gets round it.

## What the owner decided

None of the nine points is open. Points 5, 6, 7 and 9 were faults, and are mended. Points 1, 2, 3, 4
and 8 stay as they are.
