# Reviews

## 2027-01-09, after `--start` was added

**No bug found.**

### What I tried
- `--start` with all 1,440 times, at each level and with three seeds, and 900 ordinary puzzles. A
  solver of my own read each sheet and key, and checked the answer, the level's rules, the reasoning
  and every bar. All were right. The slowest run took 1.3 s.
- An exhaustive search of my own, for a puzzle at any refused time. It found none, so no time is
  refused needlessly, and README.md's table of them is right.
- 20 booklets and their keys, of 1 to 24 puzzles, some running past the largest seed. The hints,
  lists and keys matched the single pages. The slowest, 24 medium ones, took 20 s on a busy machine.
- 126 pages, and a booklet and its keys, without `--start`. They were byte for byte what the program
  made before it had that option.
- Malformed times, odd seeds, and repeated or clashing options. Saving through links, to a pipe, a
  folder and a full device, and from four runs at once. A refused time left the old file as it was.
- A sheet and its key in Chromium, past midnight and with the largest seed.

### For the owner to decide
These follow the rules in NOTES.md or README.md, but could hurt a user.

1. **Many lock codes can't be had.** `--start 12:00` exits with 2 at every level, as do 155 other
   times. Easy refuses 550, and medium 436. This is the open question in NOTES.md.
2. **A reader who knows the level's limits can often skip the rollover.** The sheet names its level,
   and README.md says how many bars are dead in each digit. `--seed 1000 --level easy` leaves :06 and
   :46 to try, but :06 needs four dead bars in one digit, and easy has three at most. NOTES.md says
   "sometimes". Counting like that settled the minute in 64% of 300 easy puzzles, 25% of medium and
   23% of hard ones. With `--start` it was 62%, 49% and 27%. The answer is the same either way.
3. **A mistyped `--start` gives another puzzle's key, under the right caption.** The keys from
   `--seed 7 --key` with `--start 04:17` and with `--start 04:18` are both headed "Key · seed 7 ·
   medium · chosen start". Only the pictures and waits show which belongs to the sheet, and nothing
   on the sheet lets a setter who has lost the time make its key, short of solving it.
4. **For a few times, two teams can get the same puzzle.** `--start 17:26` makes the same one with
   seeds 1 and 5, and 20 different ones in seeds 1 to 30. All 30 have the same waits, as they do for
   17:12, 17:14, 17:25 and 17:28 at medium, 00:26 at easy, 12:32 at hard, and some others.
5. **Booklets from nearby seeds are nearly the same.** `--booklet 12` with seeds 7 and 8 differs only
   in puzzle 1, so a setter who adds one to the seed for next week's booklet repeats 11 puzzles.
