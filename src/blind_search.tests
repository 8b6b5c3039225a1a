import ./puzzle_sheet
import ./reader { Row, all_spots }
import ./rollover

// These pin the puzzles that people may have printed, since their keys are made from the seed.
// test/printed.sh pins many more.
test "a seed and a level always make the same puzzle" {
  expect Level.all.map(level => summary(make(1, level)))
    == ["02:42 [0, 37, 48]", "09:16 [0, 58, 109, 150]", "22:35 [0, 72, 160, 281]"]
}

test "a seed and a level always make the same bars glow" {
  expect glowing_bars(1, :easy)
    == ["bcdef adeg bc abdeg", "bcdef acdg bc abdfg", "bcdef acdg abc abdef"]
  expect glowing_bars(1, :medium)
    == ["abc abdf c acd", "bc abdef c bc", "bc b acd acd", "bc b c acd"]
  expect glowing_bars(1, :hard) == ["ae abe acd cg", "ae abc c c", "ae bc c cg", "ae abc c cg"]
}

test "a seed that passes over a whole first glimpse always makes the same puzzle too" {
  expect summary(make(887, :easy)) == "02:17 [0, 28, 58]"
  expect summary(make(3240, :easy)) == "00:14 [0, 17, 57]"
}

fn summary(puzzle: Puzzle) -> Text {
  "{clock.format(puzzle.start)} {puzzle.glimpses.map(glimpse => glimpse.elapsed)}"
}

fn glowing_bars(seed: u64, level: Level) -> List<Text> {
  reader.read_rows(puzzle_sheet.draw(make(seed, level), "")).map(row => glowing_letters(row))
}

// A word for each digit, with the letters of the bars that glow.
fn glowing_letters(row: Row) -> Text {
  var words: List<Text> = ["", "", "", ""]
  for spot in all_spots() {
    if row.glows(spot) { words[spot.digit].add("{Char(spot.letter)}") }
  }

  words.join(" ")
}

test "each digit has as many dead bars as the level says" (seed: u64, level: Level) {
  var rng = random.new(seed)
  faults = choose_faults(edit rng, level)
  for place in Place.all {
    dead = Segment.all.count(segment => Bar { place, segment }.is_in(faults))
    expect level.fewest_dead <= dead <= level.most_dead
  }
}

test "a puzzle is as hard as its level says" {
  set_time_limit(120s)
  level = each(Level.all)
  puzzle = make(each(0, 2, u64.max_value()), level)

  expect puzzle.glimpses.size == level.glimpse_count
  for at in 1..level.glimpse_count { expect 3 <= puzzle.wait_before(at) <= level.longest_wait }
  for place in Place.all {
    dead = Segment.all.count(segment => puzzle.verdict(Bar { place, segment }) == :dead)
    expect dead <= level.most_dead
  }

  expect 2 <= rollover.fitting_minutes(puzzle.glimpses).size <= 4
  if level == :hard { expect rollover.hides_hour(puzzle.start, puzzle.glimpses) }
}

test "seeds give varied puzzles, and some pass midnight" {
  set_time_limit(120s)
  puzzles = List.filled_by(30, seed => make(u64(seed), :easy))

  expect Set.of(puzzles.map(puzzle => puzzle.start / 60)).size >= 10
  expect Set.of(puzzles.map(puzzle => puzzle.start % 60)).size >= 15
  expect puzzles.any(puzzle => puzzle.time(2) < puzzle.start)
  expect not puzzles.any(puzzle => puzzle.start / 600 == 1 and puzzle.time(2) / 600 == 1)
}
