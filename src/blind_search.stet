// The search for an ordinary puzzle. It draws clocks and moments at random until `vet` accepts one.
// A change to what it draws, or in what order, would part printed puzzles from their keys.
import random
import ./clock { Bar, Bars, Place, Segment, Time }
import ./levels { Level, is_paced }
import ./puzzle { Puzzle }
import ./quality { is_good, vet }

// Some starting minutes make puzzles far more readily than others. Each is given many clocks before
// it's dropped, or the same few would be the answer nearly every time.
const clocks_per_minute = 5000

// Many clocks can't make a puzzle at any moments, so each gets only a few tries.
const tries_per_clock = 10

// It uses no port, so nothing but the seed and the level can decide the puzzle.
pub fn make(seed: u64, level: Level) -> Puzzle uses nothing {
  claim is_paced(result.glimpses, level) and is_good(result, level)

  var rng = random.stream(seed, level.stream)
  loop {
    minute = rng.below(60)
    for _ in 0..clocks_per_minute {
      start = rng.below(24) * 60 + minute
      faults = choose_faults(edit rng, level)
      if find_puzzle(edit rng, start, faults, level) is some(puzzle) { return puzzle }
    }
  }
}

// Looks at one clock at a few sets of moments, and returns the first good puzzle that it makes.
fn find_puzzle(edit rng: random.Rng, start: Time, faults: Bars, level: Level) -> Puzzle? {
  claim if result is some(puzzle) { is_paced(puzzle.glimpses, level) and is_good(puzzle, level) }

  for _ in 0..tries_per_clock {
    moments = level.moments(() => rng.below(level.waits()))
    if vet(start, faults, moments, level) is some(puzzle) { return puzzle }
  }

  none
}

fn choose_faults(edit rng: random.Rng, level: Level) -> Bars {
  var faults: Bars = 0
  for place in Place.all {
    count = rng.between(level.fewest_dead, level.most_dead)
    for segment in rng.sample(Segment.all, count) { faults |= Bar { place, segment }.mask() }
  }

  faults
}
