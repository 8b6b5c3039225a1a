// The searches for a puzzle. They only propose, and `quality.vet` decides.
part proofs/maker

import random
import ./clock { Bar, Bars, Minutes, Place, Segment, Time }
import ./evidence { explains, fits }
import ./levels { Level, is_paced }
import ./puzzle { Puzzle }
import ./quality { is_good, vet }
import ./sieve

// Some starting minutes make puzzles far more readily than others. Each is given many clocks before
// it's dropped, or the same few would be the answer nearly every time.
const clocks_per_minute = 5000

// Many clocks can't make a puzzle at any moments, so each gets only a few tries.
const tries_per_clock = 10

// It uses no port, so nothing but the seed and the level can decide the puzzle.
pub fn make(seed: u64, level: Level) -> Puzzle uses nothing {
  claim is_paced(result.glimpses, level) and is_good(result, level)

  var rng = random.stream(seed, level.stream)
  loop {
    minute = rng.below(60)
    for _ in 0..clocks_per_minute {
      start = rng.below(24) * 60 + minute
      faults = choose_faults(edit rng, level)
      if choose_glimpses(edit rng, start, faults, level) is some(puzzle) { return puzzle }
    }
  }
}

// Makes a puzzle with this answer, or returns none if the level has no such puzzle. Blind tries, as
// in `make`, would take hours for some times and never end for others. So this goes through all the
// level's waits, in an order that the seed decides, and sifts the faults for each. A change to
// that order, or to the sieve's, would part the puzzles that have been printed from their keys.
pub fn make_starting_at(start: Time, seed: u64, level: Level) -> Puzzle? uses nothing {
  claim if result is some(puzzle) { puzzle.start == start }
  claim if result is some(puzzle) { is_paced(puzzle.glimpses, level) and is_good(puzzle, level) }

  var rng = random.stream(seed, start)
  var order: List<Size> = List.filled_by(level.waits().pow(level.pictures - 1), number => number)
  rng.shuffle(edit order)
  for number in order {
    moments = numbered_moments(number, level)
    if keeps_a_leading_one(start, moments[moments.size - 1]) { continue }

    var candidates = sieve.faults_to_try(start, moments, level)
    rng.shuffle(edit candidates)
    for faults in candidates {
      if vet(start, faults, moments, level) is some(puzzle) { return puzzle }
    }
  }

  none
}

// Each digit of the number, in base `waits`, picks one wait.
fn numbered_moments(number: Size, level: Level) -> List<Minutes> {
  claim result.size == level.pictures
  claim every at in 1..result.size { 3 <= result[at] - result[at - 1] <= level.longest_wait }

  var rest = number
  level.moments(() => {
    digit = rest % level.waits()
    rest /= level.waits()
    digit
  })
}

// A leading 1 could always be a 0 with dead bars, so such moments aren't worth sifting.
fn keeps_a_leading_one(start: Time, duration: Minutes) -> Bool {
  claim every puzzle: Puzzle {
    if result and puzzle.start == start {
      puzzle.glimpses.any(glimpse => glimpse.elapsed > duration)
    }
  } by {
    if result and puzzle.start == start { outlasts_a_leading_one(puzzle) }
  }

  start >= 10 * 60 and start + duration < 20 * 60
}

fn choose_glimpses(edit rng: random.Rng, start: Time, faults: Bars, level: Level) -> Puzzle? {
  claim if result is some(puzzle) { is_paced(puzzle.glimpses, level) and is_good(puzzle, level) }

  for _ in 0..tries_per_clock {
    moments = level.moments(() => rng.below(level.waits()))
    if vet(start, faults, moments, level) is some(puzzle) { return puzzle }
  }

  none
}

fn choose_faults(edit rng: random.Rng, level: Level) -> Bars {
  var faults: Bars = 0
  for place in Place.all {
    count = rng.between(level.fewest_dead, level.most_dead)
    for segment in rng.sample(Segment.all, count) { faults |= Bar { place, segment }.mask() }
  }

  faults
}
