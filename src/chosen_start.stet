// The search for a puzzle whose answer the setter has chosen. Blind tries would take hours for some
// times, and never end for others. So this goes through all the level's waits, in an order that the
// seed decides, and sifts the faults for each. A change to that order, or to the sieve's, would
// part the puzzles that have been printed from their keys.
part proofs/chosen_start

import random
import ./clock { Minutes, Place, Time }
import ./evidence { explains, fits }
import ./levels { Level, is_paced }
import ./puzzle { Puzzle }
import ./quality { is_good, vet }
import ./sieve

// Makes a puzzle with this answer, or returns none if the level has no such puzzle.
pub fn make(start: Time, seed: u64, level: Level) -> Puzzle? uses nothing {
  claim if result is some(puzzle) { puzzle.start == start }
  claim if result is some(puzzle) { is_paced(puzzle.glimpses, level) and is_good(puzzle, level) }

  var rng = random.stream(seed, start)
  var order: List<Size> =
    List.filled_by(level.waits().pow(level.glimpse_count - 1), number => number)
  rng.shuffle(edit order)
  for number in order {
    moments = numbered_moments(number, level)
    if keeps_a_leading_one(start, moments[moments.size - 1]) { continue }

    var candidates = sieve.faults_to_try(start, moments, level)
    rng.shuffle(edit candidates)
    for faults in candidates {
      if vet(start, faults, moments, level) is some(puzzle) { return puzzle }
    }
  }

  none
}

// Each digit of the number, in base `waits`, picks one wait.
fn numbered_moments(number: Size, level: Level) -> List<Minutes> {
  claim result.size == level.glimpse_count
  claim every at in 1..result.size { 3 <= result[at] - result[at - 1] <= level.longest_wait }

  var rest = number
  level.moments(() => {
    digit = rest % level.waits()
    rest /= level.waits()
    digit
  })
}

// A leading 1 could always be a 0 with dead bars, so such moments aren't worth sifting.
fn keeps_a_leading_one(start: Time, duration: Minutes) -> Bool {
  claim every puzzle: Puzzle {
    if result and puzzle.start == start {
      puzzle.glimpses.any(glimpse => glimpse.elapsed > duration)
    }
  } by {
    if result and puzzle.start == start { outlasts_a_leading_one(puzzle) }
  }

  start >= 10 * 60 and start + duration < 20 * 60
}
