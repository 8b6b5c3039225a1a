// The search for a puzzle. It only proposes: `Puzzle.of` decides what is one, and the filters here
// just pick out the ones that are a pleasure to solve.
part proofs/maker

import random
import ./clock { Bar, Bars, Minutes, Place, Segment, Time }
import ./evidence { Glimpse, explains, fits, fitting_starts, watch }
import ./levels { Level, is_paced }
import ./puzzle { Puzzle }
import ./rollover
import ./sieve

// The most starting minutes that a reader has to try against the hour digits.
pub const most_minutes_to_try = 4

// Some starting minutes make puzzles far more readily than others. Each is given many clocks before
// it's dropped, or the same few would be the answer nearly every time.
const clocks_per_minute = 5000

// Many clocks can't make a puzzle at any moments, so each gets only a few tries.
const tries_per_clock = 10

// No digit is ever wholly dark, and no two pictures look the same.
pub spec fn is_lively(glimpses: [Glimpse]) -> Bool {
  (every glimpse in glimpses {
    every place: Place {
      any segment: Segment { Bar { place, segment }.is_in(glimpse.glowing) }
    }
  })
    and every first in 0..glimpses.size {
      every second in 0..first { glimpses[first].glowing != glimpses[second].glowing }
    }
}

// Some set of dead bars explains the pictures from another starting time.
pub spec fn has_rival(start: Time, glimpses: [Glimpse]) -> Bool {
  any other: Time {
    other != start and any dead: Bars { explains(other, dead, glimpses) }
  }
}

pub spec fn has_no_spare_picture(start: Time, glimpses: [Glimpse]) -> Bool {
  every at in 0..glimpses.size { has_rival(start, glimpses[..at] + glimpses[at + 1..]) }
}

// It uses no port, so nothing but the seed and the level can decide the puzzle.
pub fn make(seed: u64, level: Level) -> Puzzle uses nothing {
  claim is_paced(result.glimpses, level)
  claim is_lively(result.glimpses)
  claim has_no_spare_picture(result.start, result.glimpses)
  claim rollover.fitting_minutes(result.glimpses).size <= 4
  claim if level == :hard { rollover.hides_hour(result.start, result.glimpses) }

  var rng = random.stream(seed, level.stream)
  loop {
    minute = rng.below(60)
    for _ in 0..clocks_per_minute {
      start = rng.below(24) * 60 + minute
      faults = choose_faults(edit rng, level)
      if choose_glimpses(edit rng, start, faults, level) is some(puzzle) { return puzzle }
    }
  }
}

// Makes a puzzle with this answer, or returns none if the level has no such puzzle. Blind tries, as
// in `make`, would take hours for some times and never end for others. So this goes through all the
// level's waits, in an order that the seed decides, and sifts the faults for each. A change to
// that order, or to the sieve's, would part the puzzles that have been printed from their keys.
pub fn make_starting_at(start: Time, seed: u64, level: Level) -> Puzzle? uses nothing {
  claim if result is some(puzzle) { puzzle.start == start }
  claim if result is some(puzzle) {
    is_paced(puzzle.glimpses, level)
      and is_lively(puzzle.glimpses)
      and has_no_spare_picture(puzzle.start, puzzle.glimpses)
      and rollover.fitting_minutes(puzzle.glimpses).size <= 4
      and if level == :hard { rollover.hides_hour(puzzle.start, puzzle.glimpses) }
  }

  var rng = random.stream(seed, start)
  var order: List<Size> = List.filled_by(level.waits().pow(level.pictures - 1), number => number)
  rng.shuffle(edit order)
  for number in order {
    moments = numbered_moments(number, level)
    if keeps_a_leading_one(start, moments[moments.size - 1]) { continue }

    var candidates = sieve.faults_to_try(start, moments, level)
    rng.shuffle(edit candidates)
    for faults in candidates {
      if vet(start, faults, moments, level) is some(puzzle) { return puzzle }
    }
  }

  none
}

// Each digit of the number, in base `waits`, picks one wait.
fn numbered_moments(number: Size, level: Level) -> List<Minutes> {
  claim result.size == level.pictures
  claim every at in 1..result.size { 3 <= result[at] - result[at - 1] <= level.longest_wait }

  var rest = number
  level.moments(() => {
    digit = rest % level.waits()
    rest /= level.waits()
    digit
  })
}

// A leading 1 could always be a 0 with dead bars, so such moments aren't worth sifting.
fn keeps_a_leading_one(start: Time, duration: Minutes) -> Bool {
  claim every puzzle: Puzzle {
    if result and puzzle.start == start {
      puzzle.glimpses.any(glimpse => glimpse.elapsed > duration)
    }
  } by {
    if result and puzzle.start == start { outlasts_a_leading_one(puzzle) }
  }

  start >= 10 * 60 and start + duration < 20 * 60
}

fn choose_glimpses(edit rng: random.Rng, start: Time, faults: Bars, level: Level) -> Puzzle? {
  claim if result is some(puzzle) {
    is_paced(puzzle.glimpses, level)
      and is_lively(puzzle.glimpses)
      and has_no_spare_picture(puzzle.start, puzzle.glimpses)
      and rollover.fitting_minutes(puzzle.glimpses).size <= 4
      and if level == :hard { rollover.hides_hour(puzzle.start, puzzle.glimpses) }
  }

  for _ in 0..tries_per_clock {
    moments = level.moments(() => rng.below(level.waits()))
    if vet(start, faults, moments, level) is some(puzzle) { return puzzle }
  }

  none
}

// Returns none unless looking at this clock at these moments makes a puzzle that's good enough.
pub fn vet(start: Time, faults: Bars, moments: [Minutes], level: Level) -> Puzzle? {
  claim if result is some(puzzle) {
    puzzle.start == start
      and puzzle.glimpses == watch(start, faults, moments)
      and is_lively(puzzle.glimpses)
      and has_no_spare_picture(puzzle.start, puzzle.glimpses)
      and rollover.fitting_minutes(puzzle.glimpses).size <= 4
      and if level == :hard { rollover.hides_hour(puzzle.start, puzzle.glimpses) }
  }

  glimpses = watch(start, faults, moments)
  if not is_promising(glimpses) { return none }

  puzzle = try Puzzle.of(start, faults, moments)
  if level.hides_hour and not rollover.hides_hour(start, glimpses) { return none }
  if needs_every_picture(glimpses) { puzzle } else { none }
}

fn choose_faults(edit rng: random.Rng, level: Level) -> Bars {
  var faults: Bars = 0
  for place in Place.all {
    count = rng.between(level.fewest_dead, level.most_dead)
    for segment in rng.sample(Segment.all, count) { faults |= Bar { place, segment }.mask() }
  }

  faults
}

// The quick filters: each digit glows in every picture, no picture repeats, and the minute digits
// leave only a short list to try.
fn is_promising(glimpses: [Glimpse]) -> Bool {
  claim if result {
    is_lively(glimpses) and rollover.fitting_minutes(glimpses).size <= 4
  }

  glimpses.all(glimpse => shows_every_digit(glimpse))
    and Set.of(glimpses.map(glimpse => glimpse.glowing)).size == glimpses.size
    and rollover.fitting_minutes(glimpses).size <= most_minutes_to_try
}

fn shows_every_digit(glimpse: Glimpse) -> Bool {
  Place.all.all(place => Segment.all.any(segment => Bar { place, segment }.is_in(glimpse.glowing)))
}

fn needs_every_picture(glimpses: [Glimpse]) -> Bool {
  claim every start: Time {
    if result and fits(start, glimpses) { has_no_spare_picture(start, glimpses) }
  }

  for at in 0..glimpses.size {
    if is_spare(glimpses, at) { return false }
  }

  true
}

fn is_spare(glimpses: [Glimpse], at: Size) -> Bool {
  require at < glimpses.size
  claim every start: Time {
    if not result and fits(start, glimpses) {
      has_rival(start, glimpses[..at] + glimpses[at + 1..])
    }
  } by {
    if not result and fits(start, glimpses) { leaves_a_rival(start, glimpses, at) }
  }

  var others = copy glimpses
  _ = others.remove(at)
  fitting_starts(others).size == 1
}
