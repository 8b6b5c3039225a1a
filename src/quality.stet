// What makes a puzzle a pleasure to solve. `Puzzle.of` decides what is one at all, and `vet` asks
// for the rest. Every search hands its proposals to `vet`.
part proofs/quality

import ./clock { Bar, Bars, Minutes, Place, Segment, Time }
import ./evidence { Glimpse, explains, fits, fitting_starts, watch }
import ./levels { Level }
import ./puzzle { Puzzle }
import ./rollover

// The most starting minutes that a reader has to try against the hour digits.
pub const most_minutes_to_try = 4

pub spec fn is_good(puzzle: Puzzle, level: Level) -> Bool {
  is_lively(puzzle.glimpses)
    and has_no_spare_glimpse(puzzle.start, puzzle.glimpses)
    and puzzle.minutes_to_try().size <= 4
    and if level == :hard { rollover.hides_hour(puzzle.start, puzzle.glimpses) }
}

// No digit is ever wholly dark, and no two glimpses look the same.
spec fn is_lively(glimpses: [Glimpse]) -> Bool {
  (every glimpse in glimpses {
    every place: Place {
      any segment: Segment { Bar { place, segment }.is_in(glimpse.glowing) }
    }
  })
    and every first in 0..glimpses.size {
      every second in 0..first { glimpses[first].glowing != glimpses[second].glowing }
    }
}

spec fn has_no_spare_glimpse(start: Time, glimpses: [Glimpse]) -> Bool {
  every at in 0..glimpses.size { has_rival(start, glimpses[..at] + glimpses[at + 1..]) }
}

// Some set of dead bars explains the glimpses from another starting time.
spec fn has_rival(start: Time, glimpses: [Glimpse]) -> Bool {
  any other: Time {
    other != start and any dead: Bars { explains(other, dead, glimpses) }
  }
}

// Returns none unless looking at this clock at these moments makes a puzzle that's good enough.
pub fn vet(start: Time, faults: Bars, moments: [Minutes], level: Level) -> Puzzle? {
  claim if result is some(puzzle) {
    puzzle.start == start
      and puzzle.glimpses == watch(start, faults, moments)
      and is_good(puzzle, level)
  }

  glimpses = watch(start, faults, moments)
  if not is_promising(glimpses) { return none }

  puzzle = try Puzzle.of(start, faults, moments)
  if level.hides_hour and not rollover.hides_hour(start, glimpses) { return none }
  if needs_every_glimpse(glimpses) { puzzle } else { none }
}

// The quick filters: each digit glows in every glimpse, no glimpse repeats, and the minute digits
// leave only a short list to try.
fn is_promising(glimpses: [Glimpse]) -> Bool {
  claim if result {
    is_lively(glimpses) and rollover.fitting_minutes(glimpses).size <= 4
  }

  glimpses.all(glimpse => shows_every_digit(glimpse))
    and Set.of(glimpses.map(glimpse => glimpse.glowing)).size == glimpses.size
    and rollover.fitting_minutes(glimpses).size <= most_minutes_to_try
}

fn shows_every_digit(glimpse: Glimpse) -> Bool {
  Place.all.all(place => Segment.all.any(segment => Bar { place, segment }.is_in(glimpse.glowing)))
}

fn needs_every_glimpse(glimpses: [Glimpse]) -> Bool {
  claim every start: Time {
    if result and fits(start, glimpses) { has_no_spare_glimpse(start, glimpses) }
  }

  for at in 0..glimpses.size {
    if is_spare(glimpses, at) { return false }
  }

  true
}

fn is_spare(glimpses: [Glimpse], at: Size) -> Bool {
  require at < glimpses.size
  claim every start: Time {
    if not result and fits(start, glimpses) {
      has_rival(start, glimpses[..at] + glimpses[at + 1..])
    }
  } by {
    if not result and fits(start, glimpses) { leaves_a_rival(start, glimpses, at) }
  }

  var others = copy glimpses
  _ = others.remove(at)
  fitting_starts(others).size == 1
}
