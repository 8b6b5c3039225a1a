// A finished puzzle. Only this module can make one, so whatever gets drawn obeys its claims.
import ./clock { Bar, Bars, Minutes, Time, face, later, minute_bars }
import ./evidence { Glimpse, Verdict, explains, fits, fitting_starts, watch }
import ./rollover

pub type Puzzle {
  pub readonly start: Time,
  pub readonly glimpses: List<Glimpse>,
  faults: Bars,  // This is private, since the key may only say what the glimpses prove.
}
  // The same bars are dead in every glimpse.
  claim explains(@start, @faults, @glimpses)

  // No other starting time fits, whichever bars are supposed to be dead.
  claim every other: Time, dead: Bars {
    if explains(other, dead, @glimpses) { other == @start }
  }

  // The first glimpse is of the starting time, and the rest follow in order.
  claim @glimpses.size >= 2 and @glimpses[0].elapsed == 0
  claim every at in 1..@glimpses.size { @glimpses[at - 1].elapsed < @glimpses[at].elapsed }

  // The first glimpse lacks a bar of the answer, so it can't simply be read off.
  claim any bar: Bar {
    bar.is_in(face(@start)) and not bar.is_in(@glimpses[0].glowing)
  }

  claim rollover.needs_rollover_spec(@start, @glimpses)

// Returns none unless looking at this clock at these moments makes a puzzle.
pub fn Puzzle.of(start: Time, faults: Bars, moments: [Minutes]) -> Puzzle? {
  claim if result is some(puzzle) {
    puzzle.start == start and puzzle.glimpses == watch(start, faults, moments)
  }

  if moments.size < 2 or moments[0] != 0 { return none }
  for at in 1..moments.size {
    if moments[at - 1] >= moments[at] { return none }
  }

  glimpses = watch(start, faults, moments)
  if glimpses[0].missing(start) == 0 { return none }
  if not rollover.needs_rollover(start, glimpses) { return none }
  if fitting_starts(glimpses) != [start] { return none }

  proof clock.lacks_some_bar(start, glimpses[0].glowing)
  Puzzle { start, glimpses, faults }
}

// The time that a glimpse really shows.
pub fn Puzzle.time(self, at: Size) -> Time {
  require at < @glimpses.size
  claim if at == 0 { result == @start }
  claim @glimpses[at].glowing == (face(result) & ~@faults)

  later(@start, @glimpses[at].elapsed)
}

// The stated minutes between a glimpse and the one before it.
pub fn Puzzle.wait_before(self, at: Size) -> Minutes {
  require 1 <= at < @glimpses.size
  claim later(@time(at - 1), result) == @time(at)

  @glimpses[at].elapsed - @glimpses[at - 1].elapsed
}

// The starting minutes that the minute digits allow, which hint 1 lists and the key tries. They're
// in order, so that nothing marks the true one.
pub fn Puzzle.minutes_to_try(self) -> List<Time> {
  claim every minute: Time {
    result.has(minute) == (minute < 60 and rollover.fits_part(minute_bars, minute, @glimpses))
  }

  claim every at in 1..result.size { result[at - 1] < result[at] }

  // They never lead away from the answer, and never give the minute away.
  claim result.has(@start % 60) and result.size >= 2

  proof rollover.true_minute_fits(@start, @glimpses)
  rollover.fitting_minutes(@glimpses)
}

// What the key says about a bar.
pub fn Puzzle.verdict(self, bar: Bar) -> Verdict {
  // A bar is only called dead, or working, if it's so in every explanation of the glimpses.
  claim every start: Time, dead: Bars {
    if explains(start, dead, @glimpses) {
      result != if bar.is_in(dead) { :working } else { :dead }
    }
  } by {
    if explains(start, dead, @glimpses) { evidence.verdicts_are_sound(bar, start, dead, @glimpses) }
  }

  // It's only left open if the glimpses would be the same either way.
  claim if result == :unknown {
    explains(@start, @faults | bar.mask(), @glimpses)
      and explains(@start, @faults & ~bar.mask(), @glimpses)
  } by {
    evidence.verdicts_are_complete(bar, @start, @faults, @glimpses)
  }

  evidence.verdict(bar, @start, @glimpses)
}

// Nothing but the rollover rules out a wrong minute that fits the minute digits: in some
// glimpse it has rolled over more or less often than the true one.
pub proof fn only_the_rollover_settles_it(puzzle: Puzzle, minute: Time) {
  require minute < 60, minute != puzzle.start % 60
  require rollover.fits_part(minute_bars, minute, puzzle.glimpses)
  claim not rollover.rolls_over_alike(minute, puzzle.start, puzzle.glimpses)

  rollover.same_rollovers_fit(puzzle.start, puzzle.faults, minute, puzzle.glimpses)
}
