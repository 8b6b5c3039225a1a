// What a set of glimpses proves about the time and the bars. Nothing here knows the real faults.
import ./clock { Bar, Bars, Minutes, Time, face, later, minutes_per_day }

// One sight of the clock, which the pages call a picture or a look. `elapsed` counts from the
// starting time.
pub data Glimpse { elapsed: Minutes, glowing: Bars }

pub type Verdict = working | dead | unknown

// Whether a clock that started at this time, with these bars dead, would show just these glimpses.
pub spec fn explains(start: Time, dead: Bars, glimpses: [Glimpse]) -> Bool {
  every glimpse in glimpses {
    glimpse.glowing == (face(later(start, glimpse.elapsed)) & ~dead)
  }
}

// What a guest sees of a clock with these bars dead, at each of these moments after the start.
pub fn watch(start: Time, dead: Bars, moments: [Minutes]) -> List<Glimpse> {
  claim explains(start, dead, result)
  claim result.map(glimpse => glimpse.elapsed) == moments

  moments.map(elapsed => Glimpse { elapsed, glowing: face(later(start, elapsed)) & ~dead })
}

// The bars that a clock with no faults would light in this glimpse.
pub fn Glimpse.restored(self, start: Time) -> Bars { face(later(start, @elapsed)) }

// The bars that should be lit in this glimpse, but are dark.
pub fn Glimpse.missing(self, start: Time) -> Bars { @restored(start) & ~@glowing }

// The bars that glow in at least one glimpse.
pub fn working_bars(glimpses: [Glimpse]) -> Bars {
  claim every glimpse in glimpses { (glimpse.glowing & ~result) == 0 }
  claim every bars: Bars {
    if (result & bars) != 0 {
      any glimpse in glimpses { (glimpse.glowing & bars) != 0 }
    }
  }

  var working: Bars = 0
  for glimpse in glimpses { working |= glimpse.glowing }

  working
}

// The bars that are dark in a glimpse where this starting time would light them.
pub fn dead_bars(start: Time, glimpses: [Glimpse]) -> Bars {
  claim every glimpse in glimpses { (glimpse.missing(start) & ~result) == 0 }
  claim every bars: Bars {
    if (result & bars) != 0 {
      any glimpse in glimpses { (glimpse.missing(start) & bars) != 0 }
    }
  }

  var dead: Bars = 0
  for at, glimpse in glimpses {
    invariant every seen in glimpses[..at] { (seen.missing(start) & ~dead) == 0 }
    invariant every bars: Bars {
      if (dead & bars) != 0 {
        any seen in glimpses[..at] { (seen.missing(start) & bars) != 0 }
      }
    }

    dead |= glimpse.missing(start)
  }

  dead
}

proof fn dead_bars_never_glow(start: Time, dead: Bars, glimpses: [Glimpse]) {
  claim if explains(start, dead, glimpses) { (working_bars(glimpses) & dead) == 0 }
}

// Whether any set of dead bars explains the glimpses from this starting time. There's only one set
// to try: if any works, then so does the set of all the bars that never glow.
pub fn fits(start: Time, glimpses: [Glimpse]) -> Bool {
  claim if result { explains(start, ~working_bars(glimpses), glimpses) }
  claim every dead: Bars {
    if explains(start, dead, glimpses) { result }
  } by {
    dead_bars_never_glow(start, dead, glimpses)
  }

  working = working_bars(glimpses)
  glimpses.all(glimpse => glimpse.glowing == (glimpse.restored(start) & working))
}

pub fn fitting_starts(glimpses: [Glimpse]) -> List<Time> {
  claim every start: Time { result.has(start) == fits(start, glimpses) }
  claim every at in 1..result.size { result[at - 1] < result[at] }

  var starts = List<Time>()
  for start in 0..minutes_per_day {
    if fits(start, glimpses) { starts.push(start) }
  }

  starts
}

// What the glimpses prove about a bar, given the starting time.
pub fn verdict(bar: Bar, start: Time, glimpses: [Glimpse]) -> Verdict {
  // Each verdict means just what the key's legend says.
  claim (result == :working) == any glimpse in glimpses { bar.is_in(glimpse.glowing) }
  claim if result != :working {
    (result == :dead) == any glimpse in glimpses { bar.is_in(face(later(start, glimpse.elapsed))) }
  }

  if bar.is_in(working_bars(glimpses)) { return :working }
  if bar.is_in(dead_bars(start, glimpses)) { :dead } else { :unknown }
}

// Every explanation agrees with a verdict of dead or working.
pub proof fn verdicts_are_sound(bar: Bar, start: Time, dead: Bars, glimpses: [Glimpse]) {
  require explains(start, dead, glimpses)
  claim if verdict(bar, start, glimpses) == :dead { bar.is_in(dead) }
  claim if verdict(bar, start, glimpses) == :working { not bar.is_in(dead) }

  dead_bars_never_glow(start, dead, glimpses)
}

// A bar is only unknown if one explanation has it dead and another has it working.
pub proof fn verdicts_are_complete(bar: Bar, start: Time, dead: Bars, glimpses: [Glimpse]) {
  require explains(start, dead, glimpses), verdict(bar, start, glimpses) == :unknown
  claim explains(start, dead | bar.mask(), glimpses)
  claim explains(start, dead & ~bar.mask(), glimpses)

  prove every glimpse in glimpses { not bar.is_in(glimpse.glowing) }
  prove every glimpse in glimpses { not bar.is_in(glimpse.missing(start)) }
  prove every glimpse in glimpses { not bar.is_in(glimpse.restored(start)) }
}
