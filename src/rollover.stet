// How far a reader gets without the rollover, which is the step from 59 minutes into the next hour.
// Nothing else ties the clock's two halves together, so that reader has to take each by itself.
part proofs/rollover

import ./clock { Bar, Bars, Time, face, hour_bars, later, minute_bars }
import ./evidence { Glimpse, dead_bars, explains, fits, fitting_starts }

// Whether this start, with these bars dead, would show this part of every glimpse.
pub spec fn explains_part(part: Bars, start: Time, dead: Bars, glimpses: [Glimpse]) -> Bool {
  every glimpse in glimpses {
    (glimpse.glowing & part) == (face(later(start, glimpse.elapsed)) & ~dead & part)
  }
}

// Whether a reader who sees only this part of the glimpses can't rule out this start.
pub spec fn fits_part(part: Bars, start: Time, glimpses: [Glimpse]) -> Bool {
  any dead: Bars { explains_part(part, start, dead, glimpses) }
}

// The same glimpses, with everything but these bars covered up.
fn only(bars: Bars, glimpses: [Glimpse]) -> List<Glimpse> {
  glimpses.map(glimpse => Glimpse { ..glimpse, glowing: glimpse.glowing & bars })
}

// The starting minutes that fit the minute digits, each as a time from 00:00 to 00:59.
pub fn fitting_minutes(glimpses: [Glimpse]) -> List<Time> {
  claim every minute: Time {
    result.has(minute) == (minute < 60 and fits_part(minute_bars, minute, glimpses))
  } by {
    covering_up_is_exact(minute_bars, minute, glimpses)
  }

  claim every at in 1..result.size { result[at - 1] < result[at] }

  minute_digits = only(minute_bars, glimpses)
  var minutes = List<Time>()
  for minute in 0..60 {
    if fits(minute, minute_digits) { minutes.push(minute) }
  }

  minutes
}

// Whether the hour digits alone leave the starting hour in doubt.
pub fn hides_hour(start: Time, glimpses: [Glimpse]) -> Bool {
  claim result == any other: Time {
    other / 60 != start / 60 and fits_part(hour_bars, other, glimpses)
  }

  prove every other: Time {
    fits(other, only(hour_bars, glimpses)) == fits_part(hour_bars, other, glimpses)
  } by {
    covering_up_is_exact(hour_bars, other, glimpses)
  }

  fitting_starts(only(hour_bars, glimpses)).any(other => other / 60 != start / 60)
}

// How often the minutes have rolled over into a new hour by the time of this glimpse.
pub fn rollovers(start: Time, glimpse: Glimpse) -> Int {
  claim result * 60 + later(start, glimpse.elapsed) % 60 == start % 60 + glimpse.elapsed

  (start % 60 + glimpse.elapsed) / 60
}

// Whether two starts have rolled over equally often in every glimpse.
pub spec fn rolls_over_alike(first: Time, second: Time, glimpses: [Glimpse]) -> Bool {
  every glimpse in glimpses {
    (first % 60 + glimpse.elapsed) / 60 == (second % 60 + glimpse.elapsed) / 60
  }
}

// Whether a reader who supposes this start has to conclude that the bar is dead.
pub spec fn seems_dead(bar: Bar, start: Time, glimpses: [Glimpse]) -> Bool {
  any glimpse in glimpses {
    bar.is_in(face(later(start, glimpse.elapsed))) and not bar.is_in(glimpse.glowing)
  }
}

// Whether some bar of the minute digits seems dead from one start, and only unlit from the other.
pub spec fn mixes_up_bars(decoy: Time, start: Time, glimpses: [Glimpse]) -> Bool {
  any bar: Bar {
    bar.is_in(minute_bars) and seems_dead(bar, decoy, glimpses) != seems_dead(bar, start, glimpses)
  }
}

// The minutes roll over, and a reader who ignores that can't tell dead bars from unlit ones. That
// needs a decoy: a wrong minute that fits the minute digits, with other bars dead.
pub spec fn needs_rollover_spec(start: Time, glimpses: [Glimpse]) -> Bool {
  (any glimpse in glimpses { start % 60 + glimpse.elapsed >= 60 }) and any decoy: Time {
    decoy < 60
      and decoy != start % 60
      and fits_part(minute_bars, decoy, glimpses)
      and mixes_up_bars(decoy, start, glimpses)
  }
}

pub fn needs_rollover(start: Time, glimpses: [Glimpse]) -> Bool {
  claim result == needs_rollover_spec(start, glimpses)

  proof true_minute_is_no_decoy(start, glimpses)
  prove every decoy: Time {
    mixes_up_bars(decoy, start, glimpses)
      == ((dead_bars(decoy, glimpses) & minute_bars) != (dead_bars(start, glimpses) & minute_bars))
  } by {
    mixed_up_bars_differ(decoy, start, glimpses)
  }

  dead = dead_bars(start, glimpses) & minute_bars
  glimpses.any(glimpse => rollovers(start, glimpse) > 0)
    and fitting_minutes(glimpses).any(decoy => (dead_bars(decoy, glimpses) & minute_bars) != dead)
}
