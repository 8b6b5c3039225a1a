// How far a reader gets without the rollover. The carry from 59 minutes into the next hour is all
// that ties the two halves of the clock together, so that reader has to take each half by itself.
import ./clock { Bar, Bars, Time, face, hour_bars, later, minute_bars }
import ./evidence { Glimpse, dead_bars, explains, fits, fitting_starts }

// Whether this start, with these bars dead, would show this part of every picture.
pub spec fn explains_part(part: Bars, start: Time, dead: Bars, glimpses: [Glimpse]) -> Bool {
  every glimpse in glimpses {
    (glimpse.glowing & part) == (face(later(start, glimpse.elapsed)) & ~dead & part)
  }
}

// Whether a reader who sees only this part of the pictures can't rule out this start.
pub spec fn fits_part(part: Bars, start: Time, glimpses: [Glimpse]) -> Bool {
  any dead: Bars { explains_part(part, start, dead, glimpses) }
}

// The same pictures, with everything but these bars covered up.
fn only(bars: Bars, glimpses: [Glimpse]) -> List<Glimpse> {
  glimpses.map(glimpse => Glimpse { ..glimpse, glowing: glimpse.glowing & bars })
}

// Covering up the other bars is the same as supposing that they're dead.
proof fn covering_up_is_exact(part: Bars, start: Time, glimpses: [Glimpse]) {
  claim fits(start, only(part, glimpses)) == fits_part(part, start, glimpses)

  spec covered = only(part, glimpses)
  prove if fits(start, covered) {
    explains_part(part, start, ~evidence.working_bars(covered), glimpses)
  }

  prove every dead: Bars {
    if explains_part(part, start, dead, glimpses) { fits(start, covered) }
  } by {
    prove explains(start, dead | ~part, covered)
  }
}

// The starting minutes that fit the minute digits, each as a time from 00:00 to 00:59.
pub fn fitting_minutes(glimpses: [Glimpse]) -> List<Time> {
  claim every minute: Time {
    result.has(minute) == (minute < 60 and fits_part(minute_bars, minute, glimpses))
  } by {
    covering_up_is_exact(minute_bars, minute, glimpses)
  }

  claim every at in 1..result.size { result[at - 1] < result[at] }

  minute_digits = only(minute_bars, glimpses)
  var minutes = List<Time>()
  for minute in 0..60 {
    if fits(minute, minute_digits) { minutes.push(minute) }
  }

  minutes
}

// Whether the hour digits alone leave the starting hour in doubt.
pub fn hides_hour(start: Time, glimpses: [Glimpse]) -> Bool {
  claim result == any other: Time {
    other / 60 != start / 60 and fits_part(hour_bars, other, glimpses)
  }

  prove every other: Time {
    fits(other, only(hour_bars, glimpses)) == fits_part(hour_bars, other, glimpses)
  } by {
    covering_up_is_exact(hour_bars, other, glimpses)
  }

  fitting_starts(only(hour_bars, glimpses)).any(other => other / 60 != start / 60)
}

// How often the minutes have rolled over into a new hour by the time of this picture.
pub fn rollovers(start: Time, glimpse: Glimpse) -> Int { (start % 60 + glimpse.elapsed) / 60 }

// Whether the minutes roll over, and a reader who ignores that can't tell dead bars from unlit
// ones. That needs a decoy: a wrong minute that fits the minute digits, with other bars dead.
pub fn is_needed(start: Time, glimpses: [Glimpse]) -> Bool {
  dead = dead_bars(start, glimpses) & minute_bars
  glimpses.any(glimpse => rollovers(start, glimpse) > 0)
    and fitting_minutes(glimpses).any(decoy => (dead_bars(decoy, glimpses) & minute_bars) != dead)
}
