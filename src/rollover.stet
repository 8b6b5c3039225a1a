// How far a reader gets without the rollover. The carry from 59 minutes into the next hour is all
// that ties the two halves of the clock together, so that reader has to take each half by itself.
import ./clock { Bars, Time, hour_bars, minute_bars }
import ./evidence { Glimpse, dead_bars, fits, fitting_starts }

// The same pictures, with everything but these bars covered up.
fn only(bars: Bars, glimpses: [Glimpse]) -> List<Glimpse> {
  glimpses.map(glimpse => Glimpse { ..glimpse, glowing: glimpse.glowing & bars })
}

// The starting minutes that fit the minute digits, each as a time from 00:00 to 00:59.
pub fn fitting_minutes(glimpses: [Glimpse]) -> List<Time> {
  minute_digits = only(minute_bars, glimpses)
  var minutes = List<Time>()
  for minute in 0..60 {
    if fits(minute, minute_digits) { minutes.push(minute) }
  }

  minutes
}

// Whether the hour digits alone leave the starting hour in doubt.
pub fn hides_hour(start: Time, glimpses: [Glimpse]) -> Bool {
  fitting_starts(only(hour_bars, glimpses)).any(other => other / 60 != start / 60)
}

// How often the minutes have rolled over into a new hour by the time of this picture.
pub fn rollovers(start: Time, glimpse: Glimpse) -> Int { (start % 60 + glimpse.elapsed) / 60 }

// Whether the minutes roll over, and a reader who ignores that can't tell dead bars from unlit
// ones. That needs a decoy: a wrong minute that fits the minute digits, with other bars dead.
pub fn is_needed(start: Time, glimpses: [Glimpse]) -> Bool {
  dead = dead_bars(start, glimpses) & minute_bars
  glimpses.any(glimpse => rollovers(start, glimpse) > 0)
    and fitting_minutes(glimpses).any(decoy => (dead_bars(decoy, glimpses) & minute_bars) != dead)
}
