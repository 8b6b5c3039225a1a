// Two hints for a reader who is stuck.
import ./clock { Time, minute_bars }
import ./puzzle { Puzzle }
import ./rollover { fits_part }

// The first hint. Its minutes are in order, so that nothing marks the true one.
pub fn minutes_to_try(puzzle: Puzzle) -> List<Time> {
  claim every minute: Time {
    result.has(minute) == (minute < 60 and fits_part(minute_bars, minute, puzzle.glimpses))
  }

  claim every at in 1..result.size { result[at - 1] < result[at] }

  // It never leads away from the answer, and never gives the minute away.
  claim result.has(puzzle.start % 60) and result.size >= 2

  proof rollover.true_minute_fits(puzzle.start, puzzle.glimpses)
  rollover.fitting_minutes(puzzle.glimpses)
}

// How often the hour has changed by this look, if the first was at this time. Looks count from 1,
// and midnight is a change like any other.
spec fn changes_by(look: Int, start: Time, puzzle: Puzzle) -> Int {
  require 1 <= look <= puzzle.glimpses.size

  (start + puzzle.glimpses[look - 1].elapsed) / 60 - start / 60
}

// The second hint: how many looks there are before the true hour first changes.
pub fn looks_in_first_hour(puzzle: Puzzle) -> Size {
  claim 1 <= result < puzzle.glimpses.size
  claim every at in 0..result { puzzle.time(at) / 60 == puzzle.start / 60 }

  // The next look is at or after the start of the next hour.
  claim puzzle.glimpses[result].elapsed >= 60 - puzzle.start % 60

  // It rules out one of the first hint's minutes, which changes the hour sooner or later than that.
  claim any minute in minutes_to_try(puzzle) {
    changes_by(result, minute, puzzle) != 0 or changes_by(result + 1, minute, puzzle) == 0
  }

  puzzle.glimpses.find_where(glimpse => rollover.rollovers(puzzle.start, glimpse) > 0)
    else panic("the minutes roll over in every puzzle")
}

pub fn first(puzzle: Puzzle) -> Text {
  minutes = minutes_to_try(puzzle).map(minute => ":{minute.zero_pad(2)}")
  "Try {minutes.join(", ")}."
}

pub fn second(puzzle: Puzzle) -> Text {
  looks = looks_in_first_hour(puzzle)
  "The hour first changes between looks {looks} and {looks + 1}."
}
