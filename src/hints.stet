// Two hints for a reader who is stuck.
import ./clock { Time }
import ./puzzle { Puzzle, only_the_rollover_settles_it }
import ./rollover { rollovers }

// How often the minutes have rolled over by the glimpse with this number, if the first was at this
// time. Numbers count from 1, as the hint's do, and midnight is a rollover like any other.
spec fn rollovers_by(number: Int, start: Time, puzzle: Puzzle) -> Int {
  require 1 <= number <= puzzle.glimpses.size

  (start + puzzle.glimpses[number - 1].elapsed) / 60 - start / 60
}

// By the glimpse with this number, the minutes have rolled over `count` times.
data Rollovers { number: Int, count: Int }

// The second hint: the true count, at the first glimpse where the minutes to try differ in it.
fn telling_rollovers(puzzle: Puzzle) -> Rollovers {
  // Every puzzle has such a glimpse.
  claim never panics
  claim 2 <= result.number <= puzzle.glimpses.size

  // It's true.
  claim result.count == rollovers_by(result.number, puzzle.start, puzzle)
  claim puzzle.time(result.number - 1) / 60 == (puzzle.start / 60 + result.count) % 24

  // It rules out one of the first hint's minutes, and no earlier glimpse would.
  claim any minute in puzzle.minutes_to_try() {
    rollovers_by(result.number, minute, puzzle) != result.count
  }

  claim every number in 1..result.number {
    every minute in puzzle.minutes_to_try() {
      rollovers_by(number, minute, puzzle) == rollovers_by(number, puzzle.start, puzzle)
    }
  }

  minutes = puzzle.minutes_to_try()
  spec wrong = if minutes[0] == puzzle.start % 60 { minutes[1] } else { minutes[0] }
  proof only_the_rollover_settles_it(puzzle, wrong)
  for at, glimpse in puzzle.glimpses {
    count = rollovers(puzzle.start, glimpse)
    if minutes.any(minute => rollovers(minute, glimpse) != count) {
      return Rollovers { number: at + 1, count }
    }
  }

  panic("only the rollover can rule out a wrong minute, and every puzzle has one")
}

pub fn first(puzzle: Puzzle) -> Text {
  minutes = puzzle.minutes_to_try().map(minute => ":{minute.zero_pad(2)}")
  "Try {minutes.join(", ")}."
}

// A reader is told of a rollover as the hour's changing.
pub fn second(puzzle: Puzzle) -> Text {
  Rollovers { number, count } = telling_rollovers(puzzle)
  changed = match count {
    0 => "not changed"
    1 => "changed once"
    2 => "changed twice"
    else => "changed {count} times"
  }

  "By look {number}, the hour has {changed}."
}
