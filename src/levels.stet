// The three levels, and the moments at which each may look at the clock.
import ./clock { Minutes }
import ./evidence { Glimpse }

// `fewest_dead` and `most_dead` are for each digit. `hides_hour` asks that the hour digits can't be
// read by themselves either. `stream` picks which of a seed's random sequences the level uses.
//
// Keys are made again from their seeds, so a change to any column would part the puzzles that have
// been printed from their keys. The order of the rows only decides how messages list the levels.
pub table Level | glimpse_count: Int | longest_wait: Int | fewest_dead: Int | most_dead: Int
    | hides_hour: Bool | stream: Int {
  easy   | 3 | 45  | 1 | 3 | false | 0
  medium | 4 | 59  | 2 | 4 | false | 1
  hard   | 4 | 150 | 3 | 5 | true  | 2
}

const shortest_wait = 3

// There are as many glimpses as the level says, and no wait is too short or too long.
pub spec fn is_paced(glimpses: [Glimpse], level: Level) -> Bool {
  glimpses.size == level.glimpse_count and every at in 1..glimpses.size {
    3 <= glimpses[at].elapsed - glimpses[at - 1].elapsed <= level.longest_wait
  }
}

// How many different waits there can be between two glimpses.
pub fn Level.waits(self) -> Int { @longest_wait - shortest_wait + 1 }

// The minutes from the start to each glimpse. `pick` chooses each wait in turn, by its place among
// the level's waits, from 0 for the shortest.
pub inline fn Level.moments(self, pick: fn() -> Int) -> List<Minutes> {
  var moments: List<Minutes> = [0], elapsed = 0
  for _ in 1..@glimpse_count {
    elapsed += shortest_wait + pick()
    moments.push(elapsed)
  }

  moments
}
