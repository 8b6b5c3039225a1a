// Which puzzles go into a booklet. Its keys are made later from the same plan, so a change to this
// choice would part the booklets that have been printed from their keys.
import ./blind_search
import ./clock { minute_bars }
import ./levels { Level }
import ./puzzle { Puzzle }
import ./rollover { fits_part }

pub type Count = Int where 1 <= it <= 24

// What the setter asked for. Without a level, the booklet climbs through all three.
pub data Plan { count: Count, seed: u64, level: Level? }

pub data Entry { seed: u64, level: Level, puzzle: Puzzle }

// The minute digits also allow the starting minute that's 30 away from the true one.
spec fn is_half_hour_spec(puzzle: Puzzle) -> Bool {
  fits_part(minute_bars, (puzzle.start + 30) % 60, puzzle.glimpses)
}

// It repeats no earlier answer, and isn't the second half-hour puzzle in a row.
spec fn may_follow_spec(earlier: [Entry], puzzle: Puzzle) -> Bool {
  (every entry in earlier { entry.puzzle.start != puzzle.start })
    and if earlier.last() is some(last) {
      not (is_half_hour_spec(last.puzzle) and is_half_hour_spec(puzzle))
    }
}

// Counting up from `from`, and round to 0 after the largest, `seed` comes before `taken`.
spec fn is_tried_before(seed: u64, taken: u64, from: u64) -> Bool { seed -% from < taken -% from }

// It uses no port, so the puzzles and the keys that are made from one plan belong together.
pub fn choose(plan: Plan) -> List<Entry> uses nothing {
  claim result.size == plan.count and result[0].seed == plan.seed
  claim every at, entry in result { entry.level == plan.level_at(at) }

  // Each is the ordinary puzzle of its seed and level.
  claim every entry in result { entry.puzzle == blind_search.make(entry.seed, entry.level) }

  // No two have the same answer.
  claim every second in 0..result.size {
    every first in 0..second { result[first].puzzle.start != result[second].puzzle.start }
  }

  // No two half-hour puzzles are neighbours.
  claim every at in 1..result.size {
    not (is_half_hour_spec(result[at - 1].puzzle) and is_half_hour_spec(result[at].puzzle))
  }

  // A seed is only passed over if its puzzle would break one of those two rules.
  claim every at in 1..result.size {
    every seed: u64 {
      if is_tried_before(seed, result[at].seed, result[at - 1].seed +% 1) {
        not may_follow_spec(result[..at], blind_search.make(seed, result[at].level))
      }
    }
  }

  var entries = List<Entry>(), from = plan.seed
  for at in 0..plan.count {
    invariant entries.size == at
    invariant if at == 0 { from == plan.seed }
    invariant if at > 0 {
      entries[0].seed == plan.seed and from == entries[at - 1].seed +% 1
    }

    invariant every done in 1..at {
      every seed: u64 {
        if is_tried_before(seed, entries[done].seed, entries[done - 1].seed +% 1) {
          not may_follow_spec(entries[..done], blind_search.make(seed, entries[done].level))
        }
      }
    }

    entry = first_to_follow(entries, from, plan.level_at(at))
    entries.push(entry)
    from = next_seed(entries)
  }

  entries
}

// The first seed that these entries haven't tried, where the next entry or the next booklet begins.
// After the largest comes 0.
pub fn next_seed(entries: [Entry]) -> u64 {
  require not entries.is_empty()

  entries[entries.size - 1].seed +% 1
}

fn Plan.level_at(self, at: Size) -> Level {
  claim if @level is some(level) { result == level }

  if @level is some(level) { return level }
  easy = (@count + 2) / 3
  medium = (@count + 1) / 3
  if at < easy { :easy } else if at < easy + medium { :medium } else { :hard }
}

// Tries each seed in turn, beginning with `from`. After the largest comes 0.
fn first_to_follow(earlier: [Entry], from: u64, level: Level) -> Entry {
  claim result.level == level and result.puzzle == blind_search.make(result.seed, level)
  claim may_follow_spec(earlier, result.puzzle)
  claim if earlier.is_empty() { result.seed == from }
  claim every other: u64 {
    if is_tried_before(other, result.seed, from) {
      not may_follow_spec(earlier, blind_search.make(other, level))
    }
  }

  var seed = from
  loop {
    puzzle = blind_search.make(seed, level)
    if may_follow(earlier, puzzle) { return Entry { seed, level, puzzle } }
    seed = seed +% 1
  }
}

fn may_follow(earlier: [Entry], puzzle: Puzzle) -> Bool {
  claim result == may_follow_spec(earlier, puzzle)

  if earlier.any(entry => entry.puzzle.start == puzzle.start) { return false }
  last = earlier.last() else return true
  not (is_half_hour(last.puzzle) and is_half_hour(puzzle))
}

fn is_half_hour(puzzle: Puzzle) -> Bool {
  claim result == is_half_hour_spec(puzzle)

  puzzle.minutes_to_try().has((puzzle.start + 30) % 60)
}
