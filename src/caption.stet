// The line under the title of a puzzle or a key, which says what it takes to make that page again.
import ./levels { Level }

pub table Kind | word: Str {
  puzzle       | "Puzzle"
  key          | "Key"
}

// With a chosen start, the seed and level alone would make another key. The caption says that there
// was one, but it isn't told the time, which would be a giveaway.
pub fn single(kind: Kind, seed: u64, level: Level, is_start_chosen: Bool) -> Text {
  note = if is_start_chosen { " · chosen start" } else { "" }
  "{kind.word} · {seed_and_level(seed, level)}{note}"
}

pub fn in_booklet(kind: Kind, number: Int, seed: u64, level: Level) -> Text {
  "{kind.word} {number} · {seed_and_level(seed, level)}"
}

fn seed_and_level(seed: u64, level: Level) -> Text { "seed {seed} · {level.name}" }
