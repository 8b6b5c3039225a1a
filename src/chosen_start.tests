fn starting_at(time: Str, seed: u64, level: Level) -> Puzzle? {
  make(clock.parse(time) else panic("that isn't a time"), seed, level)
}

test "each set of waits has just one number" {
  level = each(Level.easy, Level.medium)
  count = if level == :easy { 43 * 43 } else { 57 * 57 * 57 }
  expect level.waits().pow(level.glimpse_count - 1) == count
  expect Set.of(List.filled_by(count, number => numbered_moments(number, level))).size == count
}

test "other seeds give other puzzles with the same answer" {
  set_time_limit(120s)
  puzzles = List.filled_by(10, seed => starting_at("04:17", u64(seed), :medium) else panic("none"))

  expect puzzles.all(puzzle => puzzle.start == 4 * 60 + 17)
  expect Set.of(puzzles.map(puzzle => puzzle.glimpses)).size == 10
}

// Just one set of waits makes each of these.
test "the rarest puzzles are found" {
  set_time_limit(120s)
  (time, level) = each(("08:26", Level.easy), ("17:28", Level.medium))
  expect starting_at(time, 7, level) is not none
}

test "a time that no puzzle of the level has is given up on" {
  set_time_limit(120s)
  (time, level) = each(
    ("10:00", Level.easy),
    ("04:22", Level.easy),
    ("18:55", Level.easy),
    ("12:00", Level.medium),
    ("17:22", Level.medium),
    ("12:40", Level.hard),
  )

  expect starting_at(time, 7, level) is none
}
