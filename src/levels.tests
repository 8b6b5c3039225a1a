// The claims take their limits from this table.
test "the levels are those in the README" {
  expect Level.all.map(level => {
    (level.name, level.glimpse_count, level.longest_wait, level.fewest_dead, level.most_dead)
  }) == [("easy", 3, 45, 1, 3), ("medium", 4, 59, 2, 4), ("hard", 4, 150, 3, 5)]
}
