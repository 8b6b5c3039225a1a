test "a glimpse that adds nothing is noticed" {
  expect needs_every_glimpse(watch(20 * 60 + 6, 0, [0, 1]))
  expect not needs_every_glimpse(watch(20 * 60 + 6, 0, [0, 1, 2]))
}

test "a dark digit or a repeated glimpse isn't promising" {
  expect is_promising(watch(20 * 60 + 6, 0, [0, 1]))
  expect not is_promising(watch(20 * 60 + 6, clock.hour_bars, [0, 1]))
  expect not is_promising(watch(20 * 60 + 6, 0, [0, 1, 1]))
}
