import ./bars { minute_tens, one_tens_bar }

const start: Time = 23 * 60 + 48

test "a puzzle can pass midnight" {
  puzzle = Puzzle.of(start, one_tens_bar, [0, 1, 12]) else panic("it should make a puzzle")
  expect [0, 1, 2].map(at => clock.format(puzzle.time(at))) == ["23:48", "23:49", "00:00"]
  expect [1, 2].map(at => puzzle.wait_before(at)) == [1, 11]
}

test "the key keeps quiet about a dead bar that no glimpse calls for" {
  // The hour's tens are 2 and then 2 again, so their upper left bar is never lit.
  hidden = Bar { place: :hour_tens, segment: :upper_left }
  puzzle = Puzzle.of(start - 60, one_tens_bar | hidden.mask(), [0, 1, 12])
    else panic("it should make a puzzle")
  expect puzzle.verdict(hidden) == :unknown
  expect puzzle.verdict(minute_tens(:middle)) == :dead
  expect puzzle.verdict(minute_tens(:upper_right)) == :working
}

test "glimpses that fit two starting times are refused" {
  // The hour could also be 03.
  expect rollover.needs_rollover(start - 600, watch(start - 600, one_tens_bar, [0, 1, 12]))
  expect Puzzle.of(start - 600, one_tens_bar, [0, 1, 12]) is none
}

test "glimpses that don't need the rollover are refused" {
  expect fitting_starts(watch(start, 0, [0, 1, 12])) == [start]
  expect Puzzle.of(start, 0, [0, 1, 12]) is none
}

test "glimpses whose first shows the answer with no bar missing are refused" {
  // The 1 of the minutes' tens lights none of these bars.
  whole = 21 * 60 + 11
  unlit =
    minute_tens(:upper_left).mask() | minute_tens(:middle).mask() | minute_tens(:lower_left).mask()
  glimpses = watch(whole, unlit, [0, 33, 52])
  expect rollover.needs_rollover(whole, glimpses) and fitting_starts(glimpses) == [whole]
  expect Puzzle.of(whole, unlit, [0, 33, 52]) is none

  // One missing bar is enough, even in the hour.
  top = Bar { place: :hour_tens, segment: :top }.mask()
  expect Puzzle.of(whole, unlit | top, [0, 33, 52]) is not none
}

test "moments that are missing, tied, out of order or late to start are refused" {
  expect Puzzle.of(start, one_tens_bar, []) is none
  expect Puzzle.of(start, one_tens_bar, [0]) is none
  expect Puzzle.of(start, one_tens_bar, [0, 1, 1, 12]) is none
  expect Puzzle.of(start, one_tens_bar, [0, 12, 1]) is none
  expect Puzzle.of(start - 1, one_tens_bar, [1, 2, 13]) is none
}
