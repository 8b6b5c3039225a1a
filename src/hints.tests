import ./maker { Level }
import ./puzzle_sheet
import ./reader { all_spots, read_rows, solve }

test "the hints are word for word what a reader works out from the sheet" {
  set_time_limit(120s)
  puzzle = maker.make(each(0, 1, 7, 8), each(Level.all))
  rows = read_rows(puzzle_sheet.draw(puzzle, ""))

  minutes = solve(rows, all_spots().filter(spot => spot.digit >= 2))
    .filter(start => start.hour == 0)
    .map(start => ":{start.minute.zero_pad(2)}")
  expect first(puzzle) == "Try {minutes.join(", ")}."

  [start] = solve(rows, all_spots()) else panic("there should be just one answer")
  same_hour = reader.readings(start, rows).count(time => time.hour == start.hour)
  expect second(puzzle) == "The hour first changes between looks {same_hour} and {same_hour + 1}."
}

test "a hint can have four minutes to try, with the true one first" {
  puzzle = maker.make(178, :hard)
  expect clock.format(puzzle.start) == "09:53"
  expect first(puzzle) == "Try :53, :56, :58, :59."
  expect second(puzzle) == "The hour first changes between looks 1 and 2."
}

test "a look on the stroke of midnight is in a new hour" {
  puzzle = Puzzle.of(23 * 60 + 48, 0b1011111 << 7, [0, 1, 12]) else panic("it should make a puzzle")
  expect second(puzzle) == "The hour first changes between looks 2 and 3."
}
