import ./bars { one_tens_bar }
import ./blind_search
import ./levels { Level }
import ./puzzle_sheet
import ./reader { Reading, Row, only_answer, read_rows }

// How often the minutes have rolled over by each glimpse. No puzzle lasts as long as a day.
fn count_rollovers(start: Reading, rows: [Row]) -> List<Int> {
  reader.readings(start, rows).map(time => (time.hour - start.hour).floor_mod(24))
}

fn check_hints(puzzle: Puzzle) {
  rows = read_rows(puzzle_sheet.draw(puzzle, ""))

  tries = reader.minutes_to_try(rows)
  expect first(puzzle) == "Try {tries.map(start => ":{start.minute.zero_pad(2)}").join(", ")}."

  start = only_answer(rows)
  counts = tries.map(tried => count_rollovers(tried, rows))
  differ = List.filled_by(rows.size, at => counts.any(count => count[at] != counts[0][at]))
  at = differ.find(true) else panic("no glimpse tells the minutes apart")
  count = count_rollovers(start, rows)[at]
  words = ["not changed", "changed once", "changed twice"].get(count) else "changed {count} times"
  expect second(puzzle) == "By look {at + 1}, the hour has {words}."
}

test "the hints are word for word what a reader works out from the sheet" {
  set_time_limit(120s)
  check_hints(blind_search.make(each(0, 1, 7, 8), each(Level.all)))
}

test "a hint can have four minutes to try, with the true one first" {
  puzzle = blind_search.make(178, :hard)
  expect clock.format(puzzle.start) == "09:53"
  expect first(puzzle) == "Try :53, :56, :58, :59."
  check_hints(puzzle)
}

test "a glimpse on the stroke of midnight is in a new hour" {
  puzzle = Puzzle.of(23 * 60 + 48, one_tens_bar, [0, 1, 12]) else panic("it should make a puzzle")
  expect second(puzzle) == "By look 3, the hour has changed once."
}
