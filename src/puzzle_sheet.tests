import ./blind_search
import ./chosen_start
import ./levels { Level }
import ./reader {
  Row, all_spots, hour_spots, minute_spots, must_be_dead, only_answer, read_rows, readings, solve,
  without_clues,
}

fn without(rows: [Row], at: Size) -> List<Row> {
  var others = copy rows
  dropped = others.remove(at)
  if at < others.size { others[at].wait += dropped.wait }
  others
}

test "a reader finds just one start, and needs the rollover and every glimpse" {
  set_time_limit(120s)
  level = each(Level.all)
  check_solving(blind_search.make(each(1, 2, 3, 4), level), level)
}

test "so does the reader of a puzzle whose start was chosen" {
  set_time_limit(120s)
  level = each(Level.all)
  start: clock.Time = each(0, 4 * 60 + 17, 18 * 60 + 45, 23 * 60 + 59)
  puzzle = chosen_start.make(start, 7, level) else panic("it has a puzzle")
  expect puzzle.start == start
  check_solving(puzzle, level)
}

fn check_solving(puzzle: Puzzle, level: Level) {
  rows = read_rows(draw(puzzle, ""))

  start = only_answer(rows)
  expect start.text() == clock.format(puzzle.start)
  expect readings(start, rows).any(time => time.hour != start.hour)
  for at in 0..rows.size { expect solve(without(rows, at), all_spots()).size > 1 }

  dead = must_be_dead(start, rows, minute_spots())
  expect solve(rows, minute_spots()).any(decoy => must_be_dead(decoy, rows, minute_spots()) != dead)

  if level == :hard {
    expect solve(rows, hour_spots()).any(decoy => decoy.hour != start.hour)
  }
}

test "the sheet gives nothing away" {
  puzzle = blind_search.make(each(1, 2), :easy)
  sheet = draw(puzzle, "")

  for at, row in read_rows(sheet) {
    expect not sheet.contains(clock.format(puzzle.time(at)))
    expect row.faces[0].paints.size == 28
    expect row.faces[0].paints.all((_, paint) => paint == "glowing" or paint == "dark")
    expect row.faces[1..].all(face => face.paints.all((_, paint) => paint == "blank"))
  }
}

// This would notice a hint anywhere, such as in an attribute, a color or the order of the bars.
test "two sheets differ only in their waits and in which bars glow" {
  set_time_limit(120s)
  level = each(Level.all)
  sheets = [0, 1, 3].map(seed => without_clues(draw(blind_search.make(u64(seed), level), "")))
  expect sheets[0] == sheets[1] and sheets[0] == sheets[2]
}

test "the chart shows the digits that the clock uses" {
  digit = each(0..10)
  chart = reader.read_bars(chart_entry(digit).text())

  expect chart.paints.size == 7
  for spot, paint in chart.paints {
    expect (paint == "inked") == reader.lights(digit, spot.letter)
  }
}
