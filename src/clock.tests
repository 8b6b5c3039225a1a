// Draws bars as three rows of text, so that a test can show what it expects.
fn sketch(bars: Bars) -> List<Text> {
  var rows: List<Text> = ["", "", ""]
  for place in Place.all {
    rows[0].add(" {mark(bars, place, :top, "_")} ")
    rows[1].add(mark(bars, place, :upper_left, "|") + mark(bars, place, :middle, "_"))
    rows[1].add(mark(bars, place, :upper_right, "|"))
    rows[2].add(mark(bars, place, :lower_left, "|") + mark(bars, place, :bottom, "_"))
    rows[2].add(mark(bars, place, :lower_right, "|"))
  }

  rows
}

fn mark(bars: Bars, place: Place, segment: Segment, stroke: Str) -> Text {
  if (Bar { place, segment }).is_in(bars) { stroke } else { " " }
}

test "every digit has its usual shape, in its own place" {
  expect sketch(face(1 * 60 + 23)) == [
    " _     _  _ ",
    "| |  | _| _|",
    "|_|  ||_  _|",
  ]
  expect sketch(face(14 * 60 + 56)) == [
    "       _  _ ",
    "  ||_||_ |_ ",
    "  |  | _||_|",
  ]
  expect sketch(face(7 * 60 + 8)) == [
    " _  _  _  _ ",
    "| |  || ||_|",
    "|_|  ||_||_|",
  ]
  expect sketch(face(23 * 60 + 49)) == [
    " _  _     _ ",
    " _| _||_||_|",
    "|_  _|  | _|",
  ]
}

test "no two times look alike on a working clock" {
  expect Set.of(List.filled_by(minutes_per_day, time => face(time))).size == minutes_per_day
}

expect format(later(9 * 60 + 59, 1)) == "10:00"
expect format(later(23 * 60 + 59, 1)) == "00:00"
expect format(later(23 * 60 + 40, 85)) == "01:05"
