// Draws bars as three rows of text, so that a test can show what it expects.
fn sketch(bars: Bars) -> List<Text> {
  var rows: List<Text> = ["", "", ""]
  for place in Place.all {
    rows[0].add(" {mark(bars, place, :top, "_")} ")
    rows[1].add(mark(bars, place, :upper_left, "|") + mark(bars, place, :middle, "_"))
    rows[1].add(mark(bars, place, :upper_right, "|"))
    rows[2].add(mark(bars, place, :lower_left, "|") + mark(bars, place, :bottom, "_"))
    rows[2].add(mark(bars, place, :lower_right, "|"))
  }

  rows
}

fn mark(bars: Bars, place: Place, segment: Segment, stroke: Str) -> Text {
  if (Bar { place, segment }).is_in(bars) { stroke } else { " " }
}

test "every digit has its usual shape, in its own place" {
  expect sketch(face(1 * 60 + 23)) == [
    " _     _  _ ",
    "| |  | _| _|",
    "|_|  ||_  _|",
  ]
  expect sketch(face(14 * 60 + 56)) == [
    "       _  _ ",
    "  ||_||_ |_ ",
    "  |  | _||_|",
  ]
  expect sketch(face(7 * 60 + 8)) == [
    " _  _  _  _ ",
    "| |  || ||_|",
    "|_|  ||_||_|",
  ]
  expect sketch(face(23 * 60 + 49)) == [
    " _  _     _ ",
    " _| _||_||_|",
    "|_  _|  | _|",
  ]
}

test "no two times look alike on a working clock" {
  expect Set.of(List.filled_by(minutes_per_day, time => face(time))).size == minutes_per_day
}

expect format(later(9 * 60 + 59, 1)) == "10:00"
expect format(later(23 * 60 + 59, 1)) == "00:00"
expect format(later(23 * 60 + 40, 85)) == "01:05"

test "every time is read back as it's written" {
  for time in 0..minutes_per_day { expect parse(format(time)) == time }
}

test "a time in any other form isn't read" {
  for text in [
    "", "7:45", "0745", "07:60", "24:00", "07:4", "007:45", "07:45:00", "07.45", "+7:45", "07:-5",
    " 7:45", "07:45 ", "07:45\n", "0a:45", "٧:45",
  ] {
    expect parse(text) is none
  }
}
