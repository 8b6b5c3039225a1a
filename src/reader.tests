// A model of the reader, who has only the SVG. It finds each bar by where it's drawn, and solves
// the puzzle slowly from the spec's words. It must call nothing of the program's.

// A bar is its digit's position from the left, and its usual letter: a is the top, b to f go
// clockwise from there, and g is the middle.
pub data Spot { digit: Int, letter: u8 }

// How each bar of a face is drawn.
pub data Face { paints: Map<Spot, Text> }

pub data Row { wait: Int, faces: List<Face>, source: Text }
pub data Reading { hour: Int, minute: Int }

const digit_letters: List<Text> = [
  "abcdef", "bc", "abdeg", "abcdg", "bcfg", "acdfg", "acdefg", "abc", "abcdefg", "abcdfg",
]

pub fn all_spots() -> List<Spot> {
  List.filled_by(28, at => Spot { digit: at / 7, letter: "abcdefg"[at % 7] })
}

pub fn hour_spots() -> List<Spot> { all_spots().filter(spot => spot.digit < 2) }

pub fn minute_spots() -> List<Spot> { all_spots().filter(spot => spot.digit >= 2) }

pub fn between(text: Str, before: Str, after: Str) -> Text {
  (_, some(rest)) = text.cut_text(before) else panic("a part of the page is missing")
  rest.cut_text(after).0
}

fn number(text: Str) -> Int { text.to_int() else panic("that isn't a number") }

fn spot_at(points: Str) -> Spot {
  corners = points.words().list()
  x = corners.sum(corner => number(corner.cut(',').0)) / corners.size
  y = corners.sum(corner => number(corner.cut(',').1 else "")) / corners.size
  lefts = [0, 58, 136, 194]
  digit = lefts.find_last_where(left => left <= x) else panic("a bar is off the face")
  letter: u8 = match ((x - lefts[digit]) / 15, y / 16) {
    (1, 0) => 'a'
    (2, 1) => 'b'
    (2, 3) => 'c'
    (1, 4) => 'd'
    (0, 3) => 'e'
    (0, 1) => 'f'
    (1, 2) => 'g'
    else => panic("a bar is out of place")
  }

  Spot { digit, letter }
}

// Reads the bars up to the end of their group.
pub fn read_bars(source: Str) -> Face {
  var paints = Map<Spot, Text>()
  for polygon in source.cut_text("</g>").0.split_text("<polygon ").list()[1..] {
    spot = spot_at(between(polygon, "points='", "'"))
    if paints.has(spot) { panic("a bar is drawn twice") }
    paints[spot] = between(polygon, "class='", "'")
  }

  Face { paints }
}

pub fn read_faces(source: Str) -> List<Face> {
  source.split_text("<g class=\"face\"").list()[1..].map(part => read_bars(part))
}

pub fn read_rows(page: Str) -> List<Row> {
  page.split_text("<g class=\"row\"").list()[1..].map(source => {
    label = between(source, "y=\"56\">", "<")
    wait = if label == "First" { 0 } else { number(label.trim_suffix(" minutes")) }
    Row { wait, faces: read_faces(source), source }
  })
}

// Each line of the key's reasoning: its class, its steps and its outcome.
pub fn read_trials(key: Str) -> List<(Text, Text, Text)> {
  key.lines().filter(line => line.contains(">H:")).map(line => {
    [steps, outcome, _] = line.split_text("</text>").list() else panic("a trial has two parts")
    (between(line, "class=\"", "\""), between(steps, ">", "<"), between(outcome, ">", "<"))
  })
}

// Each sample bar in the key's legend, and the words that are level with it.
pub fn read_legend(key: Str) -> List<(Text, Text)> {
  legend = between(key, "<g class=\"findings\"", "<g class=\"face\"")
  legend.split_text("<g transform=\"translate(31 ").list()[1..].map(entry => {
    baseline = number(entry.cut(')').0) + 9
    (between(entry, "class='", "'"), between(entry, "y=\"{baseline}\">", "<"))
  })
}

pub fn Row.glows(self, spot: Spot) -> Bool { @faces[0].paints[spot] == "glowing" }

pub fn Reading.text(self) -> Text { "{@hour.zero_pad(2)}:{@minute.zero_pad(2)}" }

pub fn lights(digit: Int, letter: u8) -> Bool { digit_letters[digit].has(letter) }

pub fn Reading.lights(self, spot: Spot) -> Bool {
  lights([@hour / 10, @hour % 10, @minute / 10, @minute % 10][spot.digit], spot.letter)
}

// The time in each row, counted a minute at a time.
pub fn readings(start: Reading, rows: [Row]) -> List<Reading> {
  var now = start, times = List<Reading>()
  for row in rows {
    for _ in 0..row.wait {
      now.minute += 1
      if now.minute == 60 { now = Reading { hour: now.hour + 1, minute: 0 } }
      if now.hour == 24 { now.hour = 0 }
    }

    times.push(now)
  }

  times
}

pub fn could_be_dead(spot: Spot, rows: [Row]) -> Bool { rows.all(row => not row.glows(spot)) }

pub fn could_be_working(spot: Spot, times: [Reading], rows: [Row]) -> Bool {
  for at, row in rows {
    if row.glows(spot) != times[at].lights(spot) { return false }
  }

  true
}

// Every start at which each of these bars could be either dead or working.
pub fn solve(rows: [Row], spots: [Spot]) -> List<Reading> {
  List.filled_by(24 * 60, at => Reading { hour: at / 60, minute: at % 60 }).filter(start => {
    times = readings(start, rows)
    spots.all(spot => could_be_dead(spot, rows) or could_be_working(spot, times, rows))
  })
}

pub fn only_answer(rows: [Row]) -> Reading {
  [start] = solve(rows, all_spots()) else panic("there should be just one answer")
  start
}

// The starts that the minute digits allow, each as a time in hour 0.
pub fn minutes_to_try(rows: [Row]) -> List<Reading> {
  solve(rows, minute_spots()).filter(start => start.hour == 0)
}

pub fn must_be_dead(start: Reading, rows: [Row], spots: [Spot]) -> List<Spot> {
  times = readings(start, rows)
  spots.filter(spot => not could_be_working(spot, times, rows))
}

// A puzzle's or a booklet's source, with no bar glowing and no waits.
pub fn without_clues(source: Str) -> Text {
  var rest = source.replace("class='glowing'", "class='dark'")
  for row in read_rows(source) { rest = rest.replace(">{row.wait} minutes<", "><") }
  rest
}

// The source of each page of a booklet.
pub fn read_pages(booklet: Str) -> List<Text> {
  booklet.split_text("<section>").list()[1..].map(rest => "{rest.cut_text("</section>").0}")
}

// The words of each text on a page, in the order of the source.
pub fn read_texts(page: Str) -> List<Text> {
  page.split_text("<text ").list()[1..].map(rest => between(rest, ">", "<"))
}
