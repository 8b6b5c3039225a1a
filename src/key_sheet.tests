import ./blind_search
import ./levels { Level }
import ./puzzle_sheet
import ./reader {
  Reading, Row, all_spots, between, could_be_dead, could_be_working, minutes_to_try, only_answer,
  read_rows, solve,
}

test "the key says just what a reader can prove from the puzzle sheet" {
  set_time_limit(120s)
  puzzle = blind_search.make(each(1, 5, 6), each(Level.all))
  rows = read_rows(puzzle_sheet.draw(puzzle, ""))
  start = only_answer(rows)
  times = reader.readings(start, rows)

  (upper_part, some(findings)) =
    draw(puzzle, "").cut_text("class=\"findings\"") else panic("the key has no findings")
  expect upper_part.contains("The first look was at {start.text()}.")

  chart = reader.read_faces(findings)[0]
  for spot in all_spots() {
    expected = match (could_be_dead(spot, rows), could_be_working(spot, times, rows)) {
      (true, false) => "dead"
      (true, true) => "unknown"
      (false, _) => "inked"
    }

    expect chart.paints[spot] == expected
  }

  key_rows = read_rows(upper_part)
  expect key_rows.size == rows.size
  for at, row in key_rows {
    expect row.wait == rows[at].wait and row.faces[0] == rows[at].faces[0]
    expect row.source.contains(">{times[at].text()}<")
    for spot in all_spots() {
      expected = if row.glows(spot) {
        "inked"
      } else if times[at].lights(spot) {
        "dead"
      } else {
        "unlit"
      }

      expect row.faces[1].paints[spot] == expected
    }
  }
}

test "the legend shows each kind of bar beside its own meaning" {
  expect reader.read_legend(draw(blind_search.make(1, :easy), "")) == [
    ("dead", "Dead: it’s dark at a time that should light it."),
    ("inked", "Working: it glows in at least one picture."),
    ("unknown", "Can’t tell: none of these times lights it."),
  ]
}

test "the key tries every minute that a reader would have to" {
  set_time_limit(120s)
  puzzle = blind_search.make(each(1, 5), each(Level.all))
  key = draw(puzzle, "")
  minutes = minutes_to_try(read_rows(key))

  expect key.count(">H:") == minutes.size and key.count("No hour fits.") == minutes.size - 1
  for start in minutes { expect key.contains(">H:{start.minute.zero_pad(2)} → ") }
}

test "the reasoning follows each minute across midnight" {
  key = draw(blind_search.make(0, :easy), "")

  expect key.contains("The first look was at 23:36.")
  expect between(key, "<text class=\"wrong\"", "\n")
    == " x=\"60\" y=\"268\">H:06 → H:45 → (H+1):00</text>"
      + "<text class=\"wrong\" x=\"516\" y=\"268\">No hour fits.</text>"
  expect key.contains(">H:36 → (H+1):15 → (H+1):30<") and key.contains(">Only H = 23 fits.<")
  expect key.contains(">00:15<") and key.contains(">00:30<")
}

test "the reasoning counts every rollover" {
  set_time_limit(120s)
  expect reader.read_trials(draw(blind_search.make(11, :hard), "")) == [
    ("wrong", "H:06 → (H+1):45 → (H+2):40 → (H+4):04", "No hour fits."),
    ("right", "H:36 → (H+2):15 → (H+3):10 → (H+4):34", "Only H = 05 fits."),
  ]
}

test "the reasoning is word for word what a reader works out from the glimpses" {
  set_time_limit(120s)
  check_reasoning(draw(blind_search.make(each(0, 3, 7), each(Level.all)), ""))
}

// Nine puzzles in ten leave just two.
test "the reasoning is right with three or four minutes to try" {
  set_time_limit(120s)
  (seed, level, count) = each((8, Level.hard, 3), (120, Level.medium, 4))
  key = draw(blind_search.make(u64(seed), level), "")

  expect reader.read_trials(key).size == count
  check_reasoning(key)
}

fn check_reasoning(key: Str) {
  rows = read_rows(key)
  answers = solve(rows, all_spots())
  minutes = minutes_to_try(rows)

  expect key.contains("the minute digits allow {minutes.size} starts.")
  expect reader.read_trials(key) == minutes.map(start => expected_trial(start, rows, answers))
}

// The start is in hour 0, so each reading's hour is how many times it has rolled over.
fn expected_trial(start: Reading, rows: [Row], answers: [Reading]) -> (Text, Text, Text) {
  steps = reader.readings(start, rows)
    .map(time => "(H+{time.hour}):{time.minute.zero_pad(2)}".replace("(H+0)", "H"))
    .join(" → ")

  match answers.filter(answer => answer.minute == start.minute) {
    [] => ("wrong", steps, "No hour fits.")
    [answer] => ("right", steps, "Only H = {answer.hour.zero_pad(2)} fits.")
    else => panic("several hours fit")
  }
}
