// These tests run the real main on a simulated machine.
import server/scenarios { CommandResult, check_all_or_nothing, read_file, run_command, write_file }
import ./reader

fn with_tool(scene: fn()) { scenarios.run(main, autostart: false, scene) }

fn saved(path: Str) -> Text { read_file(path) else panic("it wasn't saved") }

fn answer_to(sheet: Str) -> Text { reader.only_answer(reader.read_rows(sheet)).text() }

// For each glimpse, whether it shows its true time with no bar missing.
fn whole_glimpses(sheet: Str) -> List<Bool> {
  rows = reader.read_rows(sheet)
  times = reader.readings(reader.only_answer(rows), rows)
  List.filled_by(rows.size, at => {
    reader.all_spots().all(spot => rows[at].glows(spot) == times[at].lights(spot))
  })
}

// The level and seed of each puzzle in a booklet's list.
fn listed_puzzles(list: Str) -> List<Text> {
  list.lines().filter(line => line[0].is_digit()).map(line => "{line.cut(' ').1 else ""}")
}

fn expect_refusal(arguments: Str, complaint: Str) {
  refused = run_command(arguments)
  expect refused.exit_code == 2 and refused.stdout == "" and refused.stderr.contains(complaint)
}

// Single pages

test "it prints a puzzle, or saves the same one" with scenarios {
  with_tool(() => {
    printed = run_command("--seed 1 --level easy")
    expect printed.exit_code == 0 and printed.stderr == ""
    expect printed.stdout.starts_with("<svg ") and printed.stdout.ends_with("</svg>\n")

    expect run_command("-s 1 -l easy -o puzzle.svg") == CommandResult {}
    expect read_file("puzzle.svg") == printed.stdout
  })
}

// The other tests draw their own pages, so this shows that main adds nothing but the caption.
test "it prints the page of the seed and level that it was asked for" with scenarios {
  set_time_limit(120s)
  (arguments, level) = each(("-l easy", Level.easy), ("", Level.medium), ("-l hard", Level.hard))
  puzzle = blind_search.make(3, level)
  with_tool(() => {
    expect run_command("-s 3 {arguments}").stdout
      == puzzle_sheet.draw(puzzle, "Puzzle · seed 3 · {level.name}")
    expect run_command("-s 3 -k {arguments}").stdout
      == key_sheet.draw(puzzle, "Key · seed 3 · {level.name}")
  })
}

test "a random puzzle names the seed that makes it again" with scenarios {
  with_tool(() => {
    sheet = run_command("--level easy").stdout
    (_, some(rest)) = sheet.cut_text("seed ") else panic("the sheet names no seed")
    (seed, _) = rest.cut(' ')
    expect run_command("--level easy --seed {seed}").stdout == sheet
  })
}

test "the key belongs to the puzzle with the same seed and level" with scenarios {
  with_tool(() => {
    sheet = run_command("--seed 2 --level easy").stdout
    key = run_command("--seed 2 --level easy --key").stdout
    expect sheet.contains("Puzzle · seed 2 · easy") and key.contains("Key · seed 2 · easy")

    expect key.contains("The first look was at {answer_to(sheet)}.")
  })
}

test "the first glimpse lacks a bar of the answer, and the key gives that answer" with scenarios {
  set_time_limit(120s)
  arguments = each("--seed 887", "--seed 3240", "--start 21:11 --seed 209")
  with_tool(() => {
    expect run_command("{arguments} --level easy --out puzzle.svg") == CommandResult {}
    expect not whole_glimpses(saved("puzzle.svg"))[0]

    answer = answer_to(saved("puzzle.svg"))
    if arguments.contains("--start") { expect answer == "21:11" }
    key = run_command("{arguments} --level easy --key").stdout
    expect key.contains("The first look was at {answer}.")
  })
}

test "a later glimpse may be whole" with scenarios {
  with_tool(() => {
    expect whole_glimpses(run_command("--seed 1215 --level easy").stdout) == [false, false, true]
  })
}

// A chosen start

test "the answer is the start that was chosen" with scenarios {
  set_time_limit(120s)
  (time, arguments) = each(
    ("04:17", "--seed 7"),
    ("00:00", "--seed 18446744073709551615 --level easy"),
    ("09:11", "--level hard"),
  )

  with_tool(() => {
    expect run_command("--start {time} {arguments} --out puzzle.svg") == CommandResult {}
    expect answer_to(saved("puzzle.svg")) == time

    // Every sheet's rules name the first and last times of the day.
    expect not saved("puzzle.svg").replace("from 00:00 to 23:59", "").contains(time)
  })
}

test "the same start, seed and level make the same puzzle, and its key" with scenarios {
  set_time_limit(120s)
  (arguments, level) = each(("-l easy", Level.easy), ("", Level.medium), ("-l hard", Level.hard))
  puzzle = chosen_start.make(4 * 60 + 17, 7, level) else panic("it has a puzzle")
  with_tool(() => {
    expect run_command("--start 04:17 --seed 7 {arguments}").stdout
      == puzzle_sheet.draw(puzzle, "Puzzle · seed 7 · {level.name} · chosen start")

    expect run_command("--start 04:17 --seed 7 {arguments} --key --out key.svg") == CommandResult {}
    expect saved("key.svg") == key_sheet.draw(puzzle, "Key · seed 7 · {level.name} · chosen start")
    expect saved("key.svg").contains("The first look was at 04:17.")
  })
}

test "a random puzzle with a chosen start names the seed that makes it again" with scenarios {
  with_tool(() => {
    sheet = run_command("--start 02:42 --level easy").stdout
    seed = reader.between(sheet, "seed ", " ")
    expect run_command("--start 02:42 --level easy --seed {seed}").stdout == sheet
  })
}

// Booklets

// These also pin booklets that people may have printed, two of which reach the largest seed.
// test/printed.sh pins others, on the built program.
test "it saves a booklet or its keys, and lists the puzzles and the next seed" with scenarios {
  set_time_limit(120s)
  (arguments, puzzles, next) = each(
    (
      "--booklet 5 --seed 7",
      "1 easy seed 7\n2 easy seed 10\n3 medium seed 11\n4 medium seed 19\n5 hard seed 20\n",
      21,
    ),
    ("--booklet 3 --seed 171", "1 easy seed 171\n2 medium seed 173\n3 hard seed 175\n", 176),
    (
      "--booklet 3 --seed 18446744073709551615 --level easy",
      "1 easy seed 18446744073709551615\n2 easy seed 3\n3 easy seed 4\n",
      5,
    ),
    ("--booklet 2 --seed 178 --level hard", "1 hard seed 178\n2 hard seed 179\n", 180),
    (
      "--booklet 1 --seed 18446744073709551615 --level easy",
      "1 easy seed 18446744073709551615\n",
      0,
    ),
  )

  list = "{puzzles}next booklet: --seed {next}\n"
  with_tool(() => {
    expect run_command("{arguments} --out puzzles.html") == CommandResult { stdout: list }
    expect run_command("{arguments} --key --out keys.html") == CommandResult { stdout: list }
  })
}

test "it saves the booklet of the count, seed and level that it was asked for" with scenarios {
  set_time_limit(120s)
  (arguments, level) = each(("", none), ("-l medium", some(Level.medium)))
  plan = Plan { count: 2, seed: 171, level }
  entries = booklet.choose(plan)
  with_tool(() => {
    _ = run_command("--booklet 2 -s 171 {arguments} -o puzzles.html")
    _ = run_command("--booklet 2 -s 171 {arguments} -k -o keys.html")
    expect read_file("puzzles.html") == booklet_pages.puzzles(plan, entries)
    expect read_file("keys.html") == booklet_pages.keys(plan, entries)
  })
}

test "a loose page of a random booklet says how to make its keys" with scenarios {
  set_time_limit(120s)
  with_tool(() => {
    made = run_command("--booklet 2 --level easy --out puzzles.html")
    sheet = reader.read_pages(saved("puzzles.html"))[1]
    expect run_command(reader.between(sheet, "Its keys: ", "<")) == made

    key = reader.read_pages(saved("keys.html"))[1]
    expect key.contains("The first look was at {answer_to(sheet)}.")
  })
}

test "hint 2 counts the rollovers up to the first glimpse where that helps" with scenarios {
  set_time_limit(120s)
  (arguments, expected) = each(
    (
      "--booklet 4 --seed 0 --level hard",
      "By look 4, the hour has changed 4 times.|By look 3, the hour has changed 3 times.|"
        + "By look 2, the hour has changed twice.|By look 2, the hour has changed twice.",
    ),
    (
      "--booklet 3 --seed 27",
      "By look 2, the hour has not changed.|By look 3, the hour has not changed.|"
        + "By look 2, the hour has changed once.",
    ),
  )

  with_tool(() => {
    expect run_command("{arguments} --out puzzles.html").exit_code == 0
    last_page = reader.read_pages(saved("puzzles.html")).last() else panic("it has no page")
    expect reader.read_texts(last_page).filter(text => text.contains(" hour ")).join("|")
      == expected
  })
}

type FewPuzzles = Int where 1 <= it <= 3

test "a setter who follows the list gets fresh puzzles" (seed: u64, count: FewPuzzles)
    with scenarios {
  set_time_limit(120s)
  command = "--booklet {count} --level easy --out puzzles.html"
  with_tool(() => {
    this_week = run_command("{command} --seed {seed}").stdout
    expect this_week.contains("\nnext booklet: ")

    next_week = run_command("{command} {reader.between(this_week, "next booklet: ", "\n")}").stdout
    expect Set.of(listed_puzzles(this_week + next_week)).size == 2 * count
  })
}

// Runs that are refused

test "a wrong option is refused" with scenarios {
  (arguments, complaint) = each(
    ("--level cruel", "--level"),
    ("--seed 7 --level cruel", "--level"),
    ("--seed -1", "--seed"),
    ("--seed 18446744073709551616", "--seed"),
    ("extra", "operands"),
  )

  with_tool(() => expect_refusal(arguments, complaint))
}

test "a key to a random puzzle that nobody has seen is refused" with scenarios {
  with_tool(() => expect_refusal("--key", "--key needs the --seed"))
}

test "a start in the wrong form, or with the wrong options, is refused" with scenarios {
  (arguments, complaint) = each(
    ("--start 24:00 --seed 7", "--start"),
    ("--start 7:45 --seed 7", "--start"),
    ("--start 0745 --seed 7 --out page", "--start"),
    ("--start 07:60 --seed 7 --out page", "--start"),
    ("--start -7:45 --seed 7 --out page", "--start"),
    ("--start 04:17 --key", "--seed"),
    ("--start 04:17 --booklet 3 --seed 7 --out page", "--start"),
    ("--start 04:17 --booklet 3 --key", "--start"),
  )

  with_tool(() => {
    expect_refusal(arguments, complaint)
    expect read_file("page") is none
  })
}

test "a start that its level can't have is refused, with the levels that can" with scenarios {
  set_time_limit(120s)
  (time, level, advice) = each(
    ("04:22", "easy", "Try --level medium or --level hard."),
    ("18:00", "easy", "Try --level medium or --level hard."),
    ("15:45", "medium", "Try --level hard."),
    ("12:00", "medium", "No other level has it either, so choose another time."),
  )

  with_tool(() => {
    write_file("puzzle.svg", "last week's puzzle")
    expect run_command("--start {time} --level {level} --out puzzle.svg") == CommandResult {
      exit_code: 2,
      stderr: "motel-clock: --start {time} isn't the answer to any {level} puzzle. {advice}\n",
    }

    expect read_file("puzzle.svg") == "last week's puzzle"
  })
}

test "a start that no level has prints no page" with scenarios {
  with_tool(() => expect_refusal("--start 12:00 --seed 7", "another"))
}

test "a booklet with a wrong count, no file, or keys but no seed is refused" with scenarios {
  (arguments, complaint) = each(
    ("--booklet 25 --seed 7 --out puzzles.html", "--booklet"),
    ("--booklet 0 --seed 7 --out puzzles.html", "--booklet"),
    ("--booklet -1 --seed 7 --out puzzles.html", "--booklet"),
    ("--booklet few --seed 7 --out puzzles.html", "--booklet"),
    ("--booklet 3 --seed 7", "--out"),
    ("--booklet 3 --key --out puzzles.html", "--key needs the --seed"),
  )

  with_tool(() => {
    expect_refusal(arguments, complaint)
    expect read_file("puzzles.html") is none
  })
}

// Files that can't be saved

test "a file that can't be saved is reported" with scenarios {
  with_tool(() => {
    expect run_command("-s 1 -l easy -o missing/puzzle.svg") == CommandResult {
      exit_code: 1,
      stderr: "motel-clock: \"missing/puzzle.svg\": no such file or folder\n",
    }
  })
}

test "a booklet that can't be saved is reported, and isn't listed" with scenarios {
  with_tool(() => {
    expect run_command("--booklet 1 --seed 7 --out missing/puzzles.html") == CommandResult {
      exit_code: 1,
      stderr: "motel-clock: \"missing/puzzles.html\": no such file or folder\n",
    }
  })
}

test "a crash or a failing disk never leaves half a booklet" with scenarios {
  set_time_limit(120s)
  with_tool(() => {
    write_file("puzzles.html", "last week's booklet")
    check_all_or_nothing("--booklet 1 --seed 7 --out puzzles.html")
  })
}
