// These tests run the real main on a simulated machine.
import server/scenarios { CommandResult, read_file, run_command }
import ./reader

fn with_tool(scene: fn()) { scenarios.run(main, autostart: false, scene) }

test "it prints a puzzle, or saves the same one" with scenarios {
  with_tool(() => {
    printed = run_command("--seed 1 --level easy")
    expect printed.exit_code == 0 and printed.stderr == ""
    expect printed.stdout.starts_with("<svg ") and printed.stdout.ends_with("</svg>\n")

    expect run_command("-s 1 -l easy -o puzzle.svg") == CommandResult {}
    expect read_file("puzzle.svg") == printed.stdout
  })
}

// The other tests draw their own pages, so this shows that main adds nothing but the caption.
test "it prints the page of the seed and level that it was asked for" with scenarios {
  set_time_limit(120s)
  (arguments, level) = each(("-l easy", Level.easy), ("", Level.medium), ("-l hard", Level.hard))
  puzzle = maker.make(3, level)
  with_tool(() => {
    expect run_command("-s 3 {arguments}").stdout
      == puzzle_sheet.draw(puzzle, "Puzzle · seed 3 · {level.name}")
    expect run_command("-s 3 -k {arguments}").stdout
      == key_sheet.draw(puzzle, "Key · seed 3 · {level.name}")
  })
}

test "a random puzzle names the seed that makes it again" with scenarios {
  with_tool(() => {
    sheet = run_command("--level easy").stdout
    (_, some(rest)) = sheet.cut_text("seed ") else panic("the sheet names no seed")
    (seed, _) = rest.cut(' ')
    expect run_command("--level easy --seed {seed}").stdout == sheet
  })
}

test "the key belongs to the puzzle with the same seed and level" with scenarios {
  with_tool(() => {
    sheet = run_command("--seed 2 --level easy").stdout
    key = run_command("--seed 2 --level easy --key").stdout
    expect sheet.contains("Puzzle · seed 2 · easy") and key.contains("Key · seed 2 · easy")

    [start] = reader.solve(reader.read_rows(sheet), reader.all_spots()) else panic("no one answer")
    expect key.contains("The first look was at {start.text()}.")
  })
}

test "a key to a random puzzle that nobody has seen is refused" with scenarios {
  with_tool(() => {
    refused = run_command("--key")
    expect refused.exit_code == 2 and refused.stdout == ""
    expect refused.stderr.contains("--key needs the --seed")
  })
}

test "a wrong option is refused" with scenarios {
  with_tool(() => {
    for arguments in ["--level cruel", "--seed -1", "--seed 18446744073709551616", "extra"] {
      refused = run_command(arguments)
      expect refused.exit_code == 2 and refused.stdout == ""
    }
  })
}

test "a file that can't be saved is reported" with scenarios {
  with_tool(() => {
    expect run_command("-s 1 -l easy -o missing/puzzle.svg") == CommandResult {
      exit_code: 1,
      stderr: "motel-clock: \"missing/puzzle.svg\": no such file or folder\n",
    }
  })
}
