import cli
import io
import system
import ./blind_search
import ./booklet { Plan }
import ./booklet_pages
import ./chosen_start
import ./clock { Time }
import ./key_sheet
import ./levels { Level }
import ./puzzle { Puzzle }
import ./puzzle_sheet

// Makes a puzzle about a motel clock with dead bars, as an SVG picture, or a booklet of them.
data Options {
  seed: u64?,             // which puzzle to make, or a booklet's first (a random one if left out)
  level: Level?,          // how hard it is; if left out, a puzzle is medium and a booklet climbs
  start: Start?,          // make this time the answer; give it again with --key
  key: Bool,              // draw the answer key instead of the puzzle
  out: cli.File?,         // save the picture here instead of printing it
  count: booklet.Count?,  // save N puzzles to --out, as one HTML file to print
}
  where start is none or count is none, "--start makes one puzzle, so it can't go with --booklet",
    seed is not none or not key, "--key needs the --seed that's printed on the puzzle",
    count is none or out is not none, "--booklet needs --out FILE"

Options is cli.Cli {
  seed as "-s --seed N",
  level as "-l --level",
  start as "--start HH:MM",
  key as "-k --key",
  out as "-o --out FILE",
  count as "--booklet N"
}

data Start { time: Time }

Start is Shown {
  fn text(self) -> Text { clock.format(@time) }
}

Start is FromText {
  misfit = "must be a time from 00:00 to 23:59, written as HH:MM"

  fn read(text: Str) -> Start? { Start { time: try clock.parse(text) } }
}

// A random seed is kept short, so that it's easy to copy from the sheet.
const random_seeds = 1_000_000

fn main() -> u8 {
  options = cli.read<Options>("motel-clock") catch e { return cli.report(e) }
  seed = options.seed else u64(Random.below(random_seeds))
  level = options.level else :medium
  out = options.out?.path()
  {
    if options.count is some(count) {
      save_booklet(Plan { count, seed, level: options.level }, options.key, out)
    } else if options.start is some(start) {
      puzzle = chosen_start.make(start.time, seed, level) else return refuse(start, seed, level)

      // The seed and level alone would make another key, but the time would be a giveaway.
      write_page(puzzle, "{page_name(seed, level)} · chosen start", options.key, out)
    } else {
      write_page(blind_search.make(seed, level), page_name(seed, level), options.key, out)
    }
  } catch e {
    return io.report(1, "motel-clock: {e}")
  }

  0
}

// Says that no puzzle of this level has the start, and which levels to try instead.
fn refuse(start: Start, seed: u64, level: Level) -> u8 {
  others = Level.all.filter(other => {
    other != level and chosen_start.make(start.time, seed, other) is not none
  })

  advice = if others.is_empty() {
    "No other level has it either, so choose another time."
  } else {
    "Try {others.map(other => "--level {other.name}").join(" or ")}."
  }

  message = "--start {start} isn't the answer to any {level.name} puzzle. {advice}"
  io.report(2, "motel-clock: {system.unquoted_line(message)}")
}

fn page_name(seed: u64, level: Level) -> Text { "seed {seed} · {level.name}" }

fn write_page(puzzle: Puzzle, name: Str, is_key: Bool, out: Path?) {
  picture = if is_key {
    key_sheet.draw(puzzle, "Key · {name}")
  } else {
    puzzle_sheet.draw(puzzle, "Puzzle · {name}")
  }

  io.save_or_print(out, add => add(picture))
}

fn save_booklet(plan: Plan, is_key: Bool, out: Path?) {
  // The list is only printed once the booklet is saved.
  claim before Console.print(_) { io.save_or_print returned _ }

  entries = booklet.choose(plan)
  file = if is_key {
    booklet_pages.keys(plan, entries)
  } else {
    booklet_pages.puzzles(plan, entries)
  }

  io.save_or_print(out, add => add(file))
  for at, entry in entries {
    Console.print("{at + 1} {entry.level.name} seed {entry.seed}")
  }

  // This is the first seed that the booklet didn't try. After the largest comes 0.
  Console.print("next booklet: --seed {entries[entries.size - 1].seed +% 1}")
}
