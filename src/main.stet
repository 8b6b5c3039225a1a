import cli
import io
import ./booklet { Plan }
import ./booklet_pages
import ./key_sheet
import ./maker { Level }
import ./puzzle_sheet

// Makes a puzzle about a motel clock with dead bars, as an SVG picture, or a booklet of them.
data Options {
  seed: u64?,             // which puzzle to make, or a booklet's first (a random one if left out)
  level: Level?,          // how hard it is; if left out, a puzzle is medium and a booklet climbs
  key: Bool,              // draw the answer key instead of the puzzle
  out: cli.File?,         // save the picture here instead of printing it
  count: booklet.Count?,  // save N puzzles to --out, as one HTML file to print
}
  where seed is not none or not key, "--key needs the --seed that's printed on the puzzle",
    count is none or out is not none, "--booklet needs --out FILE"

Options is cli.Cli {
  seed as "-s --seed N",
  level as "-l --level",
  key as "-k --key",
  out as "-o --out FILE",
  count as "--booklet N"
}

// A random seed is kept short, so that it's easy to copy from the sheet.
const random_seeds = 1_000_000

fn main() -> u8 {
  options = cli.read<Options>("motel-clock") catch e { return cli.report(e) }
  seed = options.seed else u64(Random.below(random_seeds))
  out = options.out?.path()
  {
    if options.count is some(count) {
      save_booklet(Plan { count, seed, level: options.level }, options.key, out)
    } else {
      write_page(seed, options.level else :medium, options.key, out)
    }
  } catch e {
    return io.report(1, "motel-clock: {e}")
  }

  0
}

fn write_page(seed: u64, level: Level, is_key: Bool, out: Path?) {
  puzzle = maker.make(seed, level)
  name = "seed {seed} · {level.name}"
  picture = if is_key {
    key_sheet.draw(puzzle, "Key · {name}")
  } else {
    puzzle_sheet.draw(puzzle, "Puzzle · {name}")
  }

  io.save_or_print(out, add => add(picture))
}

fn save_booklet(plan: Plan, is_key: Bool, out: Path?) {
  // The list is only printed once the booklet is saved.
  claim before Console.print(_) { io.save_or_print returned _ }

  entries = booklet.choose(plan)
  file = if is_key {
    booklet_pages.keys(plan, entries)
  } else {
    booklet_pages.puzzles(plan, entries)
  }

  io.save_or_print(out, add => add(file))
  for at, entry in entries {
    Console.print("{at + 1} {entry.level.name} seed {entry.seed}")
  }
}
