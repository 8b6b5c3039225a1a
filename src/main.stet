import cli
import io
import ./key_sheet
import ./maker { Level }
import ./puzzle_sheet

// Makes a puzzle about a motel clock with dead bars, as an SVG picture.
data Options {
  seed: u64?,              // which puzzle to make (a random one if left out)
  level: Level = :medium,  // how hard it is
  key: Bool,               // draw the answer key instead of the puzzle
  out: cli.File?,          // save the picture here instead of printing it
} where seed is not none or not key, "--key needs the --seed that's printed on the puzzle"

Options is cli.Cli {
  seed as "-s --seed N", level as "-l --level", key as "-k --key", out as "-o --out FILE"
}

// A random seed is kept short, so that it's easy to copy from the sheet.
const random_seeds = 1_000_000

fn main() -> u8 {
  options = cli.read<Options>("motel-clock") catch e { return cli.report(e) }
  seed = options.seed else u64(Random.below(random_seeds))
  puzzle = maker.make(seed, options.level)
  name = "seed {seed} · {options.level.name}"
  picture = if options.key {
    key_sheet.draw(puzzle, "Key · {name}")
  } else {
    puzzle_sheet.draw(puzzle, "Puzzle · {name}")
  }

  io.save_or_print(options.out?.path(), add => add(picture)) catch e {
    return io.report(1, "motel-clock: {e}")
  }

  0
}
