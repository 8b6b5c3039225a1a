import cli
import io
import system
import ./blind_search
import ./booklet { Plan }
import ./booklet_pages
import ./caption { Kind }
import ./chosen_start
import ./clock { Time }
import ./key_sheet
import ./levels { Level }
import ./puzzle { Puzzle }
import ./puzzle_sheet

// Makes a puzzle about a motel clock with dead bars, as an SVG picture, or a booklet of them.
data Options {
  seed: u64?,             // which puzzle to make, or a booklet's first (a random one if left out)
  level: Level?,          // how hard it is; if left out, a puzzle is medium and a booklet climbs
  start: Start?,          // make this time the answer; give it again with --key
  key: Bool,              // draw the answer key instead of the puzzle
  out: cli.File?,         // save the picture here instead of printing it
  count: booklet.Count?,  // save N puzzles to --out, as one HTML file to print
}
  where start is none or count is none, "--start makes one puzzle, so it can't go with --booklet",
    seed is not none or not key, "--key needs the --seed that's printed on the puzzle",
    count is none or out is not none, "--booklet needs --out FILE"

Options is cli.Cli {
  seed as "-s --seed N",
  level as "-l --level",
  start as "--start HH:MM",
  key as "-k --key",
  out as "-o --out FILE",
  count as "--booklet N"
}

data Start { time: Time }

Start is Shown {
  fn text(self) -> Text { clock.format(@time) }
}

Start is FromText {
  misfit = "must be a time from 00:00 to 23:59, written as HH:MM"

  fn read(text: Str) -> Start? { Start { time: try clock.parse(text) } }
}

// A random seed is kept short, so that it's easy to copy from the sheet.
const random_seeds = 1_000_000

// No puzzle of the level that was asked for has this start.
type ImpossibleStart { start: Start }

fn main() -> u8 {
  options = cli.read<Options>("motel-clock") catch e { return cli.report(e) }
  seed = options.seed else u64(Random.below(random_seeds))
  level = options.level else :medium
  kind: Kind = if options.key { :key } else { :puzzle }
  {
    if options.count is some(count) {
      file = options.out else panic("Options refuses --booklet without --out")
      save_booklet(Plan { count, seed, level: options.level }, kind, file.path())
    } else {
      write_page(options.start, seed, level, kind, options.out?.path())
    }
  } catch e {
    return match e {
      ImpossibleStart(impossible) => refuse(impossible.start, seed, level)
      io.Error(reason) => io.report(1, "motel-clock: {reason}")
    }
  }

  0
}

fn write_page(start: Start?, seed: u64, level: Level, kind: Kind, out: Path?) {
  puzzle = make_puzzle(start, seed, level)
  heading = caption.single(kind, seed, level, is_start_chosen: start is not none)
  page = match kind {
    :puzzle => puzzle_sheet.draw(puzzle, heading)
    :key => key_sheet.draw(puzzle, heading)
  }

  io.save_or_print(out, add => add(page))
}

fn make_puzzle(chosen: Start?, seed: u64, level: Level) -> Puzzle {
  start = chosen else return blind_search.make(seed, level)
  chosen_start.make(start.time, seed, level) else fail ImpossibleStart { start }
}

// Says that no puzzle of this level has the start, and which levels to try instead.
fn refuse(start: Start, seed: u64, level: Level) -> u8 {
  others = Level.all.filter(other => {
    other != level and chosen_start.make(start.time, seed, other) is not none
  })

  advice = if others.is_empty() {
    "No other level has it either, so choose another time."
  } else {
    "Try {others.map(other => "--level {other.name}").join(" or ")}."
  }

  message = "--start {start} isn't the answer to any {level.name} puzzle. {advice}"
  io.report(2, "motel-clock: {system.unquoted_line(message)}")
}

fn save_booklet(plan: Plan, kind: Kind, out: Path) {
  // The list is only printed once the booklet is saved.
  claim before Console.print(_) { io.save_or_print returned _ }

  entries = booklet.choose(plan)
  file = match kind {
    :puzzle => booklet_pages.puzzles(plan, entries)
    :key => booklet_pages.keys(plan, entries)
  }

  // Unlike `io.save`, this can also write to a pipe.
  io.save_or_print(out, add => add(file))
  for at, entry in entries {
    Console.print("{at + 1} {entry.level.name} seed {entry.seed}")
  }

  Console.print("next booklet: --seed {booklet.next_seed(entries)}")
}
