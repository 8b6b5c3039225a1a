// The page that gives the answer, and the reasoning that leads to it.
import markup
import ./clock { Bar, face }
import ./display { Paint }
import ./evidence { Verdict }
import ./page
import ./puzzle { Puzzle }
import ./reasoning { Trial }

const trials_top = 268
const line_height = 22

table paint_of(verdict: Verdict) -> Paint {
  :dead    => :dead
  :working => :inked
  :unknown => :unknown
}

pub fn draw(puzzle: Puzzle, caption: Str) -> Text uses nothing {
  page.document(caption, content(puzzle))
}

pub fn content(puzzle: Puzzle) -> page.Content uses nothing {
  trials = reasoning.trials(puzzle)
  var lines = List<Html>()
  for at, trial in trials { lines.push(trial_line(trial, trials_top + at * line_height)) }

  top = trials_top + trials.size * line_height + 28
  bottom = top + page.timeline_height(puzzle)
  body: Html = """
    <text class="answer" x="36" y="181">The first look was at {clock.format(puzzle.start)}.</text>
    <text x="36" y="205">A bar that glows in any picture works, so wherever it’s dark it is simply unlit.</text>
    <text x="36" y="224">By that test, the minute digits allow {trials.size} starts. Call the starting hour H, see where each one</text>
    <text x="36" y="243">rolls over, and try that against the hour digits:</text>
    {lines}
    {page.timeline(puzzle, top, "THE READING, RESTORED", at => restored_reading(puzzle, at))}
    <g class="findings" transform="translate(0 {bottom})">{findings(puzzle)}</g>
    """
  page.Content { height: bottom + 170, body }
}

fn trial_line(trial: Trial, y: Int) -> Html {
  steps = trial.steps.map(step => step.words()).join(" → ")
  style = if trial.hour is none { "wrong" } else { "right" }
  """
    <text class="{style}" x="60" y="{y}">{steps}</text><text class="{style}" x="516" y="{y}">{trial.outcome()}</text>

    """
}

fn restored_paint(puzzle: Puzzle, at: Size, bar: Bar) -> Paint {
  require at < puzzle.glimpses.size

  // The bars that are filled in form the true time, and only a proved one is marked dead.
  claim if bar.is_in(face(puzzle.time(at))) { result is :inked | :dead } else { result == :unlit }
  claim if result == :dead { puzzle.verdict(bar) == :dead }

  // The inked ones are those that glow in the glimpse, so every other one is marked dead.
  claim (result == :inked) == bar.is_in(puzzle.glimpses[at].glowing)

  spec working = evidence.working_bars(puzzle.glimpses)
  prove evidence.fits(puzzle.start, puzzle.glimpses)
  prove puzzle.glimpses[at].glowing == (face(puzzle.time(at)) & working)
  proof clock.is_one_bit(bar, face(puzzle.time(at)), working)

  if bar.is_in(face(puzzle.time(at))) { paint_of(puzzle.verdict(bar)) } else { :unlit }
}

fn restored_reading(puzzle: Puzzle, at: Size) -> Html {
  """
    <text class="answer" x="60" y="104">{clock.format(puzzle.time(at))}</text>
    {display.draw_face(520, 18, :inked, bar => restored_paint(puzzle, at, bar))}
    """
}

fn findings(puzzle: Puzzle) -> Html {
  """
    <line class="rule" x1="36" y1="8" x2="764" y2="8"/>
    <text class="strong" x="36" y="42">What the pictures prove about each bar</text>
    {legend(72, :dead, "Dead: it’s dark at a time that should light it.")}
    {legend(100, :working, "Working: it glows in at least one picture.")}
    {legend(128, :unknown, "Can’t tell: none of these times lights it.")}
    {display.draw_face(520, 56, :inked, bar => finding_paint(puzzle, bar))}
    """
}

fn finding_paint(puzzle: Puzzle, bar: Bar) -> Paint {
  claim result is :dead | :inked | :unknown
  claim (result == :dead) == (puzzle.verdict(bar) == :dead)
  claim (result == :inked) == (puzzle.verdict(bar) == :working)

  paint_of(puzzle.verdict(bar))
}

fn legend(y: Int, verdict: Verdict, meaning: Str) -> Html {
  """
    <g transform="translate(31 {y - 4})">{display.draw_bar(0, :top, paint_of(verdict))}</g>
    <text x="82" y="{y + 5}">{meaning}</text>
    """
}
