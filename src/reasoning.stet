// The key's reasoning: each starting minute that a reader has to try, and how it turns out.
import ./clock { Bars, Time, later }
import ./evidence { Glimpse, explains }
import ./puzzle { Puzzle }
import ./rollover

// The time in one glimpse, for a start in an unknown hour H: H plus `hours`, and `minute` past.
pub data Step { hours: Int, minute: Int }

// One starting minute, followed through the glimpses. `hour` is the starting hour that fits, if
// any.
pub data Trial { minute: Time, steps: List<Step>, hour: Int? }

// Whether each step is the trial's minute, moved on by just the time that has passed.
pub spec fn has_true_steps(trial: Trial, glimpses: [Glimpse]) -> Bool {
  trial.steps.size == glimpses.size and every at, step in trial.steps {
    0 <= step.minute < 60 and step.hours * 60 + step.minute == trial.minute + glimpses[at].elapsed
  }
}

// Whether the trial's hour fits its minute, and no other does, whichever bars are supposed dead.
pub spec fn has_true_outcome(trial: Trial, glimpses: [Glimpse]) -> Bool {
  (if trial.hour is some(hour) { 0 <= hour < 24 }) and every start: Time {
    if start % 60 == trial.minute {
      (trial.hour == start / 60) == any dead: Bars { explains(start, dead, glimpses) }
    }
  }
}

pub fn trials(puzzle: Puzzle) -> List<Trial> {
  // There's one for each minute to try, in order, and no other.
  claim result.map(trial => trial.minute) == puzzle.minutes_to_try()

  claim every trial in result { has_true_steps(trial, puzzle.glimpses) }
  claim every trial in result { has_true_outcome(trial, puzzle.glimpses) }

  // One of them gives the answer.
  claim any trial in result {
    trial.minute == puzzle.start % 60 and trial.hour == puzzle.start / 60
  }

  puzzle.minutes_to_try().map(minute => follow(puzzle, minute))
}

// Only the true minute can fit any hour, since the puzzle has only one start.
fn follow(puzzle: Puzzle, minute: Time) -> Trial {
  claim result.minute == minute
  claim if minute < 60 { has_true_steps(result, puzzle.glimpses) }
  claim has_true_outcome(result, puzzle.glimpses)

  steps = puzzle.glimpses.map(glimpse => {
    Step { hours: rollover.rollovers(minute, glimpse), minute: later(minute, glimpse.elapsed) % 60 }
  })

  Trial { minute, steps, hour: if minute == puzzle.start % 60 { puzzle.start / 60 } else { none } }
}

pub fn Step.words(self) -> Text {
  claim if @hours == 0 { result == "H:{@minute.zero_pad(2)}" }
  claim if @hours != 0 { result == "(H+{@hours}):{@minute.zero_pad(2)}" }

  hour = if @hours == 0 { "H" } else { "(H+{@hours})" }
  "{hour}:{@minute.zero_pad(2)}"
}

pub fn Trial.outcome(self) -> Text {
  claim if @hour is some(hour) { result == "Only H = {hour.zero_pad(2)} fits." }
  claim if @hour is none { result == "No hour fits." }

  hour = @hour else return "No hour fits."
  "Only H = {hour.zero_pad(2)} fits."
}
