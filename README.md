# The Failing Motel Clock

A maker of puzzles about a digital clock with dead bars. SPEC.md describes it.
