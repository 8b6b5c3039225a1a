part of quality

// The true start still fits without a glimpse, so if it isn't the only one, it has a rival.
proof fn leaves_a_rival(start: Time, glimpses: [Glimpse], at: Size) {
  require at < glimpses.size, fits(start, glimpses)

  spec others = glimpses[..at] + glimpses[at + 1..]
  claim if fitting_starts(others).size != 1 { has_rival(start, others) }

  prove explains(start, ~evidence.working_bars(glimpses), others)
  spec starts = fitting_starts(others)
  if starts.size != 1 {
    spec other = if starts[0] == start { starts[1] } else { starts[0] }
    prove starts.has(other) and other != start
  }
}
