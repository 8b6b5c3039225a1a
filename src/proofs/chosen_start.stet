part of chosen_start

// If every glimpse were from 10:00 to 19:59, a start ten hours earlier would fit too.
proof fn outlasts_a_leading_one(puzzle: Puzzle) {
  require puzzle.start >= 10 * 60
  claim any glimpse in puzzle.glimpses { puzzle.start + glimpse.elapsed >= 20 * 60 }

  spec earlier = puzzle.start - 10 * 60
  spec dead = ~evidence.working_bars(puzzle.glimpses)
  spec not_in_one = (clock.shape(0) & ~clock.shape(1)) << Place.hour_tens.shift
  prove fits(puzzle.start, puzzle.glimpses)
  if puzzle.glimpses.all(glimpse => puzzle.start + glimpse.elapsed < 20 * 60) {
    prove every glimpse in puzzle.glimpses {
      glimpse.glowing == (clock.face(clock.later(earlier, glimpse.elapsed)) & ~(dead | not_in_one))
    } by {
      spec time = clock.later(puzzle.start, glimpse.elapsed)

      // The earlier clock stays just ten hours behind.
      prove clock.later(earlier, glimpse.elapsed) == time - 10 * 60
      clock.one_is_part_of_zero(time, not_in_one)

      // Without these two steps, the proof takes a long search.
      prove glimpse.glowing == (clock.face(time) & ~dead)
      clock.dead_bars_add_up(clock.face(time - 10 * 60), not_in_one, dead)
    }

    prove explains(earlier, dead | not_in_one, puzzle.glimpses)
  }
}
