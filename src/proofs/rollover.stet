// Why the sets of bits that rollover.stet works with mean what its spec functions say.
part of rollover

// Covering up the other bars is the same as supposing that they're dead.
proof fn covering_up_is_exact(part: Bars, start: Time, glimpses: [Glimpse]) {
  claim fits(start, only(part, glimpses)) == fits_part(part, start, glimpses)

  spec covered = only(part, glimpses)
  prove if fits(start, covered) {
    explains_part(part, start, ~evidence.working_bars(covered), glimpses)
  }

  prove every dead: Bars {
    if explains_part(part, start, dead, glimpses) { fits(start, covered) }
  } by {
    prove explains(start, dead | ~part, covered)
  }
}

proof fn dead_bars_seem_dead(bar: Bar, start: Time, glimpses: [Glimpse]) {
  claim bar.is_in(dead_bars(start, glimpses)) == seems_dead(bar, start, glimpses)

  prove every glimpse in glimpses {
    bar.is_in(glimpse.missing(start))
      == (bar.is_in(face(later(start, glimpse.elapsed))) and not bar.is_in(glimpse.glowing))
  }
}

proof fn mixed_up_bars_differ(decoy: Time, start: Time, glimpses: [Glimpse]) {
  claim mixes_up_bars(decoy, start, glimpses)
    == ((dead_bars(decoy, glimpses) & minute_bars) != (dead_bars(start, glimpses) & minute_bars))

  clock.differ_in_some_bar(dead_bars(decoy, glimpses), dead_bars(start, glimpses))
  prove every bar: Bar {
    bar.is_in(dead_bars(decoy, glimpses)) == seems_dead(bar, decoy, glimpses)
      and bar.is_in(dead_bars(start, glimpses)) == seems_dead(bar, start, glimpses)
  } by {
    dead_bars_seem_dead(bar, decoy, glimpses)
    dead_bars_seem_dead(bar, start, glimpses)  // The same goes for the true start.
  }
}

proof fn true_minute_is_no_decoy(start: Time, glimpses: [Glimpse]) {
  claim not mixes_up_bars(start % 60, start, glimpses)

  prove every bar: Bar {
    if bar.is_in(minute_bars) {
      seems_dead(bar, start % 60, glimpses) == seems_dead(bar, start, glimpses)
    }
  } by {
    prove every glimpse in glimpses {
      bar.is_in(face(later(start % 60, glimpse.elapsed)))
        == bar.is_in(face(later(start, glimpse.elapsed)))
    } by {
      // The two times differ only in their hour, which the minute digits don't show.
      clock.halves_are_separate(later(start % 60, glimpse.elapsed), later(start, glimpse.elapsed))
      clock.is_one_bit(bar, face(later(start % 60, glimpse.elapsed)), minute_bars)
      clock.is_one_bit(bar, face(later(start, glimpse.elapsed)), minute_bars)
    }
  }
}

// The minute digits never rule out the true minute.
pub proof fn true_minute_fits(start: Time, glimpses: [Glimpse]) {
  require fits(start, glimpses)
  claim fits_part(minute_bars, start % 60, glimpses)

  spec dead = ~evidence.working_bars(glimpses)
  prove every glimpse in glimpses {
    (face(later(start % 60, glimpse.elapsed)) & minute_bars)
      == (face(later(start, glimpse.elapsed)) & minute_bars)
  } by {
    clock.halves_are_separate(later(start % 60, glimpse.elapsed), later(start, glimpse.elapsed))
  }

  prove explains_part(minute_bars, start % 60, dead, glimpses)
}

// A minute that fits the minute digits, and rolls over as the true one does, fits the true hour.
pub proof fn same_rollovers_fit(start: Time, faults: Bars, minute: Time, glimpses: [Glimpse]) {
  require explains(start, faults, glimpses)
  require minute < 60, fits_part(minute_bars, minute, glimpses)
  claim if rolls_over_alike(minute, start, glimpses) { fits(start / 60 * 60 + minute, glimpses) }

  covering_up_is_exact(minute_bars, minute, glimpses)
  spec dead = ~evidence.working_bars(only(minute_bars, glimpses))
  spec mixed = (dead & minute_bars) | (faults & hour_bars)
  spec rival = start / 60 * 60 + minute
  if rolls_over_alike(minute, start, glimpses) {
    prove explains_part(minute_bars, minute, dead, glimpses)
    prove every glimpse in glimpses {
      glimpse.glowing == (face(later(rival, glimpse.elapsed)) & ~mixed)
    } by {
      spec supposed = later(rival, glimpse.elapsed)
      spec real = later(start, glimpse.elapsed)
      prove supposed % 60 == later(minute, glimpse.elapsed) % 60
      prove supposed / 60 == real / 60
      clock.halves_are_separate(supposed, later(minute, glimpse.elapsed))
      clock.halves_are_separate(supposed, real)
      clock.face_is_its_halves(supposed)
      clock.face_is_its_halves(real)
    }

    prove explains(rival, mixed, glimpses)
  }
}
