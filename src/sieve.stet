// Finds the dead bars that make a puzzle of a given start and moments. There are up to 70 million
// sets of them, far too many to vet. But each half of the clock can be sifted by itself, and the
// two only meet in which starting minutes they allow.
//
// `quality.vet` has the last word, so a slip here can't let a bad puzzle through. It could lose a
// good one, which is why the tests compare the two.
import ./clock { Bar, Bars, Minutes, Place, Segment, Time, face, later }
import ./levels { Level }
import ./quality { most_minutes_to_try }

const most_glimpses = 4

const faces = List.filled_by(clock.minutes_per_day, time => face(time))
const all_minutes: List<Time> = List.filled_by(60, minute => minute)

// A set of the starts that a reader might suspect. A lineup is a list of starts, and bit k stands
// for its item k. Each half of the clock is sifted against a lineup of its own.
type Suspects = i128

// The minute digits' lineup is `all_minutes`, so bit m is the starting minute m.
type MinuteSuspects = Suspects

// The hour digits' lineup is `hours_of_each_span`, so bit s * 24 + h is the hour h of span s.
// There's at most one span for each glimpse, which makes 96 bits.
type HourSuspects = Suspects

const everyone: Suspects = -1

fn suspect(at: Size) -> Suspects { i128(1) << at }

// The suspects that fit all the glimpses, and those that fit with each glimpse left out.
data Fitting { all: Suspects, without: [Suspects; most_glimpses] }

fn Fitting.meet(self, other: Fitting) -> Fitting {
  var both = Fitting { all: @all & other.all, without: @without }
  for at in 0..most_glimpses { both.without[at] &= other.without[at] }
  both
}

fn Fitting.map(self, convert: fn(Suspects) -> Suspects) -> Fitting {
  var converted = Fitting { all: convert(@all), without: @without }
  for edit suspects in converted.without { suspects = convert(suspects) }
  converted
}

// Some dead bars in one part of the clock, and the suspects that fit that part of the glimpses.
data Part { faults: Bars, fitting: Fitting }

// Every set of faults that the level allows and `quality.vet` accepts, and a few that it refuses
// since two glimpses look the same or the first is whole. Leaving those out would change how the
// rest are shuffled, and so which puzzle a seed makes.
pub fn faults_to_try(start: Time, moments: [Minutes], level: Level) -> List<Bars> {
  require moments.size <= most_glimpses

  if moments.all(elapsed => start % 60 + elapsed < 60) { return [] }

  spans = spans_that_roll_over_alike(moments)
  minute_halves = sift_minutes(start, moments, level, spans)
  if minute_halves.is_empty() { return [] }

  // There can be thousands of each half, but the hour digits only leave a few sets of minutes.
  true_span = span_of(start, spans)
  groups = sift_hours(start, moments, level, spans).group_by(half => {
    half.fitting.map(hours => rival_minutes(hours, start, spans, true_span))
  })

  var found = List<Bars>()
  for fitting, hour_halves in groups {
    for minutes in minute_halves {
      // No rival may fit all the glimpses, and one has to fit without each of them.
      rivals = fitting.meet(minutes.fitting)
      if rivals.all != 0 or rivals.without[..moments.size].has(0) { continue }
      for hours in hour_halves { found.push(hours.faults | minutes.faults) }
    }
  }

  found
}

// A run of starting minutes that have rolled over equally often in every glimpse, so that the hour
// digits can't tell them apart.
data Span { first: Time, minutes: MinuteSuspects }

fn spans_that_roll_over_alike(moments: [Minutes]) -> List<Span> {
  var spans = List<Span>()
  for minute in all_minutes {
    if minute == 0 or moments.any(elapsed => (minute + elapsed) % 60 == 0) {
      spans.push(Span { first: minute, minutes: 0 })
    }

    spans[spans.size - 1].minutes |= suspect(minute)
  }

  spans
}

fn span_of(start: Time, spans: [Span]) -> Size {
  spans.find_last_where(span => span.first <= start % 60) else panic("the first span starts at 0")
}

// The minute digits that leave a short list to try, in which the rollover can rule out every wrong
// minute, and one of those mixes up dead bars and unlit ones. Their sets are MinuteSuspects.
fn sift_minutes(start: Time, moments: [Minutes], level: Level, spans: [Span]) -> List<Part> {
  right = suspect(start % 60)
  alike = spans[span_of(start, spans)].minutes
  called_for = minute_bars_lit(start, moments)
  var decoys: MinuteSuspects = 0
  for minute in all_minutes {
    if minute_bars_lit(minute, moments) != called_for { decoys |= suspect(minute) & ~alike }
  }

  var tens = ways_to_damage(:minute_tens, start, moments, level, all_minutes)
  var ones = ways_to_damage(:minute_ones, start, moments, level, all_minutes)
  tens.retain(digit => (digit.fitting.all & decoys) != 0)
  ones.retain(digit => (digit.fitting.all & decoys) != 0)
  join_into_halves(tens, ones, fitting => {
    (fitting & decoys) != 0
      and (fitting & alike) == right
      and u64(fitting).count_ones() <= most_minutes_to_try
  })
}

fn minute_bars_lit(start: Time, moments: [Minutes]) -> Bars {
  var lit: Bars = 0
  for elapsed in moments { lit |= faces[later(start, elapsed)] }
  lit & clock.minute_bars
}

// The hour digits that allow just one hour with the true minute. Their sets are HourSuspects.
fn sift_hours(start: Time, moments: [Minutes], level: Level, spans: [Span]) -> List<Part> {
  lineup = hours_of_each_span(spans)
  true_span = span_of(start, spans)
  right = hour_suspect(start, true_span)
  var wrong_hours: HourSuspects = 0
  for at, other in lineup {
    if other / 60 != start / 60 { wrong_hours |= suspect(at) }
  }

  tens = ways_to_damage(:hour_tens, start, moments, level, lineup)
  ones = ways_to_damage(:hour_ones, start, moments, level, lineup)
  join_into_halves(tens, ones, fitting => {
    (fitting & hours_of(true_span)) == right
      and (not level.hides_hour or (fitting & wrong_hours) != 0)
  })
}

// A span's minutes all look alike to the hour digits, so its first can stand for the rest.
fn hours_of_each_span(spans: [Span]) -> List<Time> {
  List.filled_by(spans.size * 24, at => at % 24 * 60 + spans[at / 24].first)
}

fn hour_suspect(start: Time, span: Size) -> HourSuspects { suspect(span * 24 + start / 60) }

// All 24 hours of one span.
fn hours_of(span: Size) -> HourSuspects { i128(0xff_ffff) << (span * 24) }

// The minutes that a wrong start could have, if these suspects fit the hour digits. This is the
// only way from one lineup to the other.
fn rival_minutes(
  hours: HourSuspects,
  start: Time,
  spans: [Span],
  true_span: Size,
) -> MinuteSuspects {
  // The true hour always fits, and so it does with any other minute of the true span.
  var minutes = spans[true_span].minutes & ~suspect(start % 60)
  others = hours & ~hour_suspect(start, true_span)
  for at, span in spans {
    if (others & hours_of(at)) != 0 { minutes |= span.minutes }
  }

  minutes
}

// Each way to put two digits together, if it's wanted for the suspects that fit all the glimpses.
fn join_into_halves(tens: [Part], ones: [Part], is_wanted: fn(Suspects) -> Bool) -> List<Part> {
  var halves = List<Part>()
  for left in tens {
    for right in ones {
      if not is_wanted(left.fitting.all & right.fitting.all) { continue }
      fitting = left.fitting.meet(right.fitting)
      halves.push(Part { faults: left.faults | right.faults, fitting })
    }
  }

  halves
}

// Each way for one digit to have as many dead bars as the level says, and never be wholly dark.
fn ways_to_damage(
  place: Place,
  start: Time,
  moments: [Minutes],
  level: Level,
  lineup: [Time],
) -> List<Part> {
  bars = place.bars()
  var parts: List<Part> = [
    Part { faults: bars, fitting: Fitting { all: everyone, without: [everyone; most_glimpses] } },
  ]

  // Begin with a dead digit. Mending a bar, or not, doubles the list.
  for segment in Segment.all {
    bar = Bar { place, segment }
    fitting = fitting_bar(bar, start, moments, lineup)
    for at in 0..parts.size {
      part = parts[at]
      parts.push(Part { faults: part.faults & ~bar.mask(), fitting: part.fitting.meet(fitting) })
    }
  }

  parts.retain(part => {
    level.fewest_dead <= part.faults.count_ones() <= level.most_dead
      and moments.all(elapsed => (faces[later(start, elapsed)] & bars & ~part.faults) != 0)
  })

  parts
}

// The suspects that fit one working bar. Unless it's seen to glow, it might be dead, and all fit.
fn fitting_bar(bar: Bar, start: Time, moments: [Minutes], lineup: [Time]) -> Fitting {
  var lit = [false; most_glimpses], agreeing = [everyone; most_glimpses]
  for glimpse, elapsed in moments {
    var lighting: Suspects = 0
    for at, other in lineup {
      if bar.is_in(faces[later(other, elapsed)]) { lighting |= suspect(at) }
    }

    lit[glimpse] = bar.is_in(faces[later(start, elapsed)])
    agreeing[glimpse] = if lit[glimpse] { lighting } else { ~lighting }
  }

  var without = [everyone; most_glimpses]
  for glimpse in 0..most_glimpses { without[glimpse] = fitting_without(glimpse, lit, agreeing) }
  Fitting { all: fitting_without(none, lit, agreeing), without }
}

fn fitting_without(left_out: Size?, lit: [Bool], agreeing: [Suspects]) -> Suspects {
  var glows = false, fitting = everyone
  for glimpse, suspects in agreeing {
    if glimpse == left_out { continue }
    glows = glows or lit[glimpse]
    fitting &= suspects
  }

  if glows { fitting } else { everyone }
}
