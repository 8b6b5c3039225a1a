import ./bars { minute_ones }
import ./clock { Place, Segment }

test "without evidence, every time fits" {
  expect fitting_starts([]).size == 1440
  expect fitting_starts([Glimpse { elapsed: 0, glowing: 0 }]).size == 1440
}

test "one glimpse of a working clock could be a fuller digit with dead bars" {
  expect fitting_starts(watch(20 * 60 + 6, 0, [0])).map(start => clock.format(start))
    == ["20:06", "20:08"]
}

test "a bar that glows later was only unlit before" {
  expect fitting_starts(watch(20 * 60 + 6, 0, [0, 1])) == [20 * 60 + 6]
}

test "glimpses that no clock could show fit no time" {
  glimpses = [Glimpse { elapsed: 0, glowing: face(0) }, Glimpse { elapsed: 0, glowing: face(1) }]
  expect fitting_starts(glimpses).is_empty()
}

test "a dead bar that's never called for stays unknown" {
  start = 23 * 60 + 57
  glimpses = watch(start, minute_ones(:top).mask() | minute_ones(:middle).mask(), [0, 3])
  expect verdict(minute_ones(:top), start, glimpses) == :dead
  expect verdict(minute_ones(:middle), start, glimpses) == :unknown
  expect verdict(minute_ones(:bottom), start, glimpses) == :working
}

test "the true start always fits, and no verdict is wrong" (
  start: Time,
  dead: Bars,
  moments: List<Minutes>,
  place: Place,
  segment: Segment,
) {
  glimpses = watch(start, dead, moments)
  bar = Bar { place, segment }
  expect fits(start, glimpses)
  expect verdict(bar, start, glimpses) != if bar.is_in(dead) { :working } else { :dead }
}
