import ./bars { minute_ones, one_tens_bar }
import ./evidence { watch }

test "a working clock doesn't need the rollover" {
  glimpses = watch(22 * 60 + 48, 0, [0, 12, 34])
  expect fitting_minutes(glimpses) == [48]
  expect not hides_hour(22 * 60 + 48, glimpses)
  expect not needs_rollover(22 * 60 + 48, glimpses)
}

test "only the new hour tells 48 and 00 from 18 and 30" {
  start = 22 * 60 + 48
  glimpses = watch(start, one_tens_bar, [0, 12])
  expect fitting_minutes(glimpses) == [8, 18, 28, 48]
  expect needs_rollover(start, glimpses)
}

test "a decoy isn't enough if the minutes never roll over" {
  start = 22 * 60 + 28
  expect not needs_rollover(start, watch(start, one_tens_bar, [0, 12]))
}

test "a decoy may take an unlit bar for a dead one" {
  // With its top dead, the 5 could be a 6, an 8 or a 9 with more bars dead.
  start = 22 * 60 + 25
  glimpses = watch(start, minute_ones(:top).mask(), [0, 60])
  expect fitting_minutes(glimpses) == [25, 26, 28, 29]
  expect needs_rollover(start, glimpses)
}

test "a decoy isn't enough if it has the same dead bars" {
  // The last digit is dark, and any five digits in a row call for all seven bars.
  start = 22 * 60 + 52
  glimpses = watch(start, clock.Place.minute_ones.bars(), [0, 1, 2, 3, 4, 60])
  expect fitting_minutes(glimpses) == [50, 51, 52, 53, 54, 55]
  expect not needs_rollover(start, glimpses)
}

test "13 o'clock could always be 03 with dead bars" {
  expect hides_hour(13 * 60, watch(13 * 60, 0, [0, 70, 140]))
}

expect rollovers(23 * 60 + 50, Glimpse { elapsed: 9, glowing: 0 }) == 0
expect rollovers(23 * 60 + 50, Glimpse { elapsed: 10, glowing: 0 }) == 1
expect rollovers(23 * 60 + 50, Glimpse { elapsed: 70, glowing: 0 }) == 2
