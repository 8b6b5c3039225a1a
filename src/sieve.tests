import ./blind_search
import ./evidence { watch }

// The blind search draws its faults at random, so it owes nothing to the sieve.
test "it finds the faults of any ordinary puzzle" {
  set_time_limit(120s)
  level = each(Level.all)
  puzzle = blind_search.make(u64(each(0..12)), level)
  moments = puzzle.glimpses.map(glimpse => glimpse.elapsed)

  expect faults_to_try(puzzle.start, moments, level)
    .any(faults => { watch(puzzle.start, faults, moments) == puzzle.glimpses })
}

// Hardly any faults make a puzzle, so this changes one digit of some that do, in every way.
test "it keeps just the faults that pass vetting, apart from repeated or whole first glimpses" {
  set_time_limit(120s)
  level = each(Level.all)
  puzzle = blind_search.make(u64(each(0..4)), level)
  moments = puzzle.glimpses.map(glimpse => glimpse.elapsed)
  found = faults_to_try(puzzle.start, moments, level)

  for near in [found[0], found[found.size / 2], found[found.size - 1]] {
    for place in Place.all {
      for dead in 0..128 {
        faults = (near & ~place.bars()) | (Bars(dead) << place.shift)
        is_allowed = level.fewest_dead <= dead.count_ones() <= level.most_dead
        is_good = is_allowed and quality.vet(puzzle.start, faults, moments, level) is not none
        is_left_to_vet =
          repeats(puzzle.start, faults, moments) or (face(puzzle.start) & faults) == 0
        expect is_good == (found.has(faults) and not is_left_to_vet)
      }
    }
  }
}

fn repeats(start: Time, faults: Bars, moments: [Minutes]) -> Bool {
  Set.of(watch(start, faults, moments).map(glimpse => glimpse.glowing)).size < moments.size
}

test "it finds nothing if the minutes never roll over, or the hour always begins with a 1" {
  expect faults_to_try(2 * 60 + 42, [0, 37, 48], :easy).size > 0
  expect faults_to_try(2 * 60 + 42, [0, 7, 17], :easy).is_empty()
  expect faults_to_try(12 * 60 + 42, [0, 37, 48], :easy).is_empty()
}

// Here only some wrong minutes roll over, which is enough to rule them out.
test "it finds nothing unless the true minute rolls over" {
  for first in 3..=45 {
    for last in first + 3..49 {
      expect faults_to_try(20 * 60 + 11, [0, first, last], :easy).is_empty()
    }
  }
}

test "minutes that roll over in the same glimpses share a span" {
  expect spans_that_roll_over_alike([0, 37, 48]).map(span => span.first) == [0, 12, 23]
  expect spans_that_roll_over_alike([0, 60, 70, 130]).map(span => span.first) == [0, 50]
}
