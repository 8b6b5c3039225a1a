import ./puzzle_sheet
import ./reader { Reading, minutes_to_try, only_answer, read_rows }

test "the levels climb in equal shares, and what's left over goes to easy and then medium" {
  plan = Plan { count: each(1..=24), seed: 0, level: none }
  dealt = List.filled_by(plan.count, at => Level.all[at % 3]).sorted_by(level => Int(level))
  expect List.filled_by(plan.count, at => plan.level_at(at)) == dealt
}

test "a level that's asked for is used throughout" {
  level = each(Level.all)
  for at in 0..24 {
    expect Plan { count: 24, seed: 0, level }.level_at(at) == level
  }
}

// The answer that a reader finds from a seed's single page, and whether it's a half-hour puzzle.
fn read_single_page(seed: u64, level: Level) -> (Reading, Bool) {
  rows = read_rows(puzzle_sheet.draw(blind_search.make(seed, level), ""))
  start = only_answer(rows)
  (start, minutes_to_try(rows).any(decoy => (decoy.minute - start.minute).abs() == 30))
}

test "the choice is the one that a setter would make by hand from the single pages" {
  set_time_limit(120s)
  plan = each(Plan { count: 3, seed: 171, level: none }, Plan { count: 8, seed: 0, level: :easy })
  var expected = List<Text>(), answers = List<Reading>(), was_half_hour = false, seed = plan.seed
  while expected.size < plan.count {
    level = plan.level else Level.all[expected.size]
    (answer, is_half) = read_single_page(seed, level)
    if not answers.has(answer) and not (was_half_hour and is_half) {
      expected.push("{level.name} {seed}")
      answers.push(answer)
      was_half_hour = is_half
    }

    seed += 1
  }

  expect choose(plan).map(entry => "{entry.level.name} {entry.seed}") == expected
}
