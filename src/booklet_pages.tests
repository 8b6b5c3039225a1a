import ./blind_search
import ./hints
import ./levels { Level }
import ./reader { between, read_pages, read_texts, without_clues }

const climbing = Plan { count: 3, seed: 171, level: none }

// All that a single page draws after its caption.
fn below_caption(single: Str) -> Text { between(single, ">CAPTION</text>", "</svg>") }

test "puzzle k and key k hold all of the single pages of their seed and level" {
  set_time_limit(120s)
  entries = booklet.choose(climbing)
  sheets = read_pages(puzzles(climbing, entries))
  key_pages = read_pages(keys(climbing, entries))
  expect sheets.size == 4 and key_pages.size == 3

  for at, (seed, level) in [(171, Level.easy), (173, Level.medium), (175, Level.hard)] {
    puzzle = blind_search.make(u64(seed), level)
    label = "{at + 1} · seed {seed} · {level.name}</text>"
    expect sheets[at].contains(
      ">Puzzle {label}{below_caption(puzzle_sheet.draw(puzzle, "CAPTION"))}"
    )
    expect key_pages[at].contains(">Key {label}{below_caption(key_sheet.draw(puzzle, "CAPTION"))}")
  }
}

test "only the puzzle booklet has hints, on its last page and each by its puzzle's number" {
  set_time_limit(120s)
  entries = booklet.choose(climbing)
  source = puzzles(climbing, entries)
  rows = read_texts(read_pages(source)[3]).join("|")
  for at, entry in entries {
    expect rows.contains("|{at + 1}|{hints.first(entry.puzzle)}|{hints.second(entry.puzzle)}|")
  }

  for words in [">Try :", ">By look "] {
    expect source.count(words) == 3 and not keys(climbing, entries).contains(words)
  }
}

test "every page leads to the booklet's keys" {
  set_time_limit(120s)
  (plan, title, options) = each(
    (climbing, "Booklet of 3 · seed 171", "--booklet 3 --seed 171"),
    (
      Plan { count: 2, seed: 178, level: :hard },
      "Booklet of 2 · seed 178 · hard",
      "--booklet 2 --seed 178 --level hard",
    ),
  )

  entries = booklet.choose(plan)
  for source in read_pages(puzzles(plan, entries)) + read_pages(keys(plan, entries)) {
    expect read_texts(source).last_items(2) == [title, "Its keys: {options} --key --out keys.html"]
  }
}

// This would notice a part of an answer anywhere, such as in a comment, an id or a style.
test "two puzzle booklets differ only in their seeds, waits, glowing bars and hints" {
  set_time_limit(120s)
  expect blanked_booklet(climbing) == blanked_booklet(Plan { ..climbing, seed: 19 })
}

// The puzzle booklet without its clues, its seeds or its hints.
fn blanked_booklet(plan: Plan) -> Text {
  entries = booklet.choose(plan)
  var rest = without_clues(puzzles(plan, entries))
  for entry in reverse entries {
    rest = rest.replace("seed {entry.seed}", "seed")
    rest = rest.replace(">{hints.first(entry.puzzle)}<", "><")
    rest = rest.replace(">{hints.second(entry.puzzle)}<", "><")
  }

  rest
}

test "a booklet needs no other file" {
  plan = Plan { count: 1, seed: 7, level: none }
  source = each(puzzles(plan, booklet.choose(plan)), keys(plan, booklet.choose(plan)))

  expect source.starts_with("<!doctype html>\n") and source.ends_with("</html>\n")
  expect source.count("url(") == source.count("url(#")
  for word in ["src=", "href=", "@import", "<script"] { expect not source.contains(word) }
}
