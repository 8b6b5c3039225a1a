test single {
  :puzzle, 7, :easy, false => "Puzzle · seed 7 · easy"
  :key, 7, :medium, true   => "Key · seed 7 · medium · chosen start"
}

test in_booklet {
  :puzzle, 1, 171, :easy => "Puzzle 1 · seed 171 · easy"
  :key, 24, 0, :hard     => "Key 24 · seed 0 · hard"
}
