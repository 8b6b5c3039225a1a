#!/bin/sh
# Runs the built program, $PROGRAM, in an empty folder.
set -eu

for level in easy medium hard; do
  for seed in 0 1 2 3 4 5 6 7 18446744073709551615; do
    "$PROGRAM" --seed "$seed" --level "$level" > puzzle.svg
    "$PROGRAM" --seed "$seed" --level "$level" --out saved.svg
    cmp puzzle.svg saved.svg
    grep -qF "Puzzle · seed $seed · $level" puzzle.svg

    "$PROGRAM" --seed "$seed" --level "$level" --key --out key.svg
    grep -q 'The first look was at [0-2][0-9]:[0-5][0-9]\.' key.svg

    # The key shows the same glowing bars as its puzzle.
    grep "class='glowing'" puzzle.svg > puzzle.bars
    grep "class='glowing'" key.svg > key.bars
    cmp puzzle.bars key.bars

    # A browser draws nothing of an SVG that isn't well-formed XML.
    python3 -c 'import xml.dom.minidom as x; x.parse("puzzle.svg"); x.parse("key.svg")'
  done
done

code=0
"$PROGRAM" --key > out 2> err || code=$?
[ "$code" = 2 ]
[ ! -s out ]
grep -qF -- '--key needs the --seed' err
