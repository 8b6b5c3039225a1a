#!/bin/sh
# Pins the puzzles that people may have printed, since a key is made again from its seed. Only the
# waits and the bars count, so the rest of the page is free to change.
set -eu

# Takes a level, its checksum, and any other options.
check_puzzles() {
  for seed in $(seq 0 17) 999999 18446744073709551615; do
    "$PROGRAM" --seed "$seed" --level "$1" ${3-}
  done > sheets

  found=$(grep -oE "class='(glowing|dark)'|>[0-9]+ minutes<" sheets | cksum)
  if [ "$found" != "$2" ]; then
    echo "Some $1 seed now makes another puzzle${3+ with $3}: the checksum is $found, and was $2." >&2
    exit 1
  fi
}

check_puzzles easy "2266158812 24799"
check_puzzles medium "1147450831 32287"
check_puzzles hard "617822425 31879"
check_puzzles easy "2321528383 24754" "--start 00:00"
check_puzzles easy "2746456087 24196" "--start 21:11"  # Here the sieve offers whole first pictures.
check_puzzles medium "2605756767 32252" "--start 04:17"
check_puzzles hard "849799893 31745" "--start 18:45"

# A booklet's keys are made again too, from its count, its seed and any level. This takes its
# options, the seeds of its easy, medium and hard puzzles, and the next booklet's seed.
check_booklet() {
  {
    for seed in $2; do echo "easy seed $seed"; done
    for seed in $3; do echo "medium seed $seed"; done
    for seed in $4; do echo "hard seed $seed"; done
  } | awk '{ print NR, $0 }' > pinned
  echo "next booklet: --seed $5" >> pinned

  "$PROGRAM" $1 --out booklet.html > list
  if ! diff pinned list >&2; then
    echo "The list of $1 has changed." >&2
    exit 1
  fi
}

check_booklet "--booklet 24 --seed 7" \
  "7 10 11 14 15 18 19 20" "21 22 23 35 36 37 38 94" "95 97 98 99 101 102 107 108" 109
check_booklet "--booklet 12 --seed 7" "7 10 11 14" "15 19 20 22" "23 24 25 26" 27
check_booklet "--booklet 4 -s 7 -k" "7 10" "11" "13" 14
check_booklet "--booklet 3 --seed 27" "27" "28" "29" 30
check_booklet "--booklet 3 --seed 7 --level medium" "" "7 19 20" "" 21
check_booklet "--booklet 4 --seed 0 --level hard" "" "" "0 1 6 7" 8
