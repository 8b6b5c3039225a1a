#!/bin/sh
# Pins the puzzles that people may have printed, since a key is made again from its seed. Only the
# waits and the bars count, so the rest of the page is free to change.
set -eu

# Takes a level, its checksum, and any other options.
check() {
  for seed in $(seq 0 17) 999999 18446744073709551615; do
    "$PROGRAM" --seed "$seed" --level "$1" ${3-}
  done > sheets

  found=$(grep -oE "class='(glowing|dark)'|>[0-9]+ minutes<" sheets | cksum)
  if [ "$found" != "$2" ]; then
    echo "Some $1 seed now makes another puzzle${3+ with $3}: the checksum is $found, and was $2." >&2
    exit 1
  fi
}

check easy "2266158812 24799"
check medium "1147450831 32287"
check hard "617822425 31879"
check easy "2321528383 24754" "--start 00:00"
check easy "2746456087 24196" "--start 21:11"  # Here the sieve offers whole first pictures.
check medium "2605756767 32252" "--start 04:17"
check hard "849799893 31745" "--start 18:45"

# A booklet's keys are made again too, from its count, its seed and any level.
"$PROGRAM" --booklet 24 --seed 7 --out puzzles.html > list
found=$(head -n 24 list | cut -d ' ' -f 4 | paste -s -d ' ' -)
if [ "$found" != "7 10 11 14 15 18 19 20 21 22 23 35 36 37 38 94 95 97 98 99 101 102 107 108" ]; then
  echo "The booklet of 24 from seed 7 now has other puzzles: $found." >&2
  exit 1
fi

# Takes a booklet's options, and its list with a comma after each line.
check_list() {
  "$PROGRAM" $1 --out puzzles.html > list
  found=$(tr '\n' , < list)
  if [ "$found" != "$2" ]; then
    echo "The list of $1 is now: $found" >&2
    exit 1
  fi
}

check_list "--booklet 4 --seed 0 --level hard" \
  "1 hard seed 0,2 hard seed 1,3 hard seed 6,4 hard seed 7,next booklet: --seed 8,"
check_list "--booklet 12 --seed 7" "1 easy seed 7,2 easy seed 10,3 easy seed 11,4 easy seed 14,\
5 medium seed 15,6 medium seed 19,7 medium seed 20,8 medium seed 22,\
9 hard seed 23,10 hard seed 24,11 hard seed 25,12 hard seed 26,next booklet: --seed 27,"
check_list "--booklet 3 --seed 27" \
  "1 easy seed 27,2 medium seed 28,3 hard seed 29,next booklet: --seed 30,"
check_list "--booklet 4 -s 7 -k" \
  "1 easy seed 7,2 easy seed 10,3 medium seed 11,4 hard seed 13,next booklet: --seed 14,"
check_list "--booklet 3 --seed 7 --level medium" \
  "1 medium seed 7,2 medium seed 19,3 medium seed 20,next booklet: --seed 21,"
