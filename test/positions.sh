#!/bin/sh
# In short sessions with many conditions, every item's mean position nears the middle.
set -eu

# Takes the numbers of pictures and conditions, the length and the seed.
try_design() {
  {
    printf 'length: %s\nstreak: 2\nseed: %s\n[conditions]\n' "$3" "$4"
    seq -f 'c%g' "$2"
    echo '[pictures]'
    seq -f 'p%g' "$1"
  } > design.txt

  rm -f book.json
  "$PROGRAM" start book.json design.txt > /dev/null
  "$PROGRAM" plan book.json 8640 > /dev/null
  "$PROGRAM" done book.json 1-8640 > /dev/null
  "$PROGRAM" export book.json | awk -F, -v design="$*" -v items="$1" -v trials="$3" '
    $10 == "counts" { late[$8] += $6 - (trials + 1) / 2; times[$8]++ }
    END {
      for (item in times) {
        off = late[item] / times[item]
        if (off > 0.05 || off < -0.05) { print design ": " item " is " off " from the middle"; exit 1 }
        count++
      }
      if (count != items) { print design ": some items are missing"; exit 1 }
    }
  '
}

for seed in 1 2 3 4 5 6; do
  try_design 30 12 5 "$seed"
  try_design 12 10 3 "$seed"
done
