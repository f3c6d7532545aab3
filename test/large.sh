#!/bin/sh
# Takes a study far larger than any field trip through every command, and checks the rules on the
# exported trials. 1,000 items in 6 conditions, at 410 to a session, make a block of 600 sheets.
set -eu

# Checks that no sheet of an export repeats an item or breaks the streak. The second argument has
# any further checks, in awk.
check_export() {
  awk -F, '
    function fail(why) { print why; failed = 1; exit 1 }
    NR == 1 { next }
    seen[$1 "," $8]++ { fail("sheet " $1 " repeats " $8) }
    { run = ($1 == sheet && $9 == condition) ? run + 1 : 1; sheet = $1; condition = $9 }
    run > 2 { fail("sheet " $1 " breaks the streak") }
    END { if (failed) exit 1 }
  '"$2" "$1"
}

# Checks that block 1 has every item in every condition 41 times.
exact_block='
  $3 == 1 { pairs[$8 "," $9]++ }
  END {
    for (key in pairs) { if (pairs[key] != 41) fail(key " is out of balance"); count++ }
    if (count != 6000) fail("some items are missing from a condition")
  }
'

{
  printf 'length: 410\nstreak: 2\n[conditions]\n'
  seq -f 'condition %g' 6
  echo '[pictures]'
  seq -f 'picture %g' 600
  echo '[sounds]'
  seq -f 'sound %g' 400
} > design.txt

"$PROGRAM" start book.json design.txt | grep -qF 'A block is 600 sheets'
"$PROGRAM" plan book.json > /dev/null
"$PROGRAM" done book.json 1-99 200-300 > /dev/null
"$PROGRAM" spoiled book.json 100-119 > /dev/null
"$PROGRAM" print book.json 1-600 > before.txt
"$PROGRAM" plan book.json | grep -qF 'Run next, in this order: 601-620, 120-199, 301-600.'
"$PROGRAM" print book.json 1-600 > after.txt
cmp before.txt after.txt
"$PROGRAM" done book.json 601-620, 120-199, 301-600 > /dev/null
"$PROGRAM" status book.json | grep -qF 'are in exact balance'
"$PROGRAM" export book.json > trials.csv

check_export trials.csv "$exact_block"'
  $3 == 1 { positions[$6 "," $9]++ }
  END { for (key in positions) if (positions[key] != 100) fail(key " is out of balance") }
'

# Every thirtieth sheet loses most of its trials, and ten lose all that they have in one condition.
awk -F, '
  $10 != "counts" { next }
  ($1 > 20 && $1 % 30 == 0 && $6 > 10) || ($1 <= 10 && $9 == "condition 1") { lost[$1] = lost[$1] " " $6 }
  END { for (sheet in lost) print sheet lost[sheet] }
' trials.csv | while read -r marks; do "$PROGRAM" lost book.json $marks > /dev/null; done
"$PROGRAM" status book.json | grep -qF '0 complete blocks'
new=$("$PROGRAM" makeup book.json | sed -n 's/^New: \(.*\)\.$/\1/p')
"$PROGRAM" done book.json "$new" > /dev/null
"$PROGRAM" status book.json | grep -qF 'are in exact balance'
"$PROGRAM" export book.json > trials.csv

check_export trials.csv "$exact_block"'
  $10 == "lost" { lost++; if (++by_item[$8] > most) most = by_item[$8] }
  $4 == "" && $6 == 1 { makeups++ }
  END {
    if (lost < 8000) fail("too few trials were lost")
    if (makeups > most && (makeups - 1) * 410 >= lost) fail("fewer make-up sheets would do")
  }
'

# The same design with 50 warm-ups has the same numbered trials, and whole sessions keep the rules.
{
  cat design.txt
  echo '[warm-up sounds]'
  seq -f 'warm-up %g' 50
} > warm.txt

"$PROGRAM" start warm.json warm.txt | grep -qF 'It begins with 50 warm-up trials as well.'
"$PROGRAM" plan warm.json > /dev/null
[ "$("$PROGRAM" print warm.json | grep -c '^ *W[0-9]')" = 30000 ]
"$PROGRAM" export warm.json > warm.csv
awk -F, 'NR > 1 && $1 <= 600 { print $1, $6, $8, $9 }' trials.csv > before.txt
awk -F, 'NR > 1 && $6 !~ /^W/ { print $1, $6, $8, $9 }' warm.csv > after.txt
cmp before.txt after.txt

check_export warm.csv '
  $6 == "W1" && $9 != "condition 1" { moved++ }
  END { if (!moved) fail("no sheet came near the streak, so this shows too little") }
'
