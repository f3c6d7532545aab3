#!/bin/sh
# Takes the built program, $PROGRAM, through a small study. It runs in an empty folder.
set -eu

printf 'length: 4\nstreak: 1\n[conditions]\nquiet\nrain\n[pictures]\na\nb\n[sounds]\nc\nd\n' > design.txt
"$PROGRAM" check design.txt | grep -qF '2 pictures and 2 sounds in 2 conditions'
"$PROGRAM" start book.json design.txt > /dev/null
"$PROGRAM" plan book.json 4 | grep -qF 'Run next, in this order: 1-4.'
[ "$("$PROGRAM" print book.json | grep -c '^Sheet ')" = 4 ]
"$PROGRAM" done book.json 1 > /dev/null
"$PROGRAM" spoiled book.json 2 > /dev/null
"$PROGRAM" plan book.json | grep -qF 'Run next, in this order: 5, 3-4.'
