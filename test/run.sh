#!/bin/sh
# Takes the built program, $PROGRAM, through a small study. It runs in an empty folder.
set -eu

printf 'length: 4\nstreak: 1\n[conditions]\nquiet\nrain\n[pictures]\na\nb\n[sounds]\nc\nd\n' > design.txt
"$PROGRAM" check design.txt | grep -qF '2 pictures and 2 sounds in 2 conditions'
