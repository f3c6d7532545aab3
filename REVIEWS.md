# Reviews

## 2027-01-09, of 07161e5
**No bug was found.**

### What was tried, on the built program
- 2,000 random studies of up to 14 items, 7 conditions and 5 warm-ups, with extreme streaks and seeds.
  Each got 40 rounds of random planning, marking, losing and making up. After each round, a separate
  checker read the export for repeated items, long runs, altered sheets, uneven blocks and trials that
  count twice, and compared it with `status`. The pages matched it, and every study ended in balance.
- The order effects in about 2,800 designs of up to 60 items and 8 conditions. They evened out, apart from
  the cases that README.md names.
- Designs with slips for headings, look-alike names, CRLF, a byte order mark or UTF-16, or joined to
  themselves. Odd sheet and trial numbers.
- Books that were cut short, doubled, edited, linked, piped, or replaced during a `plan`. A `plan`
  killed part way, 48 commands at once, and output to a full disk.
- The release before warm-ups gives the same answers to a design without them. It refuses a book that
  this release started, even one without warm-ups, so it doesn't drop them.
- Large studies. Planning 24,000 sheets of 49 trials took 5 s, and each later command under half a second.

### For the owner to decide
Each of these was seen. README.md or NOTES.md allows it, but it could hurt a study. The worst are first.

1. **Should `unmark` say that it clears lost marks?** With 4 items, 2 conditions and length 4, run `plan`,
   `done 1-2`, `lost 1 1-3` and then `unmark 1`, as by a mistyped number. It says only "Now waiting: 1."
   After `done 1`, the three bad trials count, and `status` reports exact balance. The book no longer
   shows which they were.
2. **Should more slips for a heading be refused?** Add the lines `warm-ups:` and `dog.wav` to
   examples/forest.txt. Both are dealt as sounds, and count. The only sign is that `check` and `start`
   give 8 sounds and no warm-ups. `warm-up:`, `Warm-up sounds` and `[warm-ups] # new` are names too.
3. **Should trial 1 come after the same condition on nearly every sheet?** With one warm-up in the forest
   study, it follows `quiet` on 57 sheets of 60, and `status` doesn't show that. On the other 3, the
   warm-up moves to `rain` to keep the streak, which is the first open question in NOTES.md.
4. **Should `check` warn of a design that forces a leaning?** It can even suggest one. For 12 items, 3
   conditions, length 5 and streak 1, it offers length 4. After 900 sheets of that, an item has followed
   one condition 91 times and another 67. With 12 items, 3 conditions and length 2, items never follow
   one of the conditions. With 15 items, 2 conditions, length 3 and streak 1, five items never come first.
   `status` doesn't show what items follow.
5. **Should blocks be regrouped around owed trials?** In the study of point 1, run `plan 4`, `done 1-4`,
   `lost 1 1` and `lost 4 1`. Sheets 2 and 3 are whole, and are one of each form. But `status` says
   "0 complete blocks", and the export gives no trial a block. That matters if nobody comes for the make-up.
6. **Should `check` point out a doubtful name?** `#1 tapir.jpg` is left out as a comment. `owl.wav` and
   `owl.wav # new` are two items, as are `ka'a.wav` and `ka’a.wav`, and one sheet had all four.
7. **Should the export be safe for a spreadsheet?** `+6 dB` and `=1+1` are written as typed, and one would
   take them for formulas.
