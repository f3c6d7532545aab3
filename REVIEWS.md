# Reviews

Nothing below is open. The three bugs are fixed, and so are questions 1 and 2. The owner settled
questions 3 to 10 as the program behaves.

## 2027-01-09, of 07161e5
**No bug was found.**

### What was tried, on the built program
- 2,000 random studies of up to 14 items, 7 conditions and 5 warm-ups, with extreme streaks and seeds.
  Each got 40 rounds of random planning, marking, losing and making up. After each round, a separate
  checker read the export for repeated items, long runs, altered sheets, uneven blocks and trials that
  count twice, and compared it with `status`. The pages matched it, and every study ended in balance.
- The order effects in about 2,800 designs of up to 60 items and 8 conditions. They evened out, apart from
  the cases that README.md names.
- Designs with slips for headings, look-alike names, CRLF, a byte order mark or UTF-16, or joined to
  themselves. Odd sheet and trial numbers.
- Books that were cut short, doubled, edited, linked, piped, or replaced during a `plan`. A `plan`
  killed part way, 48 commands at once, and output to a full disk.
- The release before warm-ups gives the same answers to a design without them. It refuses a book that
  this release started, even one without warm-ups, so it doesn't drop them.
- Large studies. Planning 24,000 sheets of 49 trials took 5 s, and each later command under half a second.

### For the owner to decide
Each of these was seen. README.md or NOTES.md allows it, but it could hurt a study. The worst are first.

1. **Should `unmark` say that it clears lost marks?** With 4 items, 2 conditions and length 4, run `plan`,
   `done 1-2`, `lost 1 1-3` and then `unmark 1`, as by a mistyped number. It says only "Now waiting: 1."
   After `done 1`, the three bad trials count, and `status` reports exact balance. The book no longer
   shows which they were.
2. **Should more slips for a heading be refused?** Add the lines `warm-ups:` and `dog.wav` to
   examples/forest.txt. Both are dealt as sounds, and count. The only sign is that `check` and `start`
   give 8 sounds and no warm-ups. `warm-up:`, `Warm-up sounds` and `[warm-ups] # new` are names too.
3. **Should trial 1 come after the same condition on nearly every sheet?** With one warm-up in the forest
   study, it follows `quiet` on 57 sheets of 60, and `status` doesn't show that. On the other 3, the
   warm-up moves to `rain` to keep the streak, which is the first open question in NOTES.md.
4. **Should `check` warn of a design that forces a leaning?** It can even suggest one. For 12 items, 3
   conditions, length 5 and streak 1, it offers length 4. After 900 sheets of that, an item has followed
   one condition 91 times and another 67. With 12 items, 3 conditions and length 2, items never follow
   one of the conditions. With 15 items, 2 conditions, length 3 and streak 1, five items never come first.
   `status` doesn't show what items follow.
5. **Should blocks be regrouped around owed trials?** In the study of point 1, run `plan 4`, `done 1-4`,
   `lost 1 1` and `lost 4 1`. Sheets 2 and 3 are whole, and are one of each form. But `status` says
   "0 complete blocks", and the export gives no trial a block. That matters if nobody comes for the make-up.
6. **Should `check` point out a doubtful name?** `#1 tapir.jpg` is left out as a comment. `owl.wav` and
   `owl.wav # new` are two items, as are `ka'a.wav` and `ka’a.wav`, and one sheet had all four.
7. **Should the export be safe for a spreadsheet?** `+6 dB` and `=1+1` are written as typed, and one would
   take them for formulas.

## 2027-01-09, a second review, of 5be96c7
**Three bugs were found.** Each needs an unusual design file or study.

### Bugs, worst first
1. **A heading at the end of a name's line is dealt as part of that name.** It happens when two files are
   joined, and the first has no newline at its end.
   - Input: `{ printf %s "$(cat examples/forest.txt)"; printf '[warm-up sounds]\ndog.wav\n'; } > d.txt`,
     which makes the line `macaw.wav[warm-up sounds]`. Then `start b.json d.txt`, `plan`, `done 1-13`.
   - Right answer: refuse that line, as `[warm-up sounds] dog.wav` is refused. NOTES.md says that a heading
     has a line to itself, that a slip for one is refused, and that a warm-up never counts.
   - What it did: it started a study of 7 sounds and no warm-ups. One sound is named
     `macaw.wav[warm-up sounds]`, `dog.wav` is `counts` in the export, and `status` reports exact balance.
     `check` also takes `dog.wav [warm-up sounds]` for a name.
2. **In some short sessions with many conditions, an item keeps coming late, and more sheets make it worse.**
   - Input: `length: 5`, `streak: 2`, the conditions c1 to c12, the pictures p1 to p30, and no seed.
     Run `plan 8640`, mark the sheets done in order, and read `status` along the way.
   - Right answer: every item's mean position nears 3.0, by rule 7 of NOTES.md. README.md says that such
     designs limit what follows what, "while still keeping the other effects even". The design allows it,
     since with `seed: 3` the row ends at 3.0 to 3.0.
   - What it did: the row is 2.9 to 3.1 after 360 sheets, 2.7 to 3.3 after 1,440, and 2.6 to 3.6 after
     8,640. By then p6 has come first 26 times, and last 469 times. With 6 pictures, 6 sounds, 10
     conditions and length 3, it stays at 1.9 to 2.1 from 240 sheets to 6,000. The growth only shows after
     hundreds of sheets. The worst cases all had a length under half the number of conditions.
3. **A comment hides the next line if it ends in U+2028 or a lone carriage return.** Some editors show
   these as ordinary line breaks.
   - Input: add `# throwaway trials`, U+2028, `[warm-up sounds]`, a newline and `dog.wav` to
     examples/forest.txt, and run `check`.
   - Right answer: one warm-up, or a refusal, as for U+2028 between two names. NOTES.md says that a line is
     read as it looks, and that invisible characters don't hide a heading.
   - What it did: it gave 7 sounds and no warm-ups, with no warning. A name in the heading's place is left
     out of the study.

### What else was tried, on the built program
- 1,500 books that were begun by one of four older versions, and passed on through later ones, often in the
  middle of a round. No sheet changed, the pages and `status` stayed the same, and each ended in balance.
- 1,500 studies of 15 to 120 items that lost whole conditions, or sets of items, and then lost stand-ins.
  `makeup` always used the fewest sheets and kept the rules. Planning one sheet at a time gave the same
  sheets as planning them all at once.
- The order effects in about 1,800 designs, of up to 240 items and 16 conditions, and the share of sounds in
  700 of them. That found bug 2. What an item follows evens out slowly with 12 conditions or more: with 48
  items, 16 conditions and length 24, one item's counts are still 629 to 872 after 25,280 sheets.
- Sessions of 2,000 trials, 1,000 conditions, and 26,107 items. The slowest was a block of 104,428 sheets,
  which took 29 s to plan.
- Numbers pasted from the output, swapped arguments, odd file names, and a book's permissions. Books that
  were indented or given a byte order mark. Names with tone marks and barred vowels.

### For the owner to decide
These go on from the seven above. Each was seen, and README.md or NOTES.md allows it.

8. **Should an item's position also be even within each condition?** Take the forest study at length 4 and
   streak 1. After 900 sheets, `status` gives every item a mean position of 2.5. But capybara.jpg has 3.2 in
   `quiet` and 2.0 in `rain`, so tiredness could pass for an effect of the condition on that item. Five other
   items are much the same. At streak 2, a design of that size ranges from 2.2 to 2.7.
9. **Should a page show which book it came from?** Plan 6 sheets of the forest study, and copy the book, as
   for a backup or a second laptop. In one, run `spoiled 2` and `plan 7`, and in the other, `plan 8`. The two
   pages for sheet 8 have the same heading and different trials. Marking one in the other's book would
   record trials that weren't run, and nothing would warn of it.
10. **Should README.md say to run `makeup` as late as possible?** In the forest study, finish 6 sheets, and
    lose trial 1 of sheet 1, trial 2 of sheet 2, and so on to 5. Running `makeup` after each loss, as `status`
    prompts, takes 5 volunteers. Running it once takes 2. Marking the waiting make-up sheets as spoiled and
    running it again gets back to 2, but nothing says so.
