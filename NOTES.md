# Notes

## Open questions
There are none.

## Rules that must always hold
1. No volunteer meets the same item twice, on any sheet, counting its warm-ups.
2. No condition runs longer than the streak that I allowed, on any sheet, counting its warm-ups.
3. In each complete block of sheets, the trials that count have every item in every condition exactly
   equally often.
4. However few volunteers come, the ordinary sheets that they ran in the planned order, taken whole,
   are as balanced as that many sheets can be.
5. Replanning never alters a session that was already run, or a sheet that I've printed. A make-up
   sheet never changes once it's dealt.
6. After sheets are spoiled or skipped, the next ones make up for what's missing.
7. On the ordinary sheets, no item or condition keeps coming early, or late, or after the same
   condition. Each item follows each condition about equally often, or as nearly as the design allows.
   Where a session has fewer trials than there are conditions, what an item follows gives way, so that
   no item keeps coming early or late as sheets add up.
8. No lost trial is forgotten or counted twice. `status` never reports exact balance while one is owed.
9. A warm-up trial never counts, and never changes a sheet's numbered trials.
10. A design without warm-ups, or an old book, gives just the answers that it gave before there were any,
    apart from the order of trials on sheets not yet dealt, and the rules below on slips for headings,
    comments, naming lost marks and when `status` shows the balance.
11. No command removes a lost mark without naming its sheet and trial.
12. An old book still opens with its sheets unchanged, even if it has names that a design can't have now.

## Other rules
- One streak holds for every condition. There's no limit on pictures or sounds in a row.
- None of a spoiled sheet's trials count. To keep part of a session, mark it done and the rest lost.
- Nobody takes part twice, even after a spoiled session. The program keeps nothing about people, so
  it's for the researcher to give each volunteer one sheet.
- What an item follows is the condition of the trial just before it, even if that's its own. Trial 1
  follows nothing, even after warm-ups, which play no part in the blocks, the order effects or `status`.
- For rule 7, it's enough that each item's mean position is even over all conditions together. With 2
  conditions, a streak of 1 and an odd length, some items may never come first.
- Rules 4 and 7 assume that a spoiled sheet is replaced before the sheets after it are run.
  Otherwise the gap stays until its replacement is run.
- `start` copies the design into the book, so later edits to the design change nothing. It never
  overwrites a file.
- A page doesn't show which copy of a book it came from, and two copies may deal different sheets under
  the same number.
- Two items can't have the same name, even a picture and a sound, or if either is a warm-up, and nor
  can two conditions. Capitals and the way that an accent was typed don't make names different, but
  accents do, and so does the kind of apostrophe.
- A comment begins at a # that starts a line, and nowhere else. So `#ff0000` is left out, and
  `owl.wav # new` is a name.
- A comment is refused if it has visible text after a carriage return, vertical tab, form feed, U+0085,
  U+2028 or U+2029. Spaces and control characters aren't visible text. Line numbers count only LF and CRLF.
- A line of a design is read as it looks: invisible characters, and the kind or number of spaces
  between words, don't make a name new or hide a heading. A name still keeps them, apart from a byte
  order mark at its start.
- A heading has a line to itself. A line that looks like a slip for one, such as `[sounds] # new`,
  `sounds: a.wav`, `sound:` or `warm up sounds:`, is refused, and so is any other name that's wholly in
  brackets.
- In any list, a name is also refused if it has one of the five headings anywhere in it, with both
  brackets. So is one that, up to any colon or # and leaving out square brackets, says only "warm-up" or
  "warm-ups", with or without "picture", "pictures", "sound" or "sounds" after that. Capitals, spaces,
  invisible characters and hyphens, including U+2010 and U+2011, make no difference to these two rules.
- A study may have just one condition, if its streak is at least its length plus its warm-ups.
- Every sheet, copies and make-up sheets too, begins with one warm-up trial for each name under
  `[warm-up pictures]` and `[warm-up sounds]`, in the design's order. They take the conditions in turn
  from the first, or from the second if the sheet would otherwise break the streak.
- Warm-ups are numbered from W1, and are extra to `length`. They're never made up or used as fillers,
  and `lost` and `kept` refuse them. `check` and `start` give their number on a line of its own, if
  there are any, and leave them out of the other numbers.
- The seed is 1 unless the design gives one.
- `plan COUNT` makes sure that the next COUNT sessions have sheets, counting those that are waiting.
  With no count, it plans enough to use every waiting sheet, replace every spoiled one and end in
  exact balance. If there's nothing to finish, it plans one more block. Make-up sheets in the run order
  count toward COUNT, and are something to finish, but `plan` never deals or copies one. It doesn't
  wait for trials that still need `makeup`, but says how many do.
- If a spoiled mark is taken back after the sheet was copied, the copy isn't withdrawn, and both count.
  Their form then misses a turn when new sheets are dealt, so that the others catch up.
- The run order stops at the first session that needs a sheet which hasn't been planned. A waiting
  sheet may still be printed by number, run out of turn and marked.
- To change a sheet from done to spoiled or back, unmark it first. Repeating a mark is allowed, and
  is pointed out. If one number in a command is refused, nothing is marked.
- Block 1 is the earliest-dealt completed sheet of each form, and so on, with a copy standing in its
  original's place. So a sheet's block in the export can change when an earlier sheet is completed.
  A block with an owed trial keeps its number, but isn't complete.
- `status` counts the sessions that complete blocks need, even if sheets that were run out of turn
  happen to balance. It adds the make-up sheets in the run order, and those that `makeup` would deal.
- `lost` and `kept` take one sheet, which has to be done, and may be a make-up sheet. Marking it done
  again keeps its lost marks, and `unmark` clears them.
- A lost trial of an ordinary sheet is owed until a done make-up sheet has a stand-in for it that isn't
  itself lost. A stand-in is for one trial of one ordinary sheet, and never for another like it, even
  on a copy. A lost filler isn't owed.
- `makeup` deals one stand-in for each owed trial that has none waiting, on the fewest sheets. Fillers
  are any items that the sheet doesn't have yet, in the conditions that it has least. The same book
  always gets the same make-up sheets.
- Waiting make-up sheets lead the run order, lowest number first. One that stands in for nothing owed
  is left out, but is still listed as waiting. A spoiled one is never "Not yet replaced". If two stand
  in for the same trial, as after a spoiled one is unmarked, both are listed and counted as sessions
  until either is done.
- On done sheets, an ordinary trial counts unless it's lost. A stand-in counts while its original is
  lost and it isn't, and if several could, only the lowest-numbered sheet's does. Fillers never count.
- The first three rows of the table in `status` use the trials that count, and the others use the done
  ordinary sheets, whole. It and the line about blocks are shown only while an ordinary sheet is done.
- The export names a stand-in's original whatever its sheet's outcome. It gives a block only for a
  trial that counts in a complete one, and a stand-in takes its original's. A warm-up has neither, and
  is `spare` once its sheet is done.
- The export gives names exactly as they were typed, even if a spreadsheet would take one, such as
  "+6 dB", for a formula.
- A book whose trials break the rules, or that has a name twice, as after an edit by hand, is
  refused and left as it is.
- The exit code is 1 for a refusal or a file that can't be read or saved, 2 for a wrong command line,
  and 3 if the work was done but its output couldn't be written.
