# Notes

## Open questions
There are none.

## Rules that must always hold
1. No volunteer meets the same item twice, on any sheet, counting its warm-ups.
2. No condition runs longer than the streak that I allowed, on any sheet, counting its warm-ups.
3. In each complete block of sheets, the trials that count have every item in every condition exactly
   equally often.
4. However few volunteers come, the ordinary sheets that they ran in the planned order, taken whole,
   are as balanced as that many sheets can be.
5. Replanning never alters a session that was already run, or a sheet that I've printed. A make-up
   sheet never changes once it's dealt.
6. After sheets are spoiled or skipped, the next ones make up for what's missing.
7. On the ordinary sheets, no item or condition keeps coming early, or late, or after the same
   condition. Each item follows each condition about equally often, or as nearly as the design allows.
   Where a session has fewer trials than there are conditions, what an item follows gives way, so that
   no item keeps coming early or late as sheets add up.
8. No lost trial is forgotten or counted twice. `status` never reports exact balance while one is owed.
9. A warm-up trial never counts, and never changes a sheet's numbered trials.
10. No command removes a lost mark without naming its sheet and trial.
11. An old book still opens with its sheets unchanged, even if it has names that a design can't have now.

Rules 4 and 7 assume that a spoiled sheet is replaced before the sheets after it are run. Otherwise the
gap stays until its replacement is run.

## Other rules

### Designs
- One streak holds for every condition, and there's no limit on pictures or sounds in a row. A study may
  have just one condition, if its streak is at least its length plus its warm-ups.
- The seed is 1 unless the design gives one.
- A line is read as it looks: invisible characters, and the kind or number of spaces between words,
  don't make a name new or hide a heading. A name still keeps them, apart from a byte order mark at its
  start.
- Two items can't have the same name, even a picture and a sound, or if either is a warm-up, and nor
  can two conditions. Capitals and the way that an accent was typed don't make names different, but
  accents do, and so does the kind of apostrophe.
- A comment begins at a # that starts a line, and nowhere else, so `#ff0000` is left out and
  `owl.wav # new` is a name. It's refused if it has more than spaces, control characters and invisible
  ones after a carriage return, vertical tab, form feed, U+0085, U+2028 or U+2029. Line numbers count
  only LF and CRLF.
- A heading has a line to itself, and a slip for one is refused. That's any other line that's wholly in
  brackets or looks like a heading, such as `[sounds] # new`, `sounds: a.wav` or `sound:`. It's also a
  name that has one of the five headings anywhere in it, with both brackets, and a name that, up to any
  colon or # and leaving out square brackets, says only "warm-up" or "warm-ups", with or without
  "picture(s)" or "sound(s)" after that. Capitals and spaces never hide a slip, and in those last two
  kinds, nor do hyphens, including U+2010 and U+2011.
- `start` copies the design into the book, so later edits to the design change nothing. It never
  overwrites a file.

### Planning
- Nobody takes part twice, even after a spoiled session. The program keeps nothing about people, so
  that's for the researcher to see to.
- `plan COUNT` counts the sheets that are in the run order already, including make-up sheets. With no
  count, it uses every waiting sheet and replaces every spoiled one, so repeating it adds nothing. If
  there's nothing to finish, not even a make-up sheet in the run order, it plans one more block.
- `plan` never deals or copies a make-up sheet. It doesn't wait for trials that still need `makeup`, but
  says how many do.
- A *form* is one sheet's choice of trials, in any order, and a block has one sheet of each. After the
  make-up sheets, the run order takes the form that has been done least, and its earliest-dealt sheet.
  It stops at the first session that needs a sheet which hasn't been planned. A waiting sheet may still
  be printed by number, run out of turn and marked.
- If a spoiled mark is taken back after the sheet was copied, the copy isn't withdrawn, and both count.
  Their form then misses a turn when new sheets are dealt, so that the others catch up.
- What an item follows is the condition of the trial just before it, even if that's its own. Trial 1
  follows nothing, even after warm-ups.
- What an item follows is about equal if, once it has followed each condition about 75 times, its
  largest count is at most 1.3 times its smallest. With six conditions or more, that can take a few
  times as long.
- Where the design leaves too little freedom, the other effects still even out, and what an item follows
  comes as close as a search can get. An item may then never follow some condition, and if the length is
  at most half the number of conditions, some conditions never meet.
- An item needn't be in each position equally often. With 2 conditions, a streak of 1 and an odd length,
  some items may never come first.

### Marks and make-up sheets
- Repeating a mark is allowed, and is pointed out. Marking a sheet done again keeps its lost marks.
- None of a spoiled sheet's trials count. To keep part of a session, mark it done and the rest lost.
- `lost` and `kept` take one done sheet, which may be a make-up sheet. `unmark` lists the lost marks
  that it clears, lowest sheet first.
- A stand-in is for one trial of one ordinary sheet, and never for another like it, even on a copy. It
  counts while its sheet is done, its original is lost and it isn't lost itself. If several could count,
  only the lowest-numbered sheet's does.
- `makeup` deals just one stand-in for each owed trial that has none waiting. Fillers are any items that
  the sheet doesn't have yet, in the conditions that it has least, and a lost one isn't owed. The same
  book always gets the same make-up sheets.
- Waiting make-up sheets lead the run order, lowest number first. One that stands in for nothing owed
  is left out, but is still listed as waiting. A spoiled one is never "Not yet replaced". If two stand
  in for the same trial, as after a spoiled one is unmarked, both are listed and counted as sessions
  until either is done.

### What's reported
- Warm-ups play no part in the blocks, the order effects or `status`, and are never made up or used as
  fillers. `check` and `start` give their number on a line of its own, if there are any, and leave them
  out of the other numbers. In the export they have no block, and are `spare` once their sheet is done.
- Block 1 is the earliest-dealt completed sheet of each form, and so on, with a copy standing in its
  original's place. So a sheet's block in the export can change when an earlier sheet is completed.
  Lost trials don't affect this, and a block with an owed one keeps its number.
- `status` counts the sessions that complete blocks need, even if sheets that were run out of turn
  happen to balance. It adds the make-up sheets in the run order, and those that `makeup` would deal.
- The first three rows of the table in `status` use the trials that count, and the others use the done
  ordinary sheets, whole. It and the line about blocks are shown only while an ordinary sheet is done.
- The export gives a `use` only on done sheets. It names a stand-in's original whatever its sheet's
  outcome, and a stand-in that counts takes its original's block. Names are exactly as they were typed,
  even if a spreadsheet would take one, such as "+6 dB", for a formula.
- A book whose trials break the rules, or that has a name twice, as after an edit by hand, is
  refused and left as it is.
- The exit code is 1 for a refusal or a file that can't be read or saved, 2 for a wrong command line,
  and 3 if the work was done but its output couldn't be written.
