# Notes

## Open questions
None.

## Rules that must always hold
1. No volunteer meets the same item twice.
2. No condition runs longer than the streak that I allowed.
3. In each complete block of sheets, every item appears in every condition exactly equally often.
4. However few volunteers come, the sheets that they ran in the planned order are as balanced as
   that many sheets can be.
5. Replanning never alters a session that was already run, or a sheet that I've printed.
6. After sheets are spoiled or skipped, the next ones make up for what's missing.
7. No item or condition keeps coming early, or late, or after the same condition. Each item follows
   each condition about equally often, or as nearly as the design allows.

## Other rules
- One streak holds for every condition. There's no limit on pictures or sounds in a row.
- A session that's broken off is wholly spoiled: none of its trials count, and another volunteer does
  the whole sheet.
- Nobody takes part twice, even after a spoiled session. The program keeps nothing about people, so
  it's for the researcher to give each volunteer one sheet.
- What an item follows is the condition of the trial just before it, even if that's its own. The
  first trial of a sheet follows nothing.
- Rules 4 and 7 assume that a spoiled sheet is replaced before the sheets after it are run.
  Otherwise the gap stays until its replacement is run.
- `start` copies the design into the book, so later edits to the design change nothing. It never
  overwrites a file.
- Two items can't have the same name, even a picture and a sound, and nor can two conditions.
  Capitals and the way that an accent was typed don't make names different, but accents do.
- A line of a design is read as it looks: invisible characters, and the kind or number of spaces
  between words, don't make a name new or hide a heading. A name still keeps them, apart from a byte
  order mark at its start.
- A heading has a line to itself. A line that looks like a slip for one, such as `[sounds] # new`,
  `sounds: a.wav` or `sound:`, is refused, and so is any other name that's wholly in brackets.
- A study may have just one condition, if its streak is at least its length.
- The seed is 1 unless the design gives one.
- `plan COUNT` makes sure that the next COUNT sessions have sheets, counting those that are waiting.
  With no count, it plans enough to use every waiting sheet, replace every spoiled one and end in
  exact balance. If there's nothing to finish, it plans one more block.
- If a spoiled mark is taken back after the sheet was copied, the sheet and its copy both count. Their
  form then misses a turn when new sheets are dealt, so that the others catch up.
- The run order stops at the first session that needs a sheet which hasn't been planned. A waiting
  sheet may still be printed by number, run out of turn and marked.
- To change a sheet from done to spoiled or back, unmark it first. Repeating a mark is allowed, and
  is pointed out. If one number in a command is refused, nothing is marked.
- Block 1 is the earliest-dealt completed sheet of each form, and so on, with a copy standing in its
  original's place. So a sheet's block in the export can change when an earlier sheet is completed.
  It's empty for a sheet that isn't in a complete block.
- The export gives names exactly as they were typed, even if a spreadsheet would take one, such as
  "+6 dB", for a formula.
- A book whose trials break the rules, or that has a name twice, as after an edit by hand, is
  refused and left as it is.
- The exit code is 1 for a refusal or a file that can't be read or saved, 2 for a wrong command line,
  and 3 if the work was done but its output couldn't be written.
