# Notes

## Open questions
- **Should a copy be withdrawn if its original turns out to be good?** For now it stays in the run
  order, so nothing printed is wasted. But then one order is run twice and another is skipped. After a
  few such corrections in 60 sessions, the counts of a condition in a position were up to 6 apart, and
  no plan repairs that. Withdrawing a copy that hasn't been run would avoid some of it.
- **Is it enough that each item's mean position is even?** That's how rule 7 is read. With 2 conditions,
  a streak of 1 and an odd length, some items may never come first: with 9 items at length 3, three are
  always in the middle. `check` could warn of that, and of the two kinds of design in README.md.
- **Are names that differ only in the kind of apostrophe the same?** For now `ka'a` and `ka’a` are two
  items, so a volunteer could meet both. They could be refused, but a spelling may use both marks.
- **Where does a comment begin?** For now, at a # that starts a line, and nowhere else. So an item named
  `#ff0000` is left out without a word, and `owl.wav # new` is a name. Either could be refused.
- **Should `status` say when sheets that were run out of turn happen to balance?** It counts the
  sessions that complete blocks need, which can be more than the trials need. With 5 items, 3 conditions
  and length 2, after sheets 1-12 and 14-16, it asks for 15 more, though every count in a condition is 2.

## Rules that must always hold
1. No volunteer meets the same item twice.
2. No condition runs longer than the streak that I allowed.
3. In each complete block of sheets, every item appears in every condition exactly equally often.
4. However few volunteers come, the sheets that they ran in the planned order are as balanced as
   that many sheets can be.
5. Replanning never alters a session that was already run, or a sheet that I've printed.
6. After sheets are spoiled or skipped, the next ones make up for what's missing.
7. No item or condition keeps coming early, or late, or after the same condition. Each item follows
   each condition about equally often, or as nearly as the design allows.

## Other rules
- One streak holds for every condition. There's no limit on pictures or sounds in a row.
- A session that's broken off is wholly spoiled: none of its trials count, and another volunteer does
  the whole sheet.
- Nobody takes part twice, even after a spoiled session. The program keeps nothing about people, so
  it's for the researcher to give each volunteer one sheet.
- What an item follows is the condition of the trial just before it, even if that's its own. The
  first trial of a sheet follows nothing.
- Rules 4 and 7 assume that a spoiled sheet is replaced before the sheets after it are run.
  Otherwise the gap stays until its replacement is run.
- `start` copies the design into the book, so later edits to the design change nothing. It never
  overwrites a file.
- Two items can't have the same name, even a picture and a sound, and nor can two conditions.
  Capitals and the way that an accent was typed don't make names different, but accents do.
- A line of a design is read as it looks: invisible characters, and the kind or number of spaces
  between words, don't make a name new or hide a heading. A name still keeps them, apart from a byte
  order mark at its start.
- A heading has a line to itself. A line that looks like a slip for one, such as `[sounds] # new`,
  `sounds: a.wav` or `sound:`, is refused, and so is any other name that's wholly in brackets.
- A study may have just one condition, if its streak is at least its length.
- The seed is 1 unless the design gives one.
- `plan COUNT` makes sure that the next COUNT sessions have sheets, counting those that are waiting.
  With no count, it plans enough to use every waiting sheet, replace every spoiled one and end in
  exact balance. If there's nothing to finish, it plans one more block.
- If a spoiled mark is taken back after the sheet was copied, the sheet and its copy both count. Their
  form then misses a turn when new sheets are dealt, so that the others catch up.
- The run order stops at the first session that needs a sheet which hasn't been planned. A waiting
  sheet may still be printed by number, run out of turn and marked.
- To change a sheet from done to spoiled or back, unmark it first. Repeating a mark is allowed, and
  is pointed out. If one number in a command is refused, nothing is marked.
- Block 1 is the earliest-dealt completed sheet of each form, and so on, with a copy standing in its
  original's place. So a sheet's block in the export can change when an earlier sheet is completed.
  It's empty for a sheet that isn't in a complete block.
- The export gives names exactly as they were typed, even if a spreadsheet would take one, such as
  "+6 dB", for a formula.
- A book whose trials break the rules, or that has a name twice, as after an edit by hand, is
  refused and left as it is.
- The exit code is 1 for a refusal or a file that can't be read or saved, 2 for a wrong command line,
  and 3 if the work was done but its output couldn't be written.
