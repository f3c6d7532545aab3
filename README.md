# sessions

Deals pictures and sounds into numbered session sheets for a perception study, and keeps the study
balanced however many volunteers come. It works offline, and keeps each study in one file, its *book*.

## Running a study

Build it with `stet release -o out/sessions`, and put the folder out on your PATH. Then:

    sessions check examples/forest.txt             # how many sheets make a block?
    sessions start forest.json examples/forest.txt # begin the book
    sessions plan forest.json 6                    # get six sheets ready
    sessions print forest.json > sheets.txt        # a page for each, in the order to run them

    sessions done forest.json 1 3                  # after the sessions
    sessions spoiled forest.json 2
    sessions plan forest.json                      # repair the balance

The last of those prints:

    New: 7.
    Sheet 7 takes the place of sheet 2.
    Run next, in this order: 7, 4-6.

Give each volunteer one sheet, in that order. Sheet 7 has the same trials as sheet 2, so with no
printer at hand you can renumber the old page. Sheets that you've already printed stay good.

    sessions print forest.json 7                   # just these sheets
    sessions status forest.json                    # how balanced is it so far?
    sessions unmark forest.json 3                  # take back a mistaken mark
    sessions export forest.json > trials.csv       # every trial, with its sheet's outcome and block

## The design

A design is a UTF-8 text file, such as [examples/forest.txt](examples/forest.txt):

    title: Animals of the forest
    length: 4
    streak: 1
    seed: 7

    [conditions]
    quiet
    rain

    [pictures]
    jaguar.jpg
    tapir.jpg

    [sounds]
    toucan.wav
    cicada.wav

`length` is the number of trials in a session, and `streak` is the most that may come in a row in one
condition. `title` and `seed` are optional, and the same design and seed give the same sheets. A line
that begins with # is a comment. Items are just names, and no file of that name is opened.

A *form* is one choice of items and their conditions, and a *block* is one sheet of every form. It's
the fewest sheets that can have every item in every condition equally often. Its size depends a lot
on the length, so `check` suggests nearby lengths that need fewer volunteers.

## What you can rely on

**Proved, for every design:**
- **Blocks.** Within each complete block, every item appears in every condition exactly equally often,
  and no fewer sheets could do that. Every complete block is found, and no sheet is in two.
- **Stopping early.** If each sheet that you complete was the next in the run order, then at any point
  the counts of each item in each condition differ by at most one. That holds however you plan, and
  whichever sheets are spoiled. It doesn't cover a sheet that's run out of turn, or taking back a
  mark of done.
- **Repair.** The run order always takes the form that has been done least, and goes as far as the
  book's sheets allow. After any mix of spoiled, skipped and corrected sheets, completing all
  that a `plan` with no count says to run ends in exact balance. The number of sessions that `status`
  says are still needed is zero only if the balance is exact.
- **Planning.** After `plan COUNT`, the run order has at least COUNT sheets, and if it had them
  already, nothing is added. Planning never changes or removes a sheet or its mark, and a copy has
  the very trials of its original.
- **Marking.** The sheets that you name get the mark, and nothing else changes. A refused command
  marks nothing, and a sheet never goes between done and spoiled without being unmarked.
- **No item twice.** No form has an item twice, and no two of a book's items or conditions have the
  same name, whether it was just started or was read from a file. Starting a book neither loses nor
  repeats any item that was read from the design.
- **Saving.** No command saves a book that has lost or rewritten any of the sheets that it read. The
  text that's made for any book reads back with the same study, sheets and marks.

The proofs are about the book in memory and its saved text. They cover the calls that finish, so they
don't rule out a crash, and they trust Stet's libraries, as for which spellings are the same name.
[src/promises.stet](src/promises.stet) has the two that span several commands, and
`stet prove --list-claims` lists them all.

**Checked whenever a sheet is dealt or read from the book,** by a check that's proved to accept just
the right sheets: it has just the trials of its form, so no item twice, and no condition runs longer
than the streak. A dealt sheet that failed would stop `plan` with nothing saved. That dealing always
passes this check is only tested.

**Only tested:**
- Of one form's sheets, the earliest dealt is run first, and counts toward the earliest block. A
  `plan` with no count uses every waiting sheet and replaces every spoiled one, and repeating it adds
  nothing.
- If sheets are run in the planned order, and each spoiled one is replaced before going on, the
  conditions come equally often in each position, to within one. That no longer holds once you take
  back the spoiled mark of a sheet that has been copied.
- Which condition follows which, and each item's mean position, even out as sheets add up. These are
  close and not exact, and `status` shows how close. An item needn't be in each position equally often.
- Each sheet, and each condition on it, gets about its share of pictures and sounds. In every design
  of up to 24 items and 10 conditions, it's at worst three off, to the nearest whole number. If half of
  those items are sounds, a sheet of four trials or more has both kinds.
- Each item follows each condition about equally often, within the limit below. In the forest study,
  an item's counts differ by at most 6 after 60 sheets. If the sheets in a book lean, new ones make up
  for it, which in short sessions can take twice as many again. This is also counted on the completed
  sheets of books in which one sheet in four was spoiled and replanned.
- Reading the design, which also refuses a name that's the same as another but for its spacing or an
  invisible character.
- Reading the command line, including sheet numbers, and all that's printed or exported. The pages,
  the run order and the export's blocks are compared with a plain model.
- Writing the file. A change to the book is saved whole or not at all, even in a power cut or with two
  commands at once.

### Where a design leaves too little freedom

What an item follows evens out in most designs: by the time that it has followed each condition about
75 times, its largest count is at most 1.3 times its smallest. With six conditions or more, that can
take a few times as long. But in two kinds of design, the forms can force a leaning that more
volunteers won't cure:

- **A session has fewer trials than there are conditions.** An item may then never follow some
  condition, because none of its sheets has another trial in it. With 12 items, that happens with 3
  conditions at length 2, and with 4 conditions at length 3. If the length is at most half the number
  of conditions, some conditions never meet, so they can't follow each other either.
- **The streak is 1, and the length divides the number of items** but isn't a multiple of the number
  of conditions. With 12 items, an item follows one condition twice as often as another with 2
  conditions at length 3, and about 1.3 times as often with 3 conditions at length 4.

There the program comes as close as its search can, while still keeping the other effects even. That
isn't proved to be the closest possible. To stay clear of the limit, make the length a multiple of the
number of conditions.
