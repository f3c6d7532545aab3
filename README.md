# sessions

Deals pictures and sounds into numbered session sheets for a perception study, and keeps the study
balanced however many volunteers come. It works offline, and keeps each study in one file, its *book*.

## Running a study

Build it with `stet release -o out/sessions`, and put the folder out on your PATH. Then:

    sessions check examples/forest.txt             # how many sheets make a block?
    sessions start forest.json examples/forest.txt # begin the book
    sessions plan forest.json 6                    # get six sheets ready
    sessions print forest.json > sheets.txt        # a page for each, in the order to run them

    sessions done forest.json 1 3                  # after the sessions
    sessions spoiled forest.json 2
    sessions plan forest.json                      # repair the balance

The last of those prints:

    New: 7.
    Sheet 7 takes the place of sheet 2.
    Run next, in this order: 7, 4-6.

Give each volunteer one sheet, in that order. Sheet 7 has the same trials as sheet 2, so with no
printer at hand you can renumber the old page. Sheets that you've already printed stay good.

    sessions print forest.json 7                   # just these sheets
    sessions status forest.json                    # how balanced is it so far?
    sessions unmark forest.json 3                  # take back a mistaken mark
    sessions export forest.json > trials.csv       # every trial, with its sheet's outcome and block

## The design

A design is a UTF-8 text file, such as [examples/forest.txt](examples/forest.txt):

    title: Animals of the forest
    length: 4
    streak: 1
    seed: 7

    [conditions]
    quiet
    rain

    [pictures]
    jaguar.jpg
    tapir.jpg

    [sounds]
    toucan.wav
    cicada.wav

`length` is the number of trials in a session, and `streak` is the most that may come in a row in one
condition. `title` and `seed` are optional, and the same design and seed give the same sheets. A line
that begins with # is a comment. Items are just names, and no file of that name is opened.

A *form* is one choice of items and their conditions, and a *block* is one sheet of every form. It's
the fewest sheets that can have every item in every condition equally often. Its size depends a lot
on the length, so `check` suggests nearby lengths that need fewer volunteers.

## What you can rely on

**Proved, for every design:**
- Within each complete block, every item appears in every condition exactly equally often.
- If you stop at any point, and the completed sheets took the forms in turn, then the counts of each
  item in each condition differ by at most one. That the run order does take them in turn is only
  tested.
- No form has an item twice.
- Planning only adds sheets. It never changes or removes a sheet or its mark, and marking never
  changes a sheet's trials. That's proved of the book in memory, and saving it is only tested.

**Checked whenever a sheet is dealt or read from the book,** by a check that's itself proved: it has
just the trials of its form, so no item twice, and no condition runs longer than the streak. That
dealing always passes this check is only tested.

**Only tested:**
- Replanning puts the least-used forms first, and reaches exact balance after any mix of spoiled,
  skipped and corrected sheets. Every complete block is found, and no sheet is in two.
- If sheets are run in the planned order, and each spoiled one is replaced before going on, the
  conditions come equally often in each position, to within one.
- Which condition follows which, and how early or late each item comes, even out as sheets add up.
  Each sheet and condition gets about its share of pictures and sounds. These are close and not
  exact, and `status` shows how close the first two are.
- Each item follows each condition about equally often, within the limit below. In the forest study,
  an item's counts differ by at most 6 after 60 sheets. If the sheets in a book lean, new ones make up
  for it, which in short sessions can take twice as many again.
- Reading the design, refusing a name that's listed twice, and all that's printed or exported.
- A change to the book is saved whole or not at all, even in a power cut or with two commands at once.

### Where a design leaves too little freedom

What an item follows evens out in most designs: by the time that it has followed each condition about
75 times, its largest count is at most 1.3 times its smallest. With six conditions or more, that can
take a few times as long. But in two kinds of design, the forms can force a leaning that more
volunteers won't cure:

- **A session has fewer trials than there are conditions.** An item may then never follow some
  condition, because none of its sheets has another trial in it. With 12 items, that happens with 3
  conditions at length 2, and with 4 conditions at length 3. If the length is at most half the number
  of conditions, some conditions never meet, so they can't follow each other either.
- **The streak is 1, and the length divides the number of items** but isn't a multiple of the number
  of conditions. With 12 items, an item follows one condition twice as often as another with 2
  conditions at length 3, and about 1.3 times as often with 3 conditions at length 4.

There the program comes as close as its search can, while still keeping the other effects even. That
isn't proved to be the closest possible. To stay clear of the limit, make the length a multiple of the
number of conditions.
