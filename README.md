# sessions

Deals pictures and sounds into numbered session sheets for a perception study, and keeps the study
balanced however many volunteers come. It works offline, and keeps each study in one file, its *book*.

## Running a study

Build it with `stet release -o out/sessions`, and put the folder out on your PATH. Then:

    sessions check examples/forest.txt             # how many sheets make a block?
    sessions start forest.json examples/forest.txt # begin the book
    sessions plan forest.json 6                    # get six sheets ready
    sessions print forest.json > sheets.txt        # a page for each, in the order to run them

    sessions done forest.json 1 3                  # after the sessions
    sessions spoiled forest.json 2
    sessions plan forest.json                      # repair the balance

The last of those prints:

    New: 7.
    Sheet 7 takes the place of sheet 2.
    Run next, in this order: 7, 4-6.

Give each volunteer one sheet, in that order. Sheet 7 has the same trials as sheet 2, so with no
printer at hand you can renumber the old page. Sheets that you've already printed stay good.

    sessions print forest.json 7                   # just these sheets
    sessions status forest.json                    # how balanced is it so far?
    sessions unmark forest.json 3                  # take back a mistaken mark
    sessions export forest.json > trials.csv       # every trial, with its outcome, block and use

## Losing single trials

If a dog barks over one sound, mark the sheet as done and just that trial as lost:

    sessions lost forest.json 1 3 7-8              # trials 3, 7 and 8 of sheet 1
    sessions kept forest.json 1 8                  # take one back
    sessions makeup forest.json                    # gather what's lost onto the fewest extra sheets

A lost trial is *owed* until a *stand-in* for it, with the same item and condition, has been done on a
*make-up sheet* and isn't itself lost. The rest of that sheet is *fillers*, which never count, and its
page doesn't show which they are. Make-up sheets lead the run order, and are printed and marked like
the *ordinary* ones. If you spoil one or lose a stand-in, run `makeup` again.

Unmarking a sheet of either kind clears its lost marks, and lists them, lowest sheet first, as in
`No longer lost on sheet 1: 1-3.` If that was a mistake, mark it done and those trials lost again.

In the export, `use` is `counts`, `lost` or `spare` for each trial of a done sheet, and `for_sheet` and
`for_trial` name a stand-in's original. Only the trials that count in a complete block have a `block`.

## The design

A design is a UTF-8 text file, such as [examples/forest.txt](examples/forest.txt):

    title: Animals of the forest
    length: 4
    streak: 1
    seed: 7

    [conditions]
    quiet
    rain

    [pictures]
    jaguar.jpg
    tapir.jpg

    [sounds]
    toucan.wav
    cicada.wav

`length` is the number of trials in a session, and `streak` is the most that may come in a row in one
condition. `title` and `seed` are optional, and the same design and seed give the same sheets. A line
that begins with # is a comment. Items are just names, and no file of that name is opened.

A heading needs a line to itself. Likely slips for one are refused, such as `sounds:`, `Warm-up sounds`
and `macaw.wav[warm-up sounds]`. **Other slips pass for names, and show only in the counts from `check`.**
With `sounds` or `practice:` for a heading, that line and the names below it join the list above. So
compare those counts with what you meant before you start.

A *form* is one choice of items and their conditions, and a *block* is one sheet of every form. It's
the fewest sheets that can have every item in every condition equally often. Its size depends a lot
on the length, so `check` suggests nearby lengths that need fewer volunteers. A block is *complete* once
all of its sheets are done and none of their trials is owed.

## Warm-up trials

To begin every sheet with a few throwaway trials, add either or both of these lists to the design:

    [warm-up sounds]
    dog.wav

    [warm-up pictures]
    paddle.jpg
    canoe.jpg

Each name is one trial, in that order, numbered W1, W2 and so on. They're extra to `length`, and the
numbered trials are just those that the design gives without them. They never count, can't be marked as
lost, and are `spare` in the export once the sheet is done. A warm-up can't also be one of the items.

Warm-ups take the conditions in turn, from the first. But the volunteer goes straight on into trial 1,
so **on a sheet where that would break the streak, they begin from the second condition.** With only one
condition, `streak` has to be at least `length` plus the warm-ups.

## What you can rely on

In this section, a sheet's trials are its numbered ones, unless warm-ups are named.

**Proved, for every design:**
- **Blocks.** Within each complete block, the trials that count have every item in every condition
  exactly equally often, and no fewer sheets could do that. The done sheets are grouped into as many
  blocks as they can fill, and no sheet is in two. They're grouped without regard to lost trials, so
  while some are owed, another grouping might have more complete blocks.
- **Lost trials.** Each trial of a done ordinary sheet is either owed, or has exactly one trial that
  counts for it, with its item and condition. No trial counts for two, and no lost one counts.
- **Stopping early.** If you always run the next sheet in the run order, you can stop at any point. The
  counts of each item in each condition then differ by at most one, on the done ordinary sheets with
  their lost trials included. While nothing is owed, that's also true of the trials that count. The
  run order changes when a sheet is spoiled, so **mark it and run its replacement before you go on.**
  The rule doesn't cover running a sheet out of turn, or unmarking one that's done.
- **Repair.** The run order begins with the waiting make-up sheets that stand in for something owed.
  Then it always takes the form that has been done least, until it needs a new sheet or a copy of a
  spoiled one. Whatever was spoiled, skipped, lost or corrected, you end in exact balance if you run
  `makeup`, then `plan` with no count, and complete all that it lists with nothing more lost.
  `status` says that no more sessions are needed only if nothing is owed and the balance is exact.
- **Planning.** After `plan COUNT`, the run order has at least COUNT sheets, and if it had them
  already, nothing is added. `plan` adds only ordinary sheets, and `makeup` only make-up sheets. Neither
  changes or removes a sheet or its marks, and a copy has the very trials of its original.
- **Marking.** The sheets or trials that you name get the mark, and nothing else changes, except that
  unmarking a sheet clears its lost marks. A refused command marks nothing, only a done sheet has lost
  trials, and a sheet never goes between done and spoiled without being unmarked.
- **No item twice.** No form has an item twice. No two of a book's items have the same name, and nor do
  two of its conditions. Starting a book neither loses nor repeats any item that was read from the design.
- **Warm-ups.** Each sheet has one trial for each of the book's warm-ups, in order. None has the name of
  another or of a numbered trial, and they never make a condition run longer than the streak, even on
  into trial 1. They take the conditions in turn from the first whenever that keeps the streak, and
  otherwise from the second.
- **Saving.** No command saves a book that has lost a sheet, or changed a sheet's trials or the study.
  The text that's made for any book reads back with the same study, sheets and marks.

The proofs are about the book in memory and its saved text. It's only tested that each command passes
your words to the right proved code, saves the marks that result and prints the right answer. The proofs
rely on the checks below, and don't rule out a crash. They also trust Stet's libraries, as for which
spellings are the same name. [src/promises.stet](src/promises.stet) has those that span several
commands, and `stet prove --list-claims` lists them all.

**Checked whenever a sheet is dealt or read from the book:**
- No sheet has an item twice, or a condition that runs longer than the streak.
- An ordinary sheet has just the trials of its form.
- A make-up sheet is of full length, and each stand-in has the item and condition of its original.

That check is proved to accept just the right sheets. `makeup` also checks that it leaves no owed trial
without a stand-in waiting. A failed check would stop `plan` or `makeup` with nothing saved. That dealing
always passes these checks is only tested.

**Only tested:**
- `makeup` deals just one stand-in for each trial that needs one, in mixed order among the fillers. It
  uses the fewest sheets, which is compared with a search of every way in small cases, and `status`
  counts as many.
- Make-up sheets don't alter the trials or the turns of the ordinary ones. They also play no part in
  the order effects or the shares of sounds, so the next five points are about ordinary sheets, whole.
- Of one form's sheets, the earliest dealt is run first, and counts toward the earliest block. A
  `plan` with no count uses every waiting sheet and replaces every spoiled one, and repeating it adds
  nothing.
- If sheets are run in the planned order, and each spoiled one is replaced before going on, the
  conditions come equally often in each position, to within one. That no longer holds once you take
  back the spoiled mark of a sheet that has been copied.
- Which condition follows which, and each item's mean position, even out as sheets add up. These are
  close and not exact, and `status` shows how close. An item needn't be in each position equally often.
  With 30 items, 12 conditions and length 5, every item's mean is within 0.05 of the middle after 8,640
  sheets.
- Each sheet, and each condition on it, gets about its share of pictures and sounds. In every design
  of up to 24 items and 10 conditions, it's at worst three off, to the nearest whole number. If half of
  those items are sounds, a sheet of four trials or more has both kinds.
- Each item follows each condition about equally often, within the limit below. In the forest study,
  an item's counts differ by at most 6 after 60 sheets. If the sheets in a book lean, new ones make up
  for it, which in short sessions can take twice as many again. This is also counted on the completed
  sheets of books in which one sheet in four was spoiled and replanned.
- Warm-ups never count, and change no numbered trial. They're stored on no sheet, and books with and
  without them are given the same random commands and compared.
- Reading the design, which also refuses a name that's the same as another but for its spacing or an
  invisible character, and a comment that would hide the line after it.
- Reading the command line, including sheet and trial numbers, and all that's printed or exported,
  including the table in `status`, and that a block is shown as complete once it is. The pages, the run
  order, the sessions still needed and the export's blocks and uses are compared with a plain model.
- Each command names just the lost marks that it removes.
- Writing the file. A change to the book is saved whole or not at all, even in a power cut or with two
  commands at once.

### Where a design leaves too little freedom

What an item follows evens out in most designs: by the time that it has followed each condition about
75 times, its largest count is at most 1.3 times its smallest. With six conditions or more, that can
take a few times as long. But in two kinds of design, the forms can force a leaning that more
volunteers won't cure:

- **A session has fewer trials than there are conditions.** An item may then never follow some
  condition, because none of its sheets has another trial in it. With 12 items, that happens with 3
  conditions at length 2, and with 4 conditions at length 3. If the length is at most half the number
  of conditions, some conditions never meet, so they can't follow each other either. In all of these
  short sessions, what an item follows gives way to the items' mean positions, so it may be less even
  than the design allows.
- **The streak is 1, and the length divides the number of items** but isn't a multiple of the number
  of conditions. With 12 items, an item follows one condition twice as often as another with 2
  conditions at length 3, and about 1.3 times as often with 3 conditions at length 4.

In both kinds, the program still keeps the other effects even, and then comes as close as its search
can. That isn't proved to be the closest possible. To stay clear of the limit, make the length a
multiple of the number of conditions.
