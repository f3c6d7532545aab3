# sessions

This command plans a perception study when you can't know how many volunteers will come. It deals your
pictures and sounds onto numbered sheets to print. If a session goes wrong, it plans the next ones to
repair the balance. It works offline.

## Sheets and blocks

An *item* is a picture or a sound, and a *trial* is one item in one condition, such as a toucan's call
heard through rain. A *sheet* lists the trials of one volunteer's session, in order.

A *block* is the fewest sheets that together have every item in every condition equally often, which is
*exact balance*. Later blocks repeat the same trials in new orders. A block is *complete* once its
sheets are done and any trials that were lost have been made up.

## Running a study

Build the program with `stet release -o out/sessions`, and put the folder out on your PATH. Then
describe your study in a UTF-8 text file, its *design*. This is
[examples/forest.txt](examples/forest.txt):

    # A small study. Lines that begin with # are comments.
    title: Animals of the forest
    length: 12
    streak: 2

    [conditions]
    quiet
    rain
    voices

    [pictures]
    jaguar.jpg
    tapir.jpg
    açaí.jpg
    pirarucu.jpg
    anaconda.jpg
    capybara.jpg

    [sounds]
    howler-monkey.wav
    toucan.wav
    screaming-piha.wav
    tree-frog.wav
    cicada.wav
    macaw.wav

`length` is the number of trials in a session, and `streak` is the most that may come in a row in one
condition. The title is optional, and so is a line such as `seed: 7`. The same design and seed give the
same sheets. Items are only names, and no file is opened.

Check the design first, and **compare the counts with what you meant**, since a wrong heading such as
`practice:` can pass for an item. If a nearby length needs far fewer volunteers, `check` says so.

    $ sessions check examples/forest.txt
    Animals of the forest: 6 pictures and 6 sounds in 3 conditions.
    A session has 12 trials, and the longest streak is 2.
    A block is 3 sheets, and has every item in every condition 1 time.

Start the *book*, which is the one file that holds the study. Then plan six sheets, and print them, each
on its own page. From here on, only the output of `plan` and `makeup` is shown.

    $ sessions start forest.json examples/forest.txt
    $ sessions plan forest.json 6
    New: 1-6.
    Run next, in this order: 1-6.
    $ sessions print forest.json > sheets.txt

Give each volunteer one sheet, in that *run order*. Afterward, mark it as done, or as spoiled if the
session can't be used. With no count, `plan` adds what's needed to end in exact balance.

    $ sessions done forest.json 1
    $ sessions spoiled forest.json 2
    $ sessions plan forest.json
    New: 7.
    Sheet 7 takes the place of sheet 2.
    Run next, in this order: 7, 3-6.
    $ sessions print forest.json 7 > sheet-7.txt

Sheet 7 is a copy of sheet 2, so you can renumber the old page if you have no printer. Run it before you
go on. The sheets that you've already printed stay good.

`status` says how balanced the study is, `export` writes every trial as CSV, and `unmark` takes back a
mistaken mark.

    $ sessions done forest.json 7 3 4
    $ sessions unmark forest.json 4
    $ sessions status forest.json
    $ sessions export forest.json > trials.csv

### Lost trials

If a dog barks over a few sounds, mark the sheet as done and just those trials as lost. Here, trials 3,
7 and 8 of sheet 1 are lost, and `kept` takes one back.

    $ sessions lost forest.json 1 3 7-8
    $ sessions kept forest.json 1 8
    $ sessions makeup forest.json
    New: 8.
    Run next, in this order: 8, 4-6.

Sheet 8 is a *make-up sheet*, which you print and mark like an *ordinary* one. It has a *stand-in* for
each lost trial, hidden among *fillers* that never count. A lost trial is *owed* until its stand-in is
done. If you spoil the sheet or lose a stand-in, run `makeup` again.

In the export, `use` says whether a trial `counts`, or is `lost` or `spare`. A trial that counts in a
complete block has that `block`, and a stand-in names its original in `for_sheet` and `for_trial`.

### Warm-ups

To begin every sheet with throwaway trials, list other items under `[warm-up pictures]` or
`[warm-up sounds]`. They come in that order, are numbered from W1 and are extra to `length`. They never
count, and can't be marked as lost.

## Limits and tips

- Run `makeup` as late as you can. Five losses in the forest study took 5 volunteers when they were made
  up one at a time, and 2 together.
- Until make-ups are run, there may be fewer complete blocks than the whole sheets could form.
- Keep one working copy of a book, since two can print different pages under one number.
- An item's position evens out over all conditions together, and not always within each.
- With warm-ups, trial 1 may nearly always follow the same condition.
- Make the length a multiple of the number of conditions if you can. Otherwise an item may keep
  following some conditions more than others. That happens if a session has fewer trials than there are
  conditions, or if the streak is 1 and the length divides the number of items.
- An older release may refuse a book that this one has saved.
- Unmarking a sheet clears its lost marks, and lists them. If `unmark` can't write its output, it exits
  with 3, and those marks are already cleared.

## What is proved

These hold for every design. They leave out warm-ups unless they name them.

- **Blocks.** In a complete block, the trials that count are in exact balance, and no fewer sheets could
  be. No sheet is in two blocks.
- **Stopping early.** If you always run the next sheet in the run order and never unmark a done one, you
  can stop at any point. On the done ordinary sheets, with their lost trials included, the counts of
  each item in each condition differ by at most one.
- **Lost trials.** Each trial of a done ordinary sheet is either owed, or has exactly one trial that
  counts for it, with the same item and condition. No trial counts twice, and no lost one counts.
- **Repair.** Whatever went wrong, you end in exact balance if you run `makeup`, then `plan` with no
  count, and complete all that it lists with nothing more lost. `status` finds that no more sessions are
  needed only if the balance is exact and nothing is owed.
- **Planning.** After `plan COUNT`, the run order has at least COUNT sheets, and none is added if it had
  them already. `plan` and `makeup` change no sheet or mark that was there.
- **Marking.** Only the sheets or trials that you name change, and a refused command marks nothing. A
  sheet has to be unmarked to go between done and spoiled.
- **Names.** No two of a book's items have the same name, and nor do two of its conditions.
- **Warm-ups.** They take the conditions in turn from the first, or from the second if the first would
  break the streak. They never break it, or repeat a name on their sheet.
- **Saving.** No command saves a book that has lost a sheet, or changed its trials or the study. A saved
  book reads back the same.

Every sheet is **checked** as it's dealt or read, by code that's proved, for a repeated item, a broken
streak or the wrong trials. `makeup` also checks that every owed trial has a stand-in waiting. If a
check failed, nothing would be saved.

The proofs are about the book, and not the screen. They rely on those checks and on Stet's libraries,
and don't rule out a crash. `stet prove --list-claims` lists them all.

## What is only tested

- Dealing always passes those checks, and `makeup` uses the fewest sheets.
- If you keep to the run order, the conditions come equally often in each position, to within one.
  Taking back the spoiled mark of a sheet that was copied can upset that.
- Each item's mean position, which condition follows which, and what each item follows all even out as
  ordinary sheets add up, within the limits above. That's close and not exact. With 30 items, 12
  conditions and length 5, every mean is within 0.05 of the middle after 8,640 sheets. New sheets make
  up for older ones that lean.
- Each ordinary sheet, and each condition on it, gets about its share of pictures and sounds. With up to
  24 items and 10 conditions, it's at worst three off.
- Make-up sheets and warm-ups don't change the ordinary trials, and warm-ups never count.
- The design and the command line are read correctly, and what's printed and exported matches the book.
  That includes the lost marks that a command lists as cleared, and the example above.
- A change is saved whole or not at all, even in a power cut or with two commands at once.

`stet test --scripts` runs the tests. [NOTES.md](NOTES.md) has the finer rules.
