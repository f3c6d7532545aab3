// These tests run the real main on a simulated machine.
import server/scenarios {
  CommandResult, check_all_or_nothing, check_concurrent, read_file, run_command, write_file,
}
import random
import ./export_model { Page, Place, block_for, order_for, pages_in, pair_counts }
import ./makeup_model { Model }
import ./samples { spread }
import ./warm_up_model { WarmUps }

const forest: [u8] = embed "../examples/forest.txt"
const four_sheets: [u8] = embed "golden/four-sheets.json"  // saved by the first version
const river: [u8] = embed "golden/river.json"  // saved before trials could be lost
const made_up: [u8] = embed "golden/made-up.json"  // sheet 3 is a make-up, and each has lost trials
const slips: [u8] = embed "golden/slips.json"  // has names that a design can't have now

// This has a warm-up, and a make-up sheet whose stand-in counts and whose filler is lost.
const lost_filler: [u8] = embed "golden/lost-filler.json"
const short_sessions: [u8] = embed "golden/short-sessions.json"  // 12 conditions, at length 5

fn with_tool(scene: fn()) {
  scenarios.run(main, autostart: false, files: [("forest.txt", forest.utf8_lossy())], scene)
}

// Runs a command that has to succeed, and returns what it prints.
fn output_of(command: Str) -> Text {
  ran = run_command(command)
  expect (ran.exit_code, ran.stderr) == (0, "")
  ran.stdout
}

fn refused(message: Str) -> CommandResult {
  CommandResult { exit_code: 1, stderr: "sessions: {message}\n" }
}

test "check describes a design" with scenarios {
  with_tool(() => {
    expect output_of("check forest.txt") == """
      Animals of the forest: 6 pictures and 6 sounds in 3 conditions.
      A session has 12 trials, and the longest streak is 2.
      A block is 3 sheets, and has every item in every condition 1 time.

      """
    write_file("odd.txt", forest.replace("length: 12", "length: 11"))
    expect output_of("check odd.txt").lines()[2..] == [
      "A block is 36 sheets, and has every item in every condition 11 times.",
      "With length: 10, a block would be only 18 sheets.",
      "With length: 12, a block would be only 3 sheets.",
    ]
  })
}

test "check says where a design is wrong" with scenarios {
  with_tool(() => {
    write_file("bad.txt", "# note\nseed: soon\n")
    expect run_command("check bad.txt") == refused("bad.txt, line 2: seed has to be a whole number")
    expect run_command("check gone.txt") == refused("\"gone.txt\": no such file or folder")
    expect run_command("check").exit_code == 2
  })
}

// Starts the book b, with six sheets waiting.
fn with_book(scene: fn()) {
  with_tool(() => {
    _ = output_of("start b forest.txt")
    _ = output_of("plan b 6")
    scene()
  })
}

fn headings(printed: Str) -> List<Text> {
  printed.lines().filter(line => line.starts_with("Sheet ")).map(line => "{line}")
}

// The trials on a sheet's page, each as its number, kind, item and condition. The names can't have
// spaces in them.
fn printed_trials(book: Str, number: Int) -> List<List<Text>> {
  lines_above = 7
  output_of("print {book} {number}")
    .lines()[lines_above..]
    .map(row => row.words().list()[..4].map(word => "{word}"))
}

test "plan deals a block, or as many sheets as it's asked for" with scenarios {
  with_tool(() => {
    expect output_of("start b forest.txt").ends_with("before the next session.\n")
    expect run_command("print b") == refused("no sheet is ready to run next, so plan first")
    expect output_of("plan b") == "New: 1-3.\nRun next, in this order: 1-3.\n"
    expect output_of("plan b") == "No new sheets are needed.\nRun next, in this order: 1-3.\n"
    expect output_of("plan b 5") == "New: 4-5.\nRun next, in this order: 1-5.\n"
    expect run_command("plan b 0").exit_code == 2
  })
}

test "print lays out a sheet" with scenarios {
  with_tool(() => {
    write_file("tiny.txt", "length: 1\nstreak: 1\n[conditions]\nquiet\n[sounds]\nmãe\n")
    _ = output_of("start b tiny.txt")
    _ = output_of("plan b")
    expect output_of("print b") == """
      Study
      Sheet 1
      For one volunteer who hasn't taken part before. Go from top to bottom.

      Volunteer: ______________  Date: ____________  [ ] done  [ ] spoiled

      #  Kind   Item  Condition  Response
      1  sound  mãe   quiet      ____________________

      """
  })
}

test "print takes sheets by number, each on its own page" with scenarios {
  with_book(() => {
    expect headings(output_of("print b 5 1-2")) == ["Sheet 5", "Sheet 1", "Sheet 2"]
    expect output_of("print b").count("\u{c}") == 5
    expect run_command("print b 7") == refused("there's no sheet 7: the book has 6")
    expect run_command("print b x")
      == refused("expected a sheet's number or a range such as 3-6, not \"x\"")
  })
}

test "no command overwrites a book or a file that it can't read" with scenarios {
  with_book(() => {
    before = (read_file("b"), read_file("forest.txt"))
    expect run_command("start b forest.txt")
      == refused("b already exists, and a new book needs a new name")
    expect run_command("plan forest.txt").stderr.contains("forest.txt isn't a book, or is damaged")
    expect run_command("plan gone") == refused("\"gone\": no such file or folder")
    expect (read_file("b"), read_file("forest.txt")) == before and read_file("gone") is none
  })
}

test "replanning replaces a spoiled sheet, and leaves every other as it was" with scenarios {
  with_book(() => {
    expect output_of("done b 1 3") == "Now done: 1, 3.\nRun next, in this order: 2, 4-6.\n"
    expect output_of("spoiled b 2")
      == "Now spoiled: 2.\nRun `sessions plan` before the next session.\n"
    before = output_of("print b 1-6")
    expect output_of("plan b")
      == "New: 7.\nSheet 7 takes the place of sheet 2.\nRun next, in this order: 7, 4-6.\n"
    expect output_of("print b 1-6") == before
    expect headings(output_of("print b"))
      == ["Sheet 7, in place of sheet 2", "Sheet 4", "Sheet 5", "Sheet 6"]
    expect output_of("print b 7").lines()[3..] == output_of("print b 2").lines()[3..]
    expect output_of("print b 2").lines()[2] == "This sheet is already spoiled. Don't run it again."
  })
}

test "after a spoiled sheet turns out to be good, a plan still ends in balance" with scenarios {
  number = each(1..=3)
  with_tool(() => {
    for command in ["start b forest.txt", "plan b", "spoiled b {number}", "plan b"] {
      _ = output_of(command)
    }

    _ = output_of("unmark b {number}")
    _ = output_of("done b 1-4")
    expect output_of("plan b") == "New: 5-6.\nRun next, in this order: 5-6.\n"
    expect output_of("plan b") == "No new sheets are needed.\nRun next, in this order: 5-6.\n"
    _ = output_of("done b 5-6")
    expect output_of("status b").contains("Items and conditions are in exact balance.")
  })
}

test "a study of short sessions is planned far ahead" with scenarios {
  with_tool(() => {
    write_file("short.txt", forest.replace("length: 12", "length: 4"))
    expect output_of("start b short.txt") == """
      Animals of the forest: 6 pictures and 6 sounds in 3 conditions.
      A session has 4 trials, and the longest streak is 2.
      A block is 9 sheets, and has every item in every condition 1 time.
      With length: 9, a block would be only 4 sheets.
      Run `sessions plan` before the next session.

      """
    expect output_of("plan b 900") == "New: 1-900.\nRun next, in this order: 1-900.\n"
    expect output_of("done b 1-90") == "Now done: 1-90.\nRun next, in this order: 91-900.\n"
  })
}

test "an earlier version's book is replanned, and its sheets stay as printed" with scenarios {
  with_tool(() => {
    write_file("b", four_sheets)
    expect output_of("plan b 6")
      == "New: 5-8.\nSheet 5 takes the place of sheet 2.\nRun next, in this order: 5, 3-4, 6-8.\n"
    expect output_of("print b 1 3 4") == """
      Animals of the forest
      Sheet 1
      This sheet is already done. Don't run it again.

      Volunteer: ______________  Date: ____________  [ ] done  [ ] spoiled

      #  Kind     Item               Condition  Response
      1  picture  capybara.jpg       quiet      ____________________
      2  picture  açaí.jpg           voices     ____________________
      3  sound    howler-monkey.wav  quiet      ____________________
      4  picture  anaconda.jpg       rain       ____________________
      \u{c}
      Animals of the forest
      Sheet 3
      For one volunteer who hasn't taken part before. Go from top to bottom.

      Volunteer: ______________  Date: ____________  [ ] done  [ ] spoiled

      #  Kind     Item           Condition  Response
      1  picture  pirarucu.jpg   voices     ____________________
      2  sound    tree-frog.wav  rain       ____________________
      3  sound    cicada.wav     voices     ____________________
      4  picture  jaguar.jpg     quiet      ____________________
      \u{c}
      Animals of the forest
      Sheet 4
      For one volunteer who hasn't taken part before. Go from top to bottom.

      Volunteer: ______________  Date: ____________  [ ] done  [ ] spoiled

      #  Kind     Item          Condition  Response
      1  picture  anaconda.jpg  quiet      ____________________
      2  picture  açaí.jpg      rain       ____________________
      3  sound    macaw.wav     quiet      ____________________
      4  picture  capybara.jpg  voices     ____________________

      """
    expect output_of("print b 5") == """
      Animals of the forest
      Sheet 5, in place of sheet 2
      For one volunteer who hasn't taken part before. Go from top to bottom.

      Volunteer: ______________  Date: ____________  [ ] done  [ ] spoiled

      #  Kind     Item                Condition  Response
      1  sound    macaw.wav           rain       ____________________
      2  sound    screaming-piha.wav  quiet      ____________________
      3  picture  tapir.jpg           rain       ____________________
      4  sound    toucan.wav          voices     ____________________

      """
  })
}

test "a mark is only changed on purpose, and a refused command marks nothing" with scenarios {
  with_book(() => {
    _ = output_of("done b 2")
    before = read_file("b")
    expect run_command("spoiled b 1-3")
      == refused("sheet 2 is already done. To change that, unmark it first")
    expect run_command("done b 1 7") == refused("there's no sheet 7: the book has 6")
    expect run_command("done b").exit_code == 2
    expect read_file("b") == before
    expect output_of("done b 1-2").starts_with("Now done: 1.\nAlready done: 2.\n")
    expect output_of("unmark b 2") == "Now waiting: 2.\nRun next, in this order: 2-6.\n"
    expect output_of("spoiled b 2").starts_with("Now spoiled: 2.\n")
  })
}

test "single trials are marked as lost, and kept again" with scenarios {
  with_book(() => {
    next = "Run next, in this order: 3-6.\n"
    _ = output_of("done b 1-2")
    expect output_of("lost b 2 7-8, 3") == "Now lost on sheet 2: 7-8, 3.\n{next}"
    expect output_of("lost b 1 12").starts_with("Now lost on sheet 1: 12.\n")
    expect output_of("status b")
      .contains("Waiting: 3-6.\nLost on sheet 1: 12.\nLost on sheet 2: 3, 7-8.\n\n")
    expect output_of("lost b 2 2-3")
      == "Now lost on sheet 2: 2.\nAlready lost on sheet 2: 3.\n{next}"
    expect output_of("kept b 2 3-4")
      == "Now kept on sheet 2: 3.\nAlready kept on sheet 2: 4.\n{next}"

    // Repeating a sheet's mark keeps its lost trials, and taking it back clears them.
    for command in ["done b 2", "unmark b 1", "done b 1"] { _ = output_of(command) }
    expect output_of("status b").contains("Waiting: 3-6.\nLost on sheet 2: 2, 7-8.\n\n")
  })
}

test "unmark names the lost marks that it clears, lowest sheet first" with scenarios {
  with_tool(() => {
    write_file("b", made_up)
    expect output_of("unmark b 2 1") == """
      Now waiting: 2, 1.
      No longer lost on sheet 1: 1, 3.
      No longer lost on sheet 2: 1-2.
      Run next, in this order: 1-2.

      """
    expect output_of("unmark b 1 3") == """
      Now waiting: 3.
      Already waiting: 1.
      No longer lost on sheet 3: 2.
      Run next, in this order: 1-2.

      """
  })
}

test "lost and kept refuse a sheet that isn't done, or a trial that it lacks" with scenarios {
  command = each("lost", "kept")
  with_book(() => {
    for step in ["done b 1-2", "spoiled b 3", "lost b 1 1"] { _ = output_of(step) }
    before = read_file("b")
    for (operands, message) in [
      ("3 1", "sheet 3 is spoiled, and only a done sheet's trials can be marked"),
      ("4 1", "sheet 4 is waiting, and only a done sheet's trials can be marked"),
      ("7 1", "there's no sheet 7: the book has 6"),
      ("0 1", "there's no sheet 0: the book has 6"),
      ("1-2 1", "expected one sheet's number, not \"1-2\""),
      ("1 1-2 13", "there's no trial 13: a sheet has 12"),
      ("1 0-2", "there's no trial 0: a sheet has 12"),
      ("1 1-2 x", "expected a trial's number or a range such as 3-6, not \"x\""),
    ] {
      expect run_command("{command} b {operands}") == refused(message)
    }

    expect run_command("{command} b 1").exit_code == 2
    expect read_file("b") == before
  })
}

test "status shows the imbalance, and then its repair" with scenarios {
  with_book(() => {
    expect output_of("status b")
      == "Animals of the forest\nWaiting: 1-6.\nRun next, in this order: 1-6.\n"
    _ = output_of("done b 1 3")
    _ = output_of("spoiled b 2")
    expect output_of("status b") == """
      Animals of the forest
      Done: 1, 3.
      Spoiled: 2.
      Waiting: 4-6.
      Not yet replaced: 2.

      0 complete blocks of 3 sheets. Exact balance needs 1 more session.
      In the sessions that are done        least  most
        an item in a condition                 0     1
        an item                                2     2
        a condition                            8     8
        a condition in a position              0     1
        a condition after a different one      3     4
        an item's mean position              3.5  10.0

      Run `sessions plan` before the next session.

      """
    _ = output_of("plan b")
    _ = output_of("done b 7")
    expect output_of("status b")
      .contains("\n1 complete block of 3 sheets. Items and conditions are in exact balance.\n")
  })
}

test "status gives no balance while only a make-up sheet is done" with scenarios {
  with_tool(() => {
    write_file("b", made_up)
    _ = output_of("unmark b 2 1")
    expect output_of("status b") == """
      River animals
      Done: 3.
      Waiting: 1-2.
      Lost on sheet 3: 2.
      Run next, in this order: 1-2.

      """
  })
}

test "export gives each trial with its sheet's outcome and block" with scenarios {
  with_tool(() => {
    write_file("tiny.txt", "length: 1\nstreak: 1\n[conditions]\n+6 dB\nsoft\n[sounds]\na, b\n")
    for command in ["start b tiny.txt", "plan b 3", "spoiled b 1", "plan b 1", "done b 2-4"] {
      _ = output_of(command)
    }

    expect output_of("export b").lines() == [
      "sheet,outcome,block,form,copy_of,trial,kind,item,condition,use,for_sheet,for_trial",
      `1,spoiled,,1,,1,sound,"a, b",+6 dB,,,`,
      `2,done,1,2,,1,sound,"a, b",soft,counts,,`,
      `3,done,,1,,1,sound,"a, b",+6 dB,counts,,`,
      `4,done,1,1,1,1,sound,"a, b",+6 dB,counts,,`,
    ]
  })
}

// Sheets 1-4 of the book b are done and 5-6 are waiting. Four trials of the first block are lost.
fn with_losses(scene: fn()) {
  with_tool(() => {
    write_file("b", river)
    expect output_of("lost b 1 1-3") == "Now lost on sheet 1: 1-3.\nRun next, in this order: 5-6.\n"
    expect output_of("lost b 2 2") == "Now lost on sheet 2: 2.\nRun next, in this order: 5-6.\n"
    scene()
  })
}

test "lost trials don't count, and leave their block incomplete" with scenarios {
  with_losses(() => {
    expect output_of("status b") == """
      River animals
      Done: 1-4.
      Waiting: 5-6.
      Lost on sheet 1: 1-3.
      Lost on sheet 2: 2.

      1 complete block of 2 sheets. Exact balance needs 2 more sessions.
      In the sessions that are done        least  most
        an item in a condition                 1     2
        an item                                3     3
        a condition                            5     7
        a condition in a position              2     2
        a condition after a different one      6     6
        an item's mean position              2.5   2.5

      Lost trials that still need `sessions makeup`: 4.
      Run next, in this order: 5-6.

      """
    expect output_of("export b") == """
      sheet,outcome,block,form,copy_of,trial,kind,item,condition,use,for_sheet,for_trial
      1,done,,1,,1,picture,otter.jpg,quiet,lost,,
      1,done,,1,,2,sound,heron.wav,rain,lost,,
      1,done,,1,,3,sound,frog.wav,quiet,lost,,
      1,done,,1,,4,picture,caiman.jpg,rain,counts,,
      2,done,,2,,1,sound,frog.wav,rain,counts,,
      2,done,,2,,2,picture,caiman.jpg,quiet,lost,,
      2,done,,2,,3,picture,otter.jpg,rain,counts,,
      2,done,,2,,4,sound,heron.wav,quiet,counts,,
      3,done,2,1,,1,picture,caiman.jpg,rain,counts,,
      3,done,2,1,,2,sound,frog.wav,quiet,counts,,
      3,done,2,1,,3,sound,heron.wav,rain,counts,,
      3,done,2,1,,4,picture,otter.jpg,quiet,counts,,
      4,done,2,2,,1,sound,heron.wav,quiet,counts,,
      4,done,2,2,,2,picture,otter.jpg,rain,counts,,
      4,done,2,2,,3,picture,caiman.jpg,quiet,counts,,
      4,done,2,2,,4,sound,frog.wav,rain,counts,,
      5,waiting,,1,,1,sound,heron.wav,rain,,,
      5,waiting,,1,,2,picture,otter.jpg,quiet,,,
      5,waiting,,1,,3,picture,caiman.jpg,rain,,,
      5,waiting,,1,,4,sound,frog.wav,quiet,,,
      6,waiting,,2,,1,picture,caiman.jpg,quiet,,,
      6,waiting,,2,,2,sound,frog.wav,rain,,,
      6,waiting,,2,,3,sound,heron.wav,quiet,,,
      6,waiting,,2,,4,picture,otter.jpg,rain,,,

      """
  })
}

test "lost trials are made up on the fewest sheets, which restores the balance" with scenarios {
  with_losses(() => {
    expect output_of("makeup b") == "New: 7-8.\nRun next, in this order: 7-8, 5-6.\n"
    expect output_of("makeup b")
      == "No new sheets are needed.\nRun next, in this order: 7-8, 5-6.\n"
    expect output_of("status b").contains("Exact balance needs 2 more sessions.")
    expect headings(output_of("print b"))
      == ["Sheet 7, make-up", "Sheet 8, make-up", "Sheet 5", "Sheet 6"]
    expect output_of("done b 7-8") == "Now done: 7-8.\nRun next, in this order: 5-6.\n"
    expect output_of("status b") == """
      River animals
      Done: 1-4, 7-8.
      Waiting: 5-6.
      Lost on sheet 1: 1-3.
      Lost on sheet 2: 2.

      2 complete blocks of 2 sheets. Items and conditions are in exact balance.
      In the sessions that are done        least  most
        an item in a condition                 2     2
        an item                                4     4
        a condition                            8     8
        a condition in a position              2     2
        a condition after a different one      6     6
        an item's mean position              2.5   2.5

      Run next, in this order: 5-6.

      """
    expect output_of("kept b 1 3-4")
      == "Now kept on sheet 1: 3.\nAlready kept on sheet 1: 4.\nRun next, in this order: 5-6.\n"
  })
}

test "plan counts the make-up sheets that are due, and says when more are needed" with scenarios {
  with_losses(() => {
    none_new = "No new sheets are needed.\n"
    expect output_of("plan b")
      == "{none_new}Lost trials that still need `sessions makeup`: 4.\nRun next, in this order: 5-6.\n"
    _ = output_of("makeup b")
    expect output_of("plan b {each(1, 4)}") == "{none_new}Run next, in this order: 7-8, 5-6.\n"
    _ = output_of("done b 5-6")
    expect output_of("plan b") == "{none_new}Run next, in this order: 7-8.\n"
    expect output_of("plan b 3") == "New: 9.\nRun next, in this order: 7-9.\n"
  })
}

test "a spoiled make-up sheet is dealt afresh, and one that isn't needed is left out"
    with scenarios {
  with_tool(() => {
    write_file("b", river)
    for command in ["done b 5-6", "lost b 3 2", "makeup b", "spoiled b 7"] {
      _ = output_of(command)
    }

    status = output_of("status b")
    expect status.contains("Done: 1-6.\nSpoiled: 7.\nLost on sheet 3: 2.\n\n2 complete blocks")
    expect status.ends_with("`sessions makeup`: 1.\nRun `sessions plan` before the next session.\n")
    expect output_of("makeup b") == "New: 8.\nRun next, in this order: 8.\n"
    expect output_of("unmark b 7") == "Now waiting: 7.\nRun next, in this order: 7-8.\n"
    expect output_of("kept b 3 2").ends_with("Run `sessions plan` before the next session.\n")
    expect output_of("status b")
      .contains("Waiting: 7-8.\n\n3 complete blocks of 2 sheets. Items and")
    expect output_of("plan b") == "New: 9-10.\nRun next, in this order: 9-10.\n"
  })
}

// Without warm-ups, this has 15 lines, and the last is the sound heron.wav.
fn river_design(warm_ups: Str = "", streak: Int = 3) -> Text {
  "title: River animals\nlength: 4\nstreak: {streak}\n\n[conditions]\nquiet\nrain\n\n{warm_ups}"
    + "[pictures]\ncaiman.jpg\notter.jpg\n\n[sounds]\nfrog.wav\nheron.wav\n"
}

const three_warm_ups = "[warm-up sounds]\ndog.wav\n[warm-up pictures]\npaddle.jpg\ncanoe.jpg\n"

test "check and start give the warm-ups a line, and leave them out of the rest" with scenarios {
  with_tool(() => {
    write_file("one.txt", river_design() + "[warm-up pictures]\ncanoe.jpg\n")
    expect output_of("check one.txt") == """
      River animals: 2 pictures and 2 sounds in 2 conditions.
      A session has 4 trials, and the longest streak is 3.
      It begins with 1 warm-up trial as well.
      A block is 2 sheets, and has every item in every condition 1 time.

      """
    write_file("three.txt", river_design(three_warm_ups))
    expect output_of("start b three.txt") == """
      River animals: 2 pictures and 2 sounds in 2 conditions.
      A session has 4 trials, and the longest streak is 3.
      It begins with 3 warm-up trials as well.
      A block is 2 sheets, and has every item in every condition 1 time.
      Run `sessions plan` before the next session.

      """
  })
}

test "a slip for a heading is refused, so the warm-ups below it aren't dealt as items"
    with scenarios {
  (rest, line) = each(
    ("[warm-up sounds]", 15),
    ("\n\nWarm-ups:", 17),
    ("\nWarm-up sounds", 16),
    ("\n[warm-ups] # new", 16),
  )
  with_tool(() => {
    write_file("slip.txt", "{river_design().trim_end()}{rest}\ndog.wav\n")
    expect run_command(each("check slip.txt", "start b slip.txt")) == refused(
      "slip.txt, line {line}: expected [conditions], [pictures] or [sounds], "
        + "or else [warm-up pictures] or [warm-up sounds]"
    )
    expect read_file("b") is none
  })
}

test "a comment that would hide the heading after it is refused" with scenarios {
  line_break = each("\u{2028}", "\r")
  with_tool(() => {
    rest = "# throwaway trials{line_break}[warm-up sounds]\ndog.wav\n"
    write_file("comment.txt", river_design() + rest)
    expect run_command("check comment.txt") == refused(
      "comment.txt, line 16: this comment has text after an unusual line break. Use a plain one"
    )
  })
}

test "names and comments that only resemble a heading are accepted" with scenarios {
  rest =
    "# more\t[warm-up sounds] come later\n" + "warm-up.wav\nowl.wav [loud]\nsounds\nwarm-up song\n"
  with_tool(() => {
    write_file("names.txt", (river_design() + rest).replace("\n", "\r\n"))
    expect output_of("check names.txt") == """
      River animals: 2 pictures and 6 sounds in 2 conditions.
      A session has 4 trials, and the longest streak is 3.
      A block is 4 sheets, and has every item in every condition 1 time.
      With length: 8, a block would be only 2 sheets.

      """
  })
}

test "an old book opens with its sheets unchanged, even if it has slips for names" with scenarios {
  with_tool(() => {
    write_file("b", slips)
    exported = output_of("export b")
    expect exported == """
      sheet,outcome,block,form,copy_of,trial,kind,item,condition,use,for_sheet,for_trial
      1,done,,1,,1,picture,caiman.jpg,quiet,lost,,
      1,done,,1,,2,picture,otter.jpg,rain,lost,,
      1,done,,1,,3,sound,warm-ups:,rain,lost,,
      1,done,,1,,4,sound,heron.wav[warm-up sounds],quiet,counts,,
      2,done,,2,,1,sound,heron.wav[warm-up sounds],rain,counts,,
      2,done,,2,,2,picture,otter.jpg,quiet,counts,,
      2,done,,2,,3,sound,warm-ups:,quiet,counts,,
      2,done,,2,,4,picture,caiman.jpg,rain,counts,,

      """
    expect output_of("plan b").starts_with("New: 3-4.\n")
    expect output_of("export b").starts_with(exported)
  })
}

// Starts the book b, with three warm-ups and two sheets waiting.
fn with_warm_up_book(streak: Int, scene: fn()) {
  with_tool(() => {
    write_file("river.txt", river_design(three_warm_ups, streak))
    _ = output_of("start b river.txt")
    expect output_of("plan b 2") == "New: 1-2.\nRun next, in this order: 1-2.\n"
    scene()
  })
}

test "a page begins with the warm-ups" with scenarios {
  with_warm_up_book(3, () => {
    expect output_of("print b 2") == """
      River animals
      Sheet 2
      For one volunteer who hasn't taken part before. Go from top to bottom.

      Volunteer: ______________  Date: ____________  [ ] done  [ ] spoiled

       #  Kind     Item        Condition  Response
      W1  sound    dog.wav     quiet      ____________________
      W2  picture  paddle.jpg  rain       ____________________
      W3  picture  canoe.jpg   quiet      ____________________
       1  sound    heron.wav   rain       ____________________
       2  picture  otter.jpg   quiet      ____________________
       3  sound    frog.wav    quiet      ____________________
       4  picture  caiman.jpg  rain       ____________________

      """
  })
}

test "a page keeps the streak from its warm-ups on into trial 1" with scenarios {
  with_warm_up_book(1, () => {
    pages = [1, 2].map(number => printed_trials("b", number).map(trial => trial[3]).join(" "))
    expect pages.sorted()
      == ["quiet rain quiet rain quiet rain quiet", "rain quiet rain quiet rain quiet rain"]
  })
}

test "warm-ups are exported as spare, can't be lost, and play no part in status" with scenarios {
  with_warm_up_book(3, () => {
    expect output_of("done b 1-2")
      == "Now done: 1-2.\nRun `sessions plan` before the next session.\n"
    expect run_command("{each("lost", "kept")} b 1 W1")
      == refused("expected a trial's number or a range such as 3-6, not \"W1\"")
    expect output_of("export b") == """
      sheet,outcome,block,form,copy_of,trial,kind,item,condition,use,for_sheet,for_trial
      1,done,,1,,W1,sound,dog.wav,quiet,spare,,
      1,done,,1,,W2,picture,paddle.jpg,rain,spare,,
      1,done,,1,,W3,picture,canoe.jpg,quiet,spare,,
      1,done,1,1,,1,picture,caiman.jpg,quiet,counts,,
      1,done,1,1,,2,picture,otter.jpg,rain,counts,,
      1,done,1,1,,3,sound,frog.wav,rain,counts,,
      1,done,1,1,,4,sound,heron.wav,quiet,counts,,
      2,done,,2,,W1,sound,dog.wav,quiet,spare,,
      2,done,,2,,W2,picture,paddle.jpg,rain,spare,,
      2,done,,2,,W3,picture,canoe.jpg,quiet,spare,,
      2,done,1,2,,1,sound,heron.wav,rain,counts,,
      2,done,1,2,,2,picture,otter.jpg,quiet,counts,,
      2,done,1,2,,3,sound,frog.wav,quiet,counts,,
      2,done,1,2,,4,picture,caiman.jpg,rain,counts,,

      """
    expect output_of("status b") == """
      River animals
      Done: 1-2.

      1 complete block of 2 sheets. Items and conditions are in exact balance.
      In the sessions that are done        least  most
        an item in a condition                 1     1
        an item                                2     2
        a condition                            4     4
        a condition in a position              1     1
        a condition after a different one      2     2
        an item's mean position              2.0   3.0

      Run `sessions plan` before the next session.

      """
  })
}

test "copies and make-up sheets have warm-ups too, on the page and in the export" with scenarios {
  with_tool(() => {
    write_file("b", lost_filler)
    expect output_of("spoiled b 4")
      == "Now spoiled: 4.\nRun `sessions plan` before the next session.\n"
    expect output_of("plan b 1")
      == "New: 5.\nSheet 5 takes the place of sheet 4.\nRun next, in this order: 5.\n"
    expect run_command("lost b 1 1 5") == refused("there's no trial 5: a sheet has 4")
    expect output_of("export b") == """
      sheet,outcome,block,form,copy_of,trial,kind,item,condition,use,for_sheet,for_trial
      1,done,,1,,W1,sound,dog.wav,rain,spare,,
      1,done,1,1,,1,picture,caiman.jpg,quiet,counts,,
      1,done,,1,,2,picture,otter.jpg,rain,lost,,
      1,done,1,1,,3,sound,heron.wav,quiet,counts,,
      1,done,1,1,,4,sound,"frog, near.wav",rain,counts,,
      2,done,,2,,W1,sound,dog.wav,quiet,spare,,
      2,done,1,2,,1,sound,heron.wav,rain,counts,,
      2,done,1,2,,2,sound,"frog, near.wav",quiet,counts,,
      2,done,1,2,,3,picture,caiman.jpg,rain,counts,,
      2,done,1,2,,4,picture,otter.jpg,quiet,counts,,
      3,done,,,,W1,sound,dog.wav,rain,spare,,
      3,done,,,,1,sound,"frog, near.wav",quiet,spare,,
      3,done,1,,,2,picture,otter.jpg,rain,counts,1,2
      3,done,,,,3,picture,caiman.jpg,quiet,spare,,
      3,done,,,,4,sound,heron.wav,rain,lost,,
      4,spoiled,,1,,W1,sound,dog.wav,quiet,,,
      4,spoiled,,1,,1,sound,"frog, near.wav",rain,,,
      4,spoiled,,1,,2,sound,heron.wav,quiet,,,
      4,spoiled,,1,,3,picture,otter.jpg,rain,,,
      4,spoiled,,1,,4,picture,caiman.jpg,quiet,,,
      5,waiting,,1,4,W1,sound,dog.wav,quiet,,,
      5,waiting,,1,4,1,sound,"frog, near.wav",rain,,,
      5,waiting,,1,4,2,sound,heron.wav,quiet,,,
      5,waiting,,1,4,3,picture,otter.jpg,rain,,,
      5,waiting,,1,4,4,picture,caiman.jpg,quiet,,,

      """
    expect output_of("print b 3") == """
      River animals
      Sheet 3, make-up
      This sheet is already done. Don't run it again.

      Volunteer: ______________  Date: ____________  [ ] done  [ ] spoiled

       #  Kind     Item            Condition  Response
      W1  sound    dog.wav         rain       ____________________
       1  sound    frog, near.wav  quiet      ____________________
       2  picture  otter.jpg       rain       ____________________
       3  picture  caiman.jpg      quiet      ____________________
       4  sound    heron.wav       rain       ____________________

      """
  })
}

test "check refuses one condition with a streak that leaves no room for warm-ups" with scenarios {
  with_tool(() => {
    lists =
      "[conditions]\nquiet\n\n[pictures]\ncaiman.jpg\notter.jpg\n\n[warm-up sounds]\ndog.wav\n"
    write_file("one.txt", "length: 2\nstreak: 2\n\n{lists}")
    expect run_command("check one.txt") == refused(
      "one.txt: with only one condition, streak has to be at least the length plus the warm-ups"
    )
  })
}

// By then the dealer's weights have eased off, so a change to any of them is likely to show here.
test "a design and a seed still give the same sheets after 2,000 short sessions" with scenarios {
  with_tool(() => {
    write_file("b", short_sessions)
    expect output_of("plan b 2000") == "New: 1-2000.\nRun next, in this order: 1-2000.\n"
    expect output_of("print b 1999-2000") == """
      Short sessions
      Sheet 1999
      For one volunteer who hasn't taken part before. Go from top to bottom.

      Volunteer: ______________  Date: ____________  [ ] done  [ ] spoiled

      #  Kind     Item  Condition  Response
      1  picture  p8    c10        ____________________
      2  picture  p9    c11        ____________________
      3  picture  p5    c7         ____________________
      4  picture  p6    c8         ____________________
      5  picture  p7    c9         ____________________
      \u{c}
      Short sessions
      Sheet 2000
      For one volunteer who hasn't taken part before. Go from top to bottom.

      Volunteer: ______________  Date: ____________  [ ] done  [ ] spoiled

      #  Kind     Item  Condition  Response
      1  picture  p11   c1         ____________________
      2  picture  p14   c4         ____________________
      3  picture  p10   c12        ____________________
      4  picture  p13   c3         ____________________
      5  picture  p12   c2         ____________________

      """
  })
}

test "a plan or a sheet's mark is saved whole or not at all, whatever fails" with scenarios {
  command = each("plan b 7", "done b 1-2")
  with_book(() => check_all_or_nothing(command, reads: ["print b"]))
}

test "lost marks and make-up sheets are saved whole or not at all, whatever fails" with scenarios {
  command = each("lost b 3 1-2", "makeup b")
  with_losses(() => check_all_or_nothing(command, reads: ["export b"]))
}

test "a makeup and another command at once neither miss a trial nor deal it twice" with scenarios {
  other = each("makeup b", "lost b 3 1", "kept b 1 1", "unmark b 1", "plan b 4")
  with_losses(() => check_concurrent("makeup b", other))
}

test "two commands at once act as if one ran after the other" with scenarios {
  first = each("plan b 7", "done b 1", "spoiled b 1")
  second = each("plan b 8", "done b 1-2", "print b")
  with_book(() => check_concurrent(first, second))
}

test "a book that was edited to have a name twice is refused, and left as it is" with scenarios {
  with_tool(() => {
    edited = four_sheets.replace("açaí.jpg", "Capybara.jpg")
    write_file("b", edited)
    expect run_command(each("print b 1", "plan b", "done b 3", "status b", "export b"))
      == refused("b isn't a book, or is damaged: two items or two conditions have the same name")
    expect read_file("b") == edited.utf8_lossy()
  })
}

// The proofs stop at the book. This follows a study from its design to what's printed and exported.

type Pick = Int where 0 <= it <= 7
type Action = plan(Pick) | plan_the_rest | run_next(Pick) | spoil_next | mark(Pick, Outcome)
type Actions = List<Action> where it.size <= 12

const items: List<Text> = ["a.jpg", "b.jpg", "c.wav", "d.wav"]
const conditions: List<Text> = ["quiet", "rain"]

// Starts the book b, for a study of those items and conditions.
fn start_small_study(length: Int, streak: Int) {
  lists = "[conditions]\nquiet\nrain\n[pictures]\na.jpg\nb.jpg\n[sounds]\nc.wav\nd.wav\n"
  write_file("small.txt", "length: {length}\nstreak: {streak}\n{lists}")
  _ = output_of("start b small.txt")
}

// How often each of those items is in each condition on these sheets.
fn times_on(pages: [Page]) -> List<Int> {
  pair_counts(pages.flat_map(page => page.lines), items, conditions)
}

// Carries out an action, and returns the outcome that each of the sheets so far should then have.
fn carry_out(action: Action, pages: [Page], forms: Int) -> List<Text> {
  order = order_for(pages.list(), forms)
  marks: (Outcome, List<Int>) = match action {
    :plan(pick) => {
      _ = output_of("plan b {pick + 1}")
      now = pages_in(output_of("export b"))
      expect order_for(now, forms).size > pick and (order.size <= pick or now == pages)
      (:waiting, [])
    }
    :plan_the_rest => {
      _ = output_of("plan b")
      (:waiting, [])
    }
    :run_next(pick) => (:done, order.first_items(pick + 1).list())
    :spoil_next => (:spoiled, order.first_items(1).list())
    :mark(pick, mark) => (mark, if pick < pages.size { [pages.size - pick] } else { [] })
  }

  (outcome, chosen) = marks
  for number in chosen {
    _ = output_of("unmark b {number}")
    if outcome is not :waiting { _ = output_of("{outcome.name} b {number}") }
  }

  pages.map(page => if chosen.has(page.number) { "{outcome.name}" } else { page.outcome })
}

fn expect_printed_as_exported(page: Page) {
  expect printed_trials("b", page.number).map(trial => trial.join(" "))
    == List.filled_by(page.lines.size, at => {
      line = page.lines[at]
      "{at + 1} {line.kind} {line.item} {line.condition}"
    })
}

fn expect_rules(pages: [Page], length: Int, forms: Int) {
  for page in pages {
    expect page.lines.size == length and Set.of(page.lines.map(line => line.item)).size == length
    expect page.lines.all(line => (line.kind == "sound") == line.item.ends_with(".wav"))
    expect page.lines.chunks_by(line => line.condition[..]).all(run => run.size <= 2)
    expect page.form is not none
      and page.blocks.all(block => block == block_for(pages, page, forms))
    if page.copy_of is some(original) { expect page.lines == pages[original - 1].lines }
    if page.blocks[0] is some(block) {
      expect spread(times_on(pages.filter(other => other.blocks[0] == block))) == 0
    }
  }

  order = order_for(pages.list(), forms)
  expect headings(run_command("print b").stdout)
      .map(heading => heading[6..].cut(',').0.to_int() else 0)
    == order

  status = output_of("status b")
  done = pages.filter(page => page.outcome == "done")
  is_exact = not done.is_empty() and spread(times_on(done)) == 0
  expect status.contains("are in exact balance") == is_exact
  expect order.is_empty()
    or status.ends_with("order: {numbers.text(order.map(number => Positive(number)))}.\n")
}

test "whatever the commands, what's printed and exported agrees with a plain model" (
  actions: Actions,
) with scenarios {
  set_time_limit(120s)
  (length, forms) = each((2, 4), (3, 8), (4, 2))
  with_tool(() => {
    start_small_study(length, streak: 2)

    var pages = List<Page>()
    for action in [Action.plan(4)] + actions + [:plan_the_rest] {
      outcomes = carry_out(action, pages, forms)
      now = pages_in(output_of("export b"))
      for at, page in pages {
        expect (now[at].lines, now[at].outcome) == (page.lines, outcomes[at])
      }

      expect now[pages.size..].all(page => page.outcome == "waiting")
      expect_rules(now, length, forms)
      pages = now
    }

    for page in pages { expect_printed_as_exported(page) }
  })
}

// Gives one command that's chosen at random, and notes the lost marks that it should leave.
fn act_at_random(edit model: Model, edit rng: random.Rng) {
  done = model.pages.filter(page => page.outcome == "done").map(page => page.number)
  waiting = model.pages.filter(page => page.outcome == "waiting").map(page => page.number)
  match rng.below(12) {
    0..=2 => {
      // The latest sheets are the likeliest to have stand-ins.
      number = rng.choice(done.last_items(1 + rng.below(6))) else return
      last = 1 + rng.below(model.pages[0].lines.size)
      first = 1 + rng.below(last)
      _ = output_of("lost b {number} {first}-{last}")
      for trial in first..=last { _ = model.lost.push_unique((number, trial)) }
    }
    3 => {
      place = rng.choice(model.lost) else return
      _ = output_of("kept b {place.0} {place.1}")
      model.lost.retain(other => other != place)
    }
    4 => {
      number = 1 + rng.below(model.pages.size)
      _ = output_of("unmark b {number}")
      model.lost.retain(place => place.0 != number)
    }
    5 => _ = output_of("spoiled b {rng.choice(waiting) else return}")
    6 => _ = output_of("done b {rng.choice(waiting) else return}")
    7 | 8 => _ = output_of("done b {model.run_order().first() else return}")
    9 => {
      count = 1 + rng.below(4)
      _ = output_of("plan b {count}")
      now = Model { ..model, pages: pages_in(output_of("export b")) }
      expect now.pages[model.pages.size..].all(page => page.form is not none)
      expect now.run_order().size >= count and (model.run_order().size < count or now == model)
    }
    else => _ = output_of("makeup b")
  }
}

// Returns how many sheets `makeup` deals, having tried it on a copy of the book.
fn try_makeup(model: Model) -> Int {
  write_file("copy", read_file("b") else panic("the book was started"))
  _ = output_of("makeup copy")
  new = pages_in(output_of("export copy"))[model.pages.size..].list()
  expect new.all(page => page.form is none and page.outcome == "waiting")
  expect new.flat_map(page => page.originals.filter_map(place => place)).sorted()
    == model.needing_makeup().sorted()
  new.size
}

fn times_at(model: Model, places: [Place]) -> List<Int> {
  pair_counts(places.map(place => model.line(place)), items, conditions)
}

fn expect_exported_as_modeled(model: Model) {
  for place in model.places() {
    page = model.pages[place.0 - 1]
    expect (page.uses[place.1 - 1], page.blocks[place.1 - 1])
      == (model.use(place), model.block(place))
    if model.original(place) is some(original) {
      expect model.line(place) == model.line(original)
        and model.pages[original.0 - 1].form is not none
    }
  }

  // No lost trial is forgotten or counted twice.
  ordinary = model.pages.filter(page => page.outcome == "done" and page.form is not none)
  expect times_at(
    model,
    model.places().filter(place => model.use(place) == "counts") + model.owed(),
  ) == times_on(ordinary)
}

fn expect_status_as_modeled(model: Model) {
  status = output_of("status b")
  order = model.run_order().map(number => Positive(number))
  needing = model.needing_makeup().size
  reminder = "Lost trials that still need `sessions makeup`: {needing}."
  expect status.lines().filter(line => line.starts_with("Lost trials")).size == Int(needing > 0)
  expect needing == 0 or status.lines().last_items(2)[0] == reminder
  expect status.ends_with(
    if order.is_empty() { "next session.\n" } else { "order: {numbers.text(order)}.\n" }
  )
  if not model.pages.any(page => page.outcome == "done" and page.form is not none) {
    expect not status.contains("\n\n")
    return
  }

  blocks = model.places()
    .filter(place => model.block(place) is not none)
    .group_by(place => model.block(place) else 0)
  for _, places in blocks { expect spread(times_at(model, places)) == 0 }
  expect status.contains("\n{blocks.size} complete block")

  sessions = model.forms_behind() + model.makeups_due().size + try_makeup(model)
  expect status.contains(
    if sessions == 0 { "are in exact balance" } else { "needs {sessions} more" }
  )
  counts = times_at(model, model.places().filter(place => model.use(place) == "counts"))
  expect status.words()
    .list()
    .join(" ")
    .contains("in a condition {counts.min() else 0} {counts.max() else 0} an item")
}

test "whatever is lost, kept, made up or unmarked, the program agrees with a plain model"
    with scenarios {
  set_time_limit(120s)
  (length, streak, forms) = each((2, 1, 4), (3, 2, 8), (4, 1, 2))
  seed = each(1..=6)
  with_tool(() => {
    start_small_study(length, streak)
    for command in ["plan b", "done b 1-{forms}"] { _ = output_of(command) }

    var model = Model { pages: pages_in(output_of("export b")), forms }, rng = random.new(seed)
    for _ in 0..60 {
      act_at_random(edit model, edit rng)
      now = pages_in(output_of("export b"))
      for at, page in model.pages {
        expect (now[at].lines, now[at].originals) == (page.lines, page.originals)
      }

      model.pages = now
      expect_exported_as_modeled(model)
      expect_status_as_modeled(model)
    }

    _ = output_of("makeup b")
    _ = output_of("done b {output_of("plan b").cut_last(':').1?.trim_suffix(".\n").trim() else ""}")
    model.pages = pages_in(output_of("export b"))
    expect model.owed().is_empty() and output_of("status b").contains("are in exact balance")
    expect_status_as_modeled(model)
    for page in model.pages { expect_printed_as_exported(page) }
  })
}

// A command for the book BOOK, which may well be refused.
fn any_command(sheets: Int, edit rng: random.Rng) -> Text {
  number = 1 + rng.below(sheets)
  match rng.below(10) {
    0 => "plan BOOK {1 + rng.below(4)}"
    1 | 2 => "done BOOK {number}"
    3 => "spoiled BOOK {number}"
    4 => "unmark BOOK {number}"
    5 | 6 => "lost BOOK {number} {1 + rng.below(4)}"
    7 => "kept BOOK {number} {1 + rng.below(4)}"
    8 => "makeup BOOK"
    else => "status BOOK"
  }
}

test "whatever the commands, warm-ups add their own rows and change nothing else" with scenarios {
  set_time_limit(120s)
  (streak, names) = each((1, ["quiet", "rain"]), (2, ["quiet", "rain"]), (1, ["a", "b", "c"]))
  model = WarmUps {
    names: ["sound,dog.wav", "picture,paddle.jpg", "picture,canoe.jpg"],
    conditions: names.map(name => "{name}"),
    streak,
  }

  seed = each(1..=4)
  with_tool(() => {
    for (name, warm_ups) in [("plain", ""), ("warm", three_warm_ups)] {
      design = river_design(warm_ups, streak).replace("quiet\nrain", model.conditions.join("\n"))
      write_file("{name}.txt", "seed: {seed}\n{design}")
      _ = output_of("start {name} {name}.txt")
    }

    // These make sure of a copy and a make-up sheet.
    opening: List<Text> = [
      "plan BOOK 4", "done BOOK 1", "spoiled BOOK 2", "lost BOOK 1 1-2", "plan BOOK", "makeup BOOK",
    ]
    var rng = random.new(seed), sheets = 0
    for step in 0..50 {
      command = if step < opening.size { opening[step] } else { any_command(sheets, edit rng) }
      expect run_command(command.replace("BOOK", "warm"))
        == run_command(command.replace("BOOK", "plain"))
      plain = output_of("export plain")
      expect output_of("export warm") == model.added_to(plain)
      sheets = pages_in(plain).size
    }

    exported = output_of("export warm").lines().map(row => row.split(',').list())
    for number in 1..=sheets {
      expect printed_trials("warm", number).map(trial => trial.join(" "))
        == exported.filter(row => row[0] == "{number}").map(row => row[5..9].join(" "))
    }
  })
}

// Any command on the book b, with any few of its sheets or trials. It may well be refused.
type Verb = unmark | done | spoiled | lost | kept | plan | makeup | print | status | export
type Number = Int where 1 <= it <= 4
data Typed { verb: Verb, numbers: List<Number> } where numbers.size <= 3
type History = List<Typed> where it.size <= 10

fn Typed.run(self) -> CommandResult {
  operands = match @verb {
    :makeup | :status | :export => 0
    :plan => 1
    else => @numbers.size
  }

  run_command("{@verb.name} b" + @numbers.first_items(operands).map(number => " {number}").join(""))
}

fn lost_marks() -> List<Place> {
  model = Model { pages: pages_in(output_of("export b")), forms: 2 }
  model.places().filter(place => model.pages[place.0 - 1].uses[place.1 - 1] == "lost")
}

// The trials that a command's output says aren't lost any more.
fn named_as_cleared(output: Str) -> List<Place> {
  var places = List<Place>()
  for line in output.lines() {
    rest = line.strip_prefix("No longer lost on sheet ")
      else line.strip_prefix("Now kept on sheet ")
      else continue
    (sheet, trials) = rest.trim_suffix(".").cut(':')
    for trial in numbers.parse(["{trials else ""}"], 4) {
      places.push((sheet.to_int() else 0, trial))
    }
  }

  places
}

test "every command names just the lost marks that it removes" (history: History) with scenarios {
  set_time_limit(120s)
  with_tool(() => {
    write_file("b", made_up)
    for command in history {
      before = lost_marks()
      named = named_as_cleared(command.run().stdout)
      after = lost_marks()
      expect named.sorted() == before.filter(place => not after.has(place))
    }
  })
}

test "status speaks of balance just when an ordinary sheet is done" (history: History)
    with scenarios {
  set_time_limit(120s)
  waiting = each("1", "1-2")
  with_tool(() => {
    write_file("b", made_up)
    _ = output_of("unmark b {waiting}")
    for command in history {
      _ = command.run()
      pages = pages_in(output_of("export b"))
      status = output_of("status b")
      has_data = pages.any(page => page.outcome == "done" and page.form is not none)
      for part in ["\n\n", "complete block", "balance", "least"] {
        expect status.contains(part) == has_data
      }

      // Whatever the rule above, a study in which nothing counts is never in balance.
      expect pages.any(page => page.uses.has("counts")) or not status.contains("in exact balance")
    }
  })
}
