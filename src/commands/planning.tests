// Examples of `plan` and `print`.
import server/scenarios { run_command, write_file }
import ../main { forest, headings, output_of, refused, with_tool }
import ./studies { short_sessions, with_book }

test "plan deals a block, or as many sheets as it's asked for" with scenarios {
  with_tool(() => {
    expect output_of("start b forest.txt").ends_with("before the next session.\n")
    expect run_command("print b") == refused("no sheet is ready to run next, so plan first")
    expect output_of("plan b") == "New: 1-3.\nRun next, in this order: 1-3.\n"
    expect output_of("plan b") == "No new sheets are needed.\nRun next, in this order: 1-3.\n"
    expect output_of("plan b 5") == "New: 4-5.\nRun next, in this order: 1-5.\n"
    expect run_command("plan b 0").exit_code == 2
  })
}

test "print lays out a sheet" with scenarios {
  with_tool(() => {
    write_file("tiny.txt", "length: 1\nstreak: 1\n[conditions]\nquiet\n[sounds]\nmãe\n")
    _ = output_of("start b tiny.txt")
    _ = output_of("plan b")
    expect output_of("print b") == """
      Study
      Sheet 1
      For one volunteer who hasn't taken part before. Go from top to bottom.

      Volunteer: ______________  Date: ____________  [ ] done  [ ] spoiled

      #  Kind   Item  Condition  Response
      1  sound  mãe   quiet      ____________________

      """
  })
}

test "print takes sheets by number, each on its own page" with scenarios {
  with_book(() => {
    expect headings(output_of("print b 5 1-2")) == ["Sheet 5", "Sheet 1", "Sheet 2"]
    expect output_of("print b").count("\u{c}") == 5
    expect run_command("print b 7") == refused("there's no sheet 7: the book has 6")
    expect run_command("print b x")
      == refused("expected a sheet's number or a range such as 3-6, not \"x\"")
  })
}

test "replanning replaces a spoiled sheet, and leaves every other as it was" with scenarios {
  with_book(() => {
    expect output_of("done b 1 3") == "Now done: 1, 3.\nRun next, in this order: 2, 4-6.\n"
    expect output_of("spoiled b 2")
      == "Now spoiled: 2.\nRun `sessions plan` before the next session.\n"
    before = output_of("print b 1-6")
    expect output_of("plan b")
      == "New: 7.\nSheet 7 takes the place of sheet 2.\nRun next, in this order: 7, 4-6.\n"
    expect output_of("print b 1-6") == before
    expect headings(output_of("print b"))
      == ["Sheet 7, in place of sheet 2", "Sheet 4", "Sheet 5", "Sheet 6"]
    expect output_of("print b 7").lines()[3..] == output_of("print b 2").lines()[3..]
    expect output_of("print b 2").lines()[2] == "This sheet is already spoiled. Don't run it again."
  })
}

test "after a spoiled sheet turns out to be good, a plan still ends in balance" with scenarios {
  number = each(1..=3)
  with_tool(() => {
    for command in ["start b forest.txt", "plan b", "spoiled b {number}", "plan b"] {
      _ = output_of(command)
    }

    _ = output_of("unmark b {number}")
    _ = output_of("done b 1-4")
    expect output_of("plan b") == "New: 5-6.\nRun next, in this order: 5-6.\n"
    expect output_of("plan b") == "No new sheets are needed.\nRun next, in this order: 5-6.\n"
    _ = output_of("done b 5-6")
    expect output_of("status b").contains("Items and conditions are in exact balance.")
  })
}

test "a study of short sessions is planned far ahead" with scenarios {
  with_tool(() => {
    write_file("short.txt", forest.replace("length: 12", "length: 4"))
    expect output_of("start b short.txt") == """
      Animals of the forest: 6 pictures and 6 sounds in 3 conditions.
      A session has 4 trials, and the longest streak is 2.
      A block is 9 sheets, and has every item in every condition 1 time.
      With length: 9, a block would be only 4 sheets.
      Run `sessions plan` before the next session.

      """
    expect output_of("plan b 900") == "New: 1-900.\nRun next, in this order: 1-900.\n"
    expect output_of("done b 1-90") == "Now done: 1-90.\nRun next, in this order: 91-900.\n"
  })
}

// By then the dealer's weights have eased off, so a change to any of them is likely to show here.
test "a design and a seed still give the same sheets after 2,000 short sessions" with scenarios {
  with_tool(() => {
    write_file("b", short_sessions)
    expect output_of("plan b 2000") == "New: 1-2000.\nRun next, in this order: 1-2000.\n"
    expect output_of("print b 1999-2000") == """
      Short sessions
      Sheet 1999
      For one volunteer who hasn't taken part before. Go from top to bottom.

      Volunteer: ______________  Date: ____________  [ ] done  [ ] spoiled

      #  Kind     Item  Condition  Response
      1  picture  p8    c10        ____________________
      2  picture  p9    c11        ____________________
      3  picture  p5    c7         ____________________
      4  picture  p6    c8         ____________________
      5  picture  p7    c9         ____________________
      \u{c}
      Short sessions
      Sheet 2000
      For one volunteer who hasn't taken part before. Go from top to bottom.

      Volunteer: ______________  Date: ____________  [ ] done  [ ] spoiled

      #  Kind     Item  Condition  Response
      1  picture  p11   c1         ____________________
      2  picture  p14   c4         ____________________
      3  picture  p10   c12        ____________________
      4  picture  p13   c3         ____________________
      5  picture  p12   c2         ____________________

      """
  })
}
