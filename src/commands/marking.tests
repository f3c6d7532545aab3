// Examples of marking sheets and trials, and of making up the trials that were lost.
import server/scenarios { read_file, run_command, write_file }
import ../main { headings, output_of, refused, with_tool }
import ./studies { made_up, river, with_book, with_losses }

test "a mark is only changed on purpose, and a refused command marks nothing" with scenarios {
  with_book(() => {
    _ = output_of("done b 2")
    before = read_file("b")
    expect run_command("spoiled b 1-3")
      == refused("sheet 2 is already done. To change that, unmark it first")
    expect run_command("done b 1 7") == refused("there's no sheet 7: the book has 6")
    expect run_command("done b").exit_code == 2
    expect read_file("b") == before
    expect output_of("done b 1-2").starts_with("Now done: 1.\nAlready done: 2.\n")
    expect output_of("unmark b 2") == "Now waiting: 2.\nRun next, in this order: 2-6.\n"
    expect output_of("spoiled b 2").starts_with("Now spoiled: 2.\n")
  })
}

test "single trials are marked as lost, and kept again" with scenarios {
  with_book(() => {
    next = "Run next, in this order: 3-6.\n"
    _ = output_of("done b 1-2")
    expect output_of("lost b 2 7-8, 3") == "Now lost on sheet 2: 7-8, 3.\n{next}"
    expect output_of("lost b 1 12").starts_with("Now lost on sheet 1: 12.\n")
    expect output_of("status b")
      .contains("Waiting: 3-6.\nLost on sheet 1: 12.\nLost on sheet 2: 3, 7-8.\n\n")
    expect output_of("lost b 2 2-3")
      == "Now lost on sheet 2: 2.\nAlready lost on sheet 2: 3.\n{next}"
    expect output_of("kept b 2 3-4")
      == "Now kept on sheet 2: 3.\nAlready kept on sheet 2: 4.\n{next}"

    // Repeating a sheet's mark keeps its lost trials, and taking it back clears them.
    for command in ["done b 2", "unmark b 1", "done b 1"] { _ = output_of(command) }
    expect output_of("status b").contains("Waiting: 3-6.\nLost on sheet 2: 2, 7-8.\n\n")
  })
}

test "lost and kept refuse a sheet that isn't done, or a trial that it lacks" with scenarios {
  command = each("lost", "kept")
  with_book(() => {
    for step in ["done b 1-2", "spoiled b 3", "lost b 1 1"] { _ = output_of(step) }
    before = read_file("b")
    for (operands, message) in [
      ("3 1", "sheet 3 is spoiled, and only a done sheet's trials can be marked"),
      ("4 1", "sheet 4 is waiting, and only a done sheet's trials can be marked"),
      ("7 1", "there's no sheet 7: the book has 6"),
      ("0 1", "there's no sheet 0: the book has 6"),
      ("1-2 1", "expected one sheet's number, not \"1-2\""),
      ("1 1-2 13", "there's no trial 13: a sheet has 12"),
      ("1 0-2", "there's no trial 0: a sheet has 12"),
      ("1 1-2 x", "expected a trial's number or a range such as 3-6, not \"x\""),
    ] {
      expect run_command("{command} b {operands}") == refused(message)
    }

    expect run_command("{command} b 1").exit_code == 2
    expect read_file("b") == before
  })
}

test "unmark names the lost marks that it clears, lowest sheet first" with scenarios {
  with_tool(() => {
    write_file("b", made_up)
    expect output_of("unmark b 2 1") == """
      Now waiting: 2, 1.
      No longer lost on sheet 1: 1, 3.
      No longer lost on sheet 2: 1-2.
      Run next, in this order: 1-2.

      """
    expect output_of("unmark b 1 3") == """
      Now waiting: 3.
      Already waiting: 1.
      No longer lost on sheet 3: 2.
      Run next, in this order: 1-2.

      """
  })
}

test "lost trials are made up on the fewest sheets, which restores the balance" with scenarios {
  with_losses(() => {
    expect output_of("makeup b") == "New: 7-8.\nRun next, in this order: 7-8, 5-6.\n"
    expect output_of("makeup b")
      == "No new sheets are needed.\nRun next, in this order: 7-8, 5-6.\n"
    expect output_of("status b").contains("Exact balance needs 2 more sessions.")
    expect headings(output_of("print b"))
      == ["Sheet 7, make-up", "Sheet 8, make-up", "Sheet 5", "Sheet 6"]
    expect output_of("done b 7-8") == "Now done: 7-8.\nRun next, in this order: 5-6.\n"
    expect output_of("status b") == """
      River animals
      Done: 1-4, 7-8.
      Waiting: 5-6.
      Lost on sheet 1: 1-3.
      Lost on sheet 2: 2.

      2 complete blocks of 2 sheets. Items and conditions are in exact balance.
      In the sessions that are done        least  most
        an item in a condition                 2     2
        an item                                4     4
        a condition                            8     8
        a condition in a position              2     2
        a condition after a different one      6     6
        an item's mean position              2.5   2.5

      Run next, in this order: 5-6.

      """
    expect output_of("kept b 1 3-4")
      == "Now kept on sheet 1: 3.\nAlready kept on sheet 1: 4.\nRun next, in this order: 5-6.\n"
  })
}

test "plan counts the make-up sheets that are due, and says when more are needed" with scenarios {
  with_losses(() => {
    none_new = "No new sheets are needed.\n"
    expect output_of("plan b")
      == "{none_new}Lost trials that still need `sessions makeup`: 4.\nRun next, in this order: 5-6.\n"
    _ = output_of("makeup b")
    expect output_of("plan b {each(1, 4)}") == "{none_new}Run next, in this order: 7-8, 5-6.\n"
    _ = output_of("done b 5-6")
    expect output_of("plan b") == "{none_new}Run next, in this order: 7-8.\n"
    expect output_of("plan b 3") == "New: 9.\nRun next, in this order: 7-9.\n"
  })
}

test "a spoiled make-up sheet is dealt afresh, and one that isn't needed is left out"
    with scenarios {
  with_tool(() => {
    write_file("b", river)
    for command in ["done b 5-6", "lost b 3 2", "makeup b", "spoiled b 7"] {
      _ = output_of(command)
    }

    status = output_of("status b")
    expect status.contains("Done: 1-6.\nSpoiled: 7.\nLost on sheet 3: 2.\n\n2 complete blocks")
    expect status.ends_with("`sessions makeup`: 1.\nRun `sessions plan` before the next session.\n")
    expect output_of("makeup b") == "New: 8.\nRun next, in this order: 8.\n"
    expect output_of("unmark b 7") == "Now waiting: 7.\nRun next, in this order: 7-8.\n"
    expect output_of("kept b 3 2").ends_with("Run `sessions plan` before the next session.\n")
    expect output_of("status b")
      .contains("Waiting: 7-8.\n\n3 complete blocks of 2 sheets. Items and")
    expect output_of("plan b") == "New: 9-10.\nRun next, in this order: 9-10.\n"
  })
}
