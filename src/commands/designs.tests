// Examples of `check` and `start`.
import server/scenarios { read_file, run_command, write_file }
import ../main { forest, output_of, refused, with_tool }
import ./studies { river_design, three_warm_ups }

test "check describes a design" with scenarios {
  with_tool(() => {
    expect output_of("check forest.txt") == """
      Animals of the forest: 6 pictures and 6 sounds in 3 conditions.
      A session has 12 trials, and the longest streak is 2.
      A block is 3 sheets, and has every item in every condition 1 time.

      """
    write_file("odd.txt", forest.replace("length: 12", "length: 11"))
    expect output_of("check odd.txt").lines()[2..] == [
      "A block is 36 sheets, and has every item in every condition 11 times.",
      "With length: 10, a block would be only 18 sheets.",
      "With length: 12, a block would be only 3 sheets.",
    ]
  })
}

test "check says where a design is wrong" with scenarios {
  with_tool(() => {
    write_file("bad.txt", "# note\nseed: soon\n")
    expect run_command("check bad.txt") == refused("bad.txt, line 2: seed has to be a whole number")
    expect run_command("check gone.txt") == refused("\"gone.txt\": no such file or folder")
    expect run_command("check").exit_code == 2
  })
}

test "check and start give the warm-ups a line, and leave them out of the rest" with scenarios {
  with_tool(() => {
    write_file("one.txt", river_design() + "[warm-up pictures]\ncanoe.jpg\n")
    expect output_of("check one.txt") == """
      River animals: 2 pictures and 2 sounds in 2 conditions.
      A session has 4 trials, and the longest streak is 3.
      It begins with 1 warm-up trial as well.
      A block is 2 sheets, and has every item in every condition 1 time.

      """
    write_file("three.txt", river_design(three_warm_ups))
    expect output_of("start b three.txt") == """
      River animals: 2 pictures and 2 sounds in 2 conditions.
      A session has 4 trials, and the longest streak is 3.
      It begins with 3 warm-up trials as well.
      A block is 2 sheets, and has every item in every condition 1 time.
      Run `sessions plan` before the next session.

      """
  })
}

test "check refuses one condition with a streak that leaves no room for warm-ups" with scenarios {
  with_tool(() => {
    lists =
      "[conditions]\nquiet\n\n[pictures]\ncaiman.jpg\notter.jpg\n\n[warm-up sounds]\ndog.wav\n"
    write_file("one.txt", "length: 2\nstreak: 2\n\n{lists}")
    expect run_command("check one.txt") == refused(
      "one.txt: with only one condition, streak has to be at least the length plus the warm-ups"
    )
  })
}

test "a slip for a heading is refused, so the warm-ups below it aren't dealt as items"
    with scenarios {
  (rest, line) = each(
    ("[warm-up sounds]", 15),
    ("\n\nWarm-ups:", 17),
    ("\nWarm-up sounds", 16),
    ("\n[warm-ups] # new", 16),
  )
  with_tool(() => {
    write_file("slip.txt", "{river_design().trim_end()}{rest}\ndog.wav\n")
    expect run_command(each("check slip.txt", "start b slip.txt")) == refused(
      "slip.txt, line {line}: expected [conditions], [pictures] or [sounds], "
        + "or else [warm-up pictures] or [warm-up sounds]"
    )
    expect read_file("b") is none
  })
}

test "a comment that would hide the heading after it is refused" with scenarios {
  line_break = each("\u{2028}", "\r")
  with_tool(() => {
    rest = "# throwaway trials{line_break}[warm-up sounds]\ndog.wav\n"
    write_file("comment.txt", river_design() + rest)
    expect run_command("check comment.txt") == refused(
      "comment.txt, line 16: this comment has text after an unusual line break. Use a plain one"
    )
  })
}

test "names and comments that only resemble a heading are accepted" with scenarios {
  rest =
    "# more\t[warm-up sounds] come later\n" + "warm-up.wav\nowl.wav [loud]\nsounds\nwarm-up song\n"
  with_tool(() => {
    write_file("names.txt", (river_design() + rest).replace("\n", "\r\n"))
    expect output_of("check names.txt") == """
      River animals: 2 pictures and 6 sounds in 2 conditions.
      A session has 4 trials, and the longest streak is 3.
      A block is 4 sheets, and has every item in every condition 1 time.
      With length: 8, a block would be only 2 sheets.

      """
  })
}
