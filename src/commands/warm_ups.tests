// Examples of warm-ups on the page, in the export and in `status`.
import server/scenarios { run_command, write_file }
import ../main { output_of, printed_trials, refused, with_tool }
import ./studies { lost_filler, river_design, three_warm_ups }

// Starts the book b, with three warm-ups and two sheets waiting.
fn with_warm_up_book(streak: Int, scene: fn()) {
  with_tool(() => {
    write_file("river.txt", river_design(three_warm_ups, streak))
    _ = output_of("start b river.txt")
    expect output_of("plan b 2") == "New: 1-2.\nRun next, in this order: 1-2.\n"
    scene()
  })
}

test "a page begins with the warm-ups" with scenarios {
  with_warm_up_book(3, () => {
    expect output_of("print b 2") == """
      River animals
      Sheet 2
      For one volunteer who hasn't taken part before. Go from top to bottom.

      Volunteer: ______________  Date: ____________  [ ] done  [ ] spoiled

       #  Kind     Item        Condition  Response
      W1  sound    dog.wav     quiet      ____________________
      W2  picture  paddle.jpg  rain       ____________________
      W3  picture  canoe.jpg   quiet      ____________________
       1  sound    heron.wav   rain       ____________________
       2  picture  otter.jpg   quiet      ____________________
       3  sound    frog.wav    quiet      ____________________
       4  picture  caiman.jpg  rain       ____________________

      """
  })
}

test "a page keeps the streak from its warm-ups on into trial 1" with scenarios {
  with_warm_up_book(1, () => {
    pages = [1, 2].map(number => printed_trials("b", number).map(trial => trial[3]).join(" "))
    expect pages.sorted()
      == ["quiet rain quiet rain quiet rain quiet", "rain quiet rain quiet rain quiet rain"]
  })
}

test "warm-ups are exported as spare, can't be lost, and play no part in status" with scenarios {
  with_warm_up_book(3, () => {
    expect output_of("done b 1-2")
      == "Now done: 1-2.\nRun `sessions plan` before the next session.\n"
    expect run_command("{each("lost", "kept")} b 1 W1")
      == refused("expected a trial's number or a range such as 3-6, not \"W1\"")
    expect output_of("export b") == """
      sheet,outcome,block,form,copy_of,trial,kind,item,condition,use,for_sheet,for_trial
      1,done,,1,,W1,sound,dog.wav,quiet,spare,,
      1,done,,1,,W2,picture,paddle.jpg,rain,spare,,
      1,done,,1,,W3,picture,canoe.jpg,quiet,spare,,
      1,done,1,1,,1,picture,caiman.jpg,quiet,counts,,
      1,done,1,1,,2,picture,otter.jpg,rain,counts,,
      1,done,1,1,,3,sound,frog.wav,rain,counts,,
      1,done,1,1,,4,sound,heron.wav,quiet,counts,,
      2,done,,2,,W1,sound,dog.wav,quiet,spare,,
      2,done,,2,,W2,picture,paddle.jpg,rain,spare,,
      2,done,,2,,W3,picture,canoe.jpg,quiet,spare,,
      2,done,1,2,,1,sound,heron.wav,rain,counts,,
      2,done,1,2,,2,picture,otter.jpg,quiet,counts,,
      2,done,1,2,,3,sound,frog.wav,quiet,counts,,
      2,done,1,2,,4,picture,caiman.jpg,rain,counts,,

      """
    expect output_of("status b") == """
      River animals
      Done: 1-2.

      1 complete block of 2 sheets. Items and conditions are in exact balance.
      In the sessions that are done        least  most
        an item in a condition                 1     1
        an item                                2     2
        a condition                            4     4
        a condition in a position              1     1
        a condition after a different one      2     2
        an item's mean position              2.0   3.0

      Run `sessions plan` before the next session.

      """
  })
}

test "copies and make-up sheets have warm-ups too, on the page and in the export" with scenarios {
  with_tool(() => {
    write_file("b", lost_filler)
    expect output_of("spoiled b 4")
      == "Now spoiled: 4.\nRun `sessions plan` before the next session.\n"
    expect output_of("plan b 1")
      == "New: 5.\nSheet 5 takes the place of sheet 4.\nRun next, in this order: 5.\n"
    expect run_command("lost b 1 1 5") == refused("there's no trial 5: a sheet has 4")
    expect output_of("export b") == """
      sheet,outcome,block,form,copy_of,trial,kind,item,condition,use,for_sheet,for_trial
      1,done,,1,,W1,sound,dog.wav,rain,spare,,
      1,done,1,1,,1,picture,caiman.jpg,quiet,counts,,
      1,done,,1,,2,picture,otter.jpg,rain,lost,,
      1,done,1,1,,3,sound,heron.wav,quiet,counts,,
      1,done,1,1,,4,sound,"frog, near.wav",rain,counts,,
      2,done,,2,,W1,sound,dog.wav,quiet,spare,,
      2,done,1,2,,1,sound,heron.wav,rain,counts,,
      2,done,1,2,,2,sound,"frog, near.wav",quiet,counts,,
      2,done,1,2,,3,picture,caiman.jpg,rain,counts,,
      2,done,1,2,,4,picture,otter.jpg,quiet,counts,,
      3,done,,,,W1,sound,dog.wav,rain,spare,,
      3,done,,,,1,sound,"frog, near.wav",quiet,spare,,
      3,done,1,,,2,picture,otter.jpg,rain,counts,1,2
      3,done,,,,3,picture,caiman.jpg,quiet,spare,,
      3,done,,,,4,sound,heron.wav,rain,lost,,
      4,spoiled,,1,,W1,sound,dog.wav,quiet,,,
      4,spoiled,,1,,1,sound,"frog, near.wav",rain,,,
      4,spoiled,,1,,2,sound,heron.wav,quiet,,,
      4,spoiled,,1,,3,picture,otter.jpg,rain,,,
      4,spoiled,,1,,4,picture,caiman.jpg,quiet,,,
      5,waiting,,1,4,W1,sound,dog.wav,quiet,,,
      5,waiting,,1,4,1,sound,"frog, near.wav",rain,,,
      5,waiting,,1,4,2,sound,heron.wav,quiet,,,
      5,waiting,,1,4,3,picture,otter.jpg,rain,,,
      5,waiting,,1,4,4,picture,caiman.jpg,quiet,,,

      """
    expect output_of("print b 3") == """
      River animals
      Sheet 3, make-up
      This sheet is already done. Don't run it again.

      Volunteer: ______________  Date: ____________  [ ] done  [ ] spoiled

       #  Kind     Item            Condition  Response
      W1  sound    dog.wav         rain       ____________________
       1  sound    frog, near.wav  quiet      ____________________
       2  picture  otter.jpg       rain       ____________________
       3  picture  caiman.jpg      quiet      ____________________
       4  sound    heron.wav       rain       ____________________

      """
  })
}
