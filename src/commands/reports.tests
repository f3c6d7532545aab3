// Examples of `status` and `export`.
import server/scenarios { write_file }
import ../main { output_of, with_tool }
import ./studies { made_up, with_book, with_losses }

test "status shows the imbalance, and then its repair" with scenarios {
  with_book(() => {
    expect output_of("status b")
      == "Animals of the forest\nWaiting: 1-6.\nRun next, in this order: 1-6.\n"
    _ = output_of("done b 1 3")
    _ = output_of("spoiled b 2")
    expect output_of("status b") == """
      Animals of the forest
      Done: 1, 3.
      Spoiled: 2.
      Waiting: 4-6.
      Not yet replaced: 2.

      0 complete blocks of 3 sheets. Exact balance needs 1 more session.
      In the sessions that are done        least  most
        an item in a condition                 0     1
        an item                                2     2
        a condition                            8     8
        a condition in a position              0     1
        a condition after a different one      3     4
        an item's mean position              3.5  10.0

      Run `sessions plan` before the next session.

      """
    _ = output_of("plan b")
    _ = output_of("done b 7")
    expect output_of("status b")
      .contains("\n1 complete block of 3 sheets. Items and conditions are in exact balance.\n")
  })
}

test "status gives no balance while only a make-up sheet is done" with scenarios {
  with_tool(() => {
    write_file("b", made_up)
    _ = output_of("unmark b 2 1")
    expect output_of("status b") == """
      River animals
      Done: 3.
      Waiting: 1-2.
      Lost on sheet 3: 2.
      Run next, in this order: 1-2.

      """
  })
}

test "export gives each trial with its sheet's outcome and block" with scenarios {
  with_tool(() => {
    write_file("tiny.txt", "length: 1\nstreak: 1\n[conditions]\n+6 dB\nsoft\n[sounds]\na, b\n")
    for command in ["start b tiny.txt", "plan b 3", "spoiled b 1", "plan b 1", "done b 2-4"] {
      _ = output_of(command)
    }

    expect output_of("export b").lines() == [
      "sheet,outcome,block,form,copy_of,trial,kind,item,condition,use,for_sheet,for_trial",
      `1,spoiled,,1,,1,sound,"a, b",+6 dB,,,`,
      `2,done,1,2,,1,sound,"a, b",soft,counts,,`,
      `3,done,,1,,1,sound,"a, b",+6 dB,counts,,`,
      `4,done,1,1,1,1,sound,"a, b",+6 dB,counts,,`,
    ]
  })
}

test "lost trials don't count, and leave their block incomplete" with scenarios {
  with_losses(() => {
    expect output_of("status b") == """
      River animals
      Done: 1-4.
      Waiting: 5-6.
      Lost on sheet 1: 1-3.
      Lost on sheet 2: 2.

      1 complete block of 2 sheets. Exact balance needs 2 more sessions.
      In the sessions that are done        least  most
        an item in a condition                 1     2
        an item                                3     3
        a condition                            5     7
        a condition in a position              2     2
        a condition after a different one      6     6
        an item's mean position              2.5   2.5

      Lost trials that still need `sessions makeup`: 4.
      Run next, in this order: 5-6.

      """
    expect output_of("export b") == """
      sheet,outcome,block,form,copy_of,trial,kind,item,condition,use,for_sheet,for_trial
      1,done,,1,,1,picture,otter.jpg,quiet,lost,,
      1,done,,1,,2,sound,heron.wav,rain,lost,,
      1,done,,1,,3,sound,frog.wav,quiet,lost,,
      1,done,,1,,4,picture,caiman.jpg,rain,counts,,
      2,done,,2,,1,sound,frog.wav,rain,counts,,
      2,done,,2,,2,picture,caiman.jpg,quiet,lost,,
      2,done,,2,,3,picture,otter.jpg,rain,counts,,
      2,done,,2,,4,sound,heron.wav,quiet,counts,,
      3,done,2,1,,1,picture,caiman.jpg,rain,counts,,
      3,done,2,1,,2,sound,frog.wav,quiet,counts,,
      3,done,2,1,,3,sound,heron.wav,rain,counts,,
      3,done,2,1,,4,picture,otter.jpg,quiet,counts,,
      4,done,2,2,,1,sound,heron.wav,quiet,counts,,
      4,done,2,2,,2,picture,otter.jpg,rain,counts,,
      4,done,2,2,,3,picture,caiman.jpg,quiet,counts,,
      4,done,2,2,,4,sound,frog.wav,rain,counts,,
      5,waiting,,1,,1,sound,heron.wav,rain,,,
      5,waiting,,1,,2,picture,otter.jpg,quiet,,,
      5,waiting,,1,,3,picture,caiman.jpg,rain,,,
      5,waiting,,1,,4,sound,frog.wav,quiet,,,
      6,waiting,,2,,1,picture,caiman.jpg,quiet,,,
      6,waiting,,2,,2,sound,frog.wav,rain,,,
      6,waiting,,2,,3,sound,heron.wav,quiet,,,
      6,waiting,,2,,4,picture,otter.jpg,rain,,,

      """
  })
}
