// What happens to a book's file: when it's old or damaged, when saving fails, and when two commands
// run at once.
import server/scenarios {
  check_all_or_nothing, check_concurrent, read_file, run_command, write_file,
}
import ../main { output_of, refused, with_tool }
import ./studies { four_sheets, slips, with_book, with_losses }

test "no command overwrites a book or a file that it can't read" with scenarios {
  with_book(() => {
    before = (read_file("b"), read_file("forest.txt"))
    expect run_command("start b forest.txt")
      == refused("b already exists, and a new book needs a new name")
    expect run_command("plan forest.txt").stderr.contains("forest.txt isn't a book, or is damaged")
    expect run_command("plan gone") == refused("\"gone\": no such file or folder")
    expect (read_file("b"), read_file("forest.txt")) == before and read_file("gone") is none
  })
}

test "an earlier version's book is replanned, and its sheets stay as printed" with scenarios {
  with_tool(() => {
    write_file("b", four_sheets)
    expect output_of("plan b 6")
      == "New: 5-8.\nSheet 5 takes the place of sheet 2.\nRun next, in this order: 5, 3-4, 6-8.\n"
    expect output_of("print b 1 3 4") == """
      Animals of the forest
      Sheet 1
      This sheet is already done. Don't run it again.

      Volunteer: ______________  Date: ____________  [ ] done  [ ] spoiled

      #  Kind     Item               Condition  Response
      1  picture  capybara.jpg       quiet      ____________________
      2  picture  açaí.jpg           voices     ____________________
      3  sound    howler-monkey.wav  quiet      ____________________
      4  picture  anaconda.jpg       rain       ____________________
      \u{c}
      Animals of the forest
      Sheet 3
      For one volunteer who hasn't taken part before. Go from top to bottom.

      Volunteer: ______________  Date: ____________  [ ] done  [ ] spoiled

      #  Kind     Item           Condition  Response
      1  picture  pirarucu.jpg   voices     ____________________
      2  sound    tree-frog.wav  rain       ____________________
      3  sound    cicada.wav     voices     ____________________
      4  picture  jaguar.jpg     quiet      ____________________
      \u{c}
      Animals of the forest
      Sheet 4
      For one volunteer who hasn't taken part before. Go from top to bottom.

      Volunteer: ______________  Date: ____________  [ ] done  [ ] spoiled

      #  Kind     Item          Condition  Response
      1  picture  anaconda.jpg  quiet      ____________________
      2  picture  açaí.jpg      rain       ____________________
      3  sound    macaw.wav     quiet      ____________________
      4  picture  capybara.jpg  voices     ____________________

      """
    expect output_of("print b 5") == """
      Animals of the forest
      Sheet 5, in place of sheet 2
      For one volunteer who hasn't taken part before. Go from top to bottom.

      Volunteer: ______________  Date: ____________  [ ] done  [ ] spoiled

      #  Kind     Item                Condition  Response
      1  sound    macaw.wav           rain       ____________________
      2  sound    screaming-piha.wav  quiet      ____________________
      3  picture  tapir.jpg           rain       ____________________
      4  sound    toucan.wav          voices     ____________________

      """
  })
}

test "an old book opens with its sheets unchanged, even if it has slips for names" with scenarios {
  with_tool(() => {
    write_file("b", slips)
    exported = output_of("export b")
    expect exported == """
      sheet,outcome,block,form,copy_of,trial,kind,item,condition,use,for_sheet,for_trial
      1,done,,1,,1,picture,caiman.jpg,quiet,lost,,
      1,done,,1,,2,picture,otter.jpg,rain,lost,,
      1,done,,1,,3,sound,warm-ups:,rain,lost,,
      1,done,,1,,4,sound,heron.wav[warm-up sounds],quiet,counts,,
      2,done,,2,,1,sound,heron.wav[warm-up sounds],rain,counts,,
      2,done,,2,,2,picture,otter.jpg,quiet,counts,,
      2,done,,2,,3,sound,warm-ups:,quiet,counts,,
      2,done,,2,,4,picture,caiman.jpg,rain,counts,,

      """
    expect output_of("plan b").starts_with("New: 3-4.\n")
    expect output_of("export b").starts_with(exported)
  })
}

test "a book that was edited to have a name twice is refused, and left as it is" with scenarios {
  with_tool(() => {
    edited = four_sheets.replace("açaí.jpg", "Capybara.jpg")
    write_file("b", edited)
    expect run_command(each("print b 1", "plan b", "done b 3", "status b", "export b"))
      == refused("b isn't a book, or is damaged: two items or two conditions have the same name")
    expect read_file("b") == edited.utf8_lossy()
  })
}

test "a plan or a sheet's mark is saved whole or not at all, whatever fails" with scenarios {
  command = each("plan b 7", "done b 1-2")
  with_book(() => check_all_or_nothing(command, reads: ["print b"]))
}

test "lost marks and make-up sheets are saved whole or not at all, whatever fails" with scenarios {
  command = each("lost b 3 1-2", "makeup b")
  with_losses(() => check_all_or_nothing(command, reads: ["export b"]))
}

test "two commands at once act as if one ran after the other" with scenarios {
  first = each("plan b 7", "done b 1", "spoiled b 1")
  second = each("plan b 8", "done b 1-2", "print b")
  with_book(() => check_concurrent(first, second))
}

test "a makeup and another command at once neither miss a trial nor deal it twice" with scenarios {
  other = each("makeup b", "lost b 3 1", "kept b 1 1", "unmark b 1", "plan b 4")
  with_losses(() => check_concurrent("makeup b", other))
}
