// The designs and books that the tests in this folder start from.
import server/scenarios { write_file }
import ../main { output_of, with_tool }

pub const four_sheets: [u8] = embed "../golden/four-sheets.json"  // saved by the first version
pub const river: [u8] = embed "../golden/river.json"  // saved before trials could be lost
pub const made_up: [u8] = embed "../golden/made-up.json"  // 3 is a make-up. All have lost trials
pub const slips: [u8] = embed "../golden/slips.json"  // has names that a design can't have now

// This has a warm-up, and a make-up sheet whose stand-in counts and whose filler is lost.
pub const lost_filler: [u8] = embed "../golden/lost-filler.json"
pub const short_sessions: [u8] = embed "../golden/short-sessions.json"  // 12 conditions, length 5

// Without warm-ups, this has 15 lines, and the last is the sound heron.wav.
pub fn river_design(warm_ups: Str = "", streak: Int = 3) -> Text {
  "title: River animals\nlength: 4\nstreak: {streak}\n\n[conditions]\nquiet\nrain\n\n{warm_ups}"
    + "[pictures]\ncaiman.jpg\notter.jpg\n\n[sounds]\nfrog.wav\nheron.wav\n"
}

pub const three_warm_ups = "[warm-up sounds]\ndog.wav\n[warm-up pictures]\npaddle.jpg\ncanoe.jpg\n"

// Starts the book b, with six sheets waiting.
pub fn with_book(scene: fn()) {
  with_tool(() => {
    _ = output_of("start b forest.txt")
    _ = output_of("plan b 6")
    scene()
  })
}

// Sheets 1-4 of the book b are done and 5-6 are waiting. Four trials of the first block are lost.
pub fn with_losses(scene: fn()) {
  with_tool(() => {
    write_file("b", river)
    expect output_of("lost b 1 1-3") == "Now lost on sheet 1: 1-3.\nRun next, in this order: 5-6.\n"
    expect output_of("lost b 2 2") == "Now lost on sheet 2: 2.\nRun next, in this order: 5-6.\n"
    scene()
  })
}
