const small = "length: 2\nstreak: 1\n[conditions]\nquiet\nrain\n[pictures]\naçaí\n[sounds]\nfrog\n"

fn mistake_in(text: Str) -> Text {
  _ = parse(text) catch mistake { return "{mistake.line else 0}: {mistake.message}" }
  "no mistake"
}

test "reads a design" {
  expect parse("title: Rio: Negro\nseed: -4\n" + small) == Study {
    title: "Rio: Negro",
    items: [Item { name: "açaí", kind: :picture }, Item { name: "frog", kind: :sound }],
    conditions: ["quiet", "rain"],
    length: 2,
    streak: 1,
    seed: -4,
  }
}

test "comments, spaces, capitals and Windows line endings make no difference" {
  loose = small.replace("[sounds]", "[ Sounds ]").replace("length:", "Length :")
  expect parse("\u{feff}# note\n" + loose.replace("\n", " \r\n\r\n\t")) == parse(small)
}

test "an item that's listed twice is refused, however it's typed" {
  name = each("açaí", "AÇAÍ", "ac\u{327}ai\u{301}")
  expect mistake_in(small + name) == "10: {name} is already listed on line 7"
}

test "a list from another file may bring its byte order mark, and still can't repeat an item" {
  expect mistake_in(small + "\u{feff}frog") == "10: frog is already listed on line 9"
  expect parse(small.replace("[sounds]", "\u{feff}[sounds]")) == parse(small)
}

// A byte order mark, a soft hyphen, spaces and joiners of no width, a variation selector, a filler.
const unseen: List<Text> = [
  "\u{feff}",
  "\u{ad}",
  "\u{200b}",
  "\u{200c}",
  "\u{200d}",
  "\u{2060}",
  "\u{fe0f}",
  "\u{3164}",
]

// Every text that has this mark before or after one of the line's characters.
fn with_mark(line: Str, mark: Str) -> List<Text> {
  starts = unicode.char_indices(line).map(((at, _)) => Int(at)) + [line.size]
  starts.map(at => "{line[..at]}{mark}{line[at..]}")
}

test "a line that looks like an earlier name is refused, whatever can't be seen in it" {
  design = small + "red mãe\n"
  name = each("red mãe", "Red ma\u{303}e", "red  mãe", "red\u{a0}mãe", "red \u{202f}mãe")
  for line in [name] + with_mark(name, each(unseen)) {
    expect mistake_in(design + line).ends_with(" is already listed on line 10")
  }
}

test "a line that looks like a heading, a setting, a comment or nothing is never an item" {
  plain = each("[pictures]", "sounds:", "seed: 3", "# note", "", "  ")
  for line in with_mark(plain, each(unseen)) {
    expect mistake_in(small + line) == mistake_in(small + plain)
    study = parse(small + line + "\nowl") catch _ { continue }
    expect study == parse(small + plain + "\nowl")
  }
}

// What an editor may show as the end of a line, besides LF and CRLF.
const odd_breaks: List<Text> = ["\r", "\u{b}", "\u{c}", "\u{85}", "\u{2028}", "\u{2029}"]

test "no line is hidden by the way that the one before it ends" (note: Text, mark: u8) {
  one_line = unicode.split_where(note, char => char == '\n' or odd_breaks.has("{char}")).join("")
  comment = "{unseen[Int(mark) % unseen.size]}#{one_line}"
  design = "{comment}\nseed: 3\ntitle: Rio\n{small}{comment}\n[warm-up sounds]\n{comment}\ndog"
  expect parse(design).warm_ups.size == 1

  lines = design.split('\n').list()
  odd = each(odd_breaks)
  for line in 1..lines.size {
    joined = lines[..line].join("\n") + odd + lines[line..].join("\n")
    expect mistake_in(joined).starts_with("{line}: ")
  }
}

test "a comment may have tabs, and any line break that hides nothing" {
  odd = each(odd_breaks)
  mark = each(unseen)
  comment = each("# a\tb{odd}", "# a{odd} \t{mark}{odd}\u{1a}\r", "{mark}{odd}# a")
  expect parse("{comment}\n{small}{comment}") == parse(small)
}

test "a comment's text is found after any number of blank lines" {
  expect mistake_in(small + "# a{each(odd_breaks)} {each(odd_breaks)}\t{each("b", "# b")}\r\r\n")
    .starts_with("10: ")
}

test "a name keeps its spaces and joiners, since it may be a file's" {
  name = each("tree  frog", "tree\u{a0}frog", "fro g", "a\u{200c}b", "\u{2764}\u{fe0f}")
  expect parse(small + name).items[2].name == name
}

test "a mistake on a line is reported with its number" {
  expect mistake_in(small.replace("rain", "Quiet")) == "5: Quiet is already listed on line 4"
  expect mistake_in(small + "seed: 3") == "10: settings go at the top, above the lists"
  expect mistake_in(small + "[videos]") == "10: expected [conditions], [pictures] or [sounds]"
  expect mistake_in(small + "a\tb") == "10: there's a tab or another control character in this line"
  expect mistake_in("streak: 3\n" + small) == "3: streak is given twice"
  expect mistake_in("seed: x") == "1: seed has to be a whole number"
  expect mistake_in("length: {each("0", "-1", "", "2.5", "99999999999999999999")}")
    == "1: length has to be a whole number, 1 or more"
  expect mistake_in("lenght: 2")
    == "1: expected title:, length:, streak:, seed:, or a heading such as [pictures]"
}

test "a mistyped heading isn't taken for an item" {
  expect mistake_in(small + each("Sounds:", "[sounds", "sounds]", "[sounds]:"))
    == "10: expected [conditions], [pictures] or [sounds]"
  expect parse(small + "sounds\n[pa] syllable").items.size == 4
}

test "a heading with a note after it isn't taken for an item" {
  expect mistake_in(small.replace("[sounds]", "[sounds] # from the river"))
    == "8: expected [conditions], [pictures] or [sounds]"
}

test "a heading is read or refused, however it's written and whatever follows it" (note: Text) {
  name = each(Section.all).heading
  singular = name.trim_suffix("s")
  rest = note.replace("\n", " ")
  line = each(
    "[{name}]{rest}",
    "[ {name.upper_ascii()}\u{a0}] {rest}",
    "{name}]{rest}",
    "{name}:{rest}",
    "{name}\u{a0}: {rest}",
    "[{singular}]{rest}",
    "{singular}:",
    "[{singular}",
  )
  study = parse(small + line) catch mistake {
    expect mistake.line == 10
    return
  }

  expect study == parse(small)
}

test "a name that only resembles a heading is kept" {
  name = each(
    "sound: on",
    "picture [1].jpg",
    "sounds of rain",
    "[soundscape] 2",
    "a:",
    "take #2",
    "-sounds:",
  )
  expect parse(small + name).items[2].name == name
}

test "a design that's unfinished or can't be met is refused" {
  expect mistake_in("") == "0: say how many trials a session has, as in length: 12"
  expect mistake_in("length: 1")
    == "0: say how often a condition may come in a row, as in streak: 2"
  expect mistake_in("length: 1\nstreak: 1") == "0: nothing is listed under [conditions]"
  expect mistake_in(small.replace("length: 2", "length: 3"))
    == "0: a session of 3 trials needs as many different items, but [pictures] and [sounds] list 2"
  expect mistake_in(small.replace("rain\n", ""))
    == "0: with only one condition, streak has to be at least the length"
}

test "warm-ups are kept apart from the items, in the order that they come" {
  lists = "[ Warm-up Sounds ]\ndog\n[warm-up pictures]\npaddle\n# note\n[warm-up sounds]\nbell\n"
  design = each(small + lists, small.replace("[pictures]", lists + "[pictures]"))
  expect parse(design) == Study {
    ..parse(small),
    warm_ups: [
      Item { name: "dog", kind: :sound },
      Item { name: "paddle", kind: :picture },
      Item { name: "bell", kind: :sound },
    ],
  }
}

test "a warm-up can't be an item or another warm-up, whichever comes first" {
  headings = ["[pictures]", "[warm-up pictures]", "[warm-up sounds]"]
  name = each("mãe", "MA\u{303}E", "m\u{200b}ãe")
  expect mistake_in(small + "{each(headings)}\nmãe\n{each(headings)}\n{name}")
    == "13: {name} is already listed on line 11"
}

test "a slip for a warm-up heading isn't taken for an item, but a name like one is" {
  slip = each(
    "[warm-up]",
    "[warmup sounds]",
    "Warm up sounds:",
    "[warm-up picture] # new",
    "warm-up sounds",
    "warm-up: dog",
  )
  expect mistake_in(small + slip)
    == "10: expected [conditions], [pictures] or [sounds], "
      + "or else [warm-up pictures] or [warm-up sounds]"
  expect parse(small + "warm-up picture 1").items.size == 3
}

// A way of typing a line that makes no difference to whether it's a slip.
type Typo = capital | space | no_break_space | hyphen | typeset_hyphen | joiner | soft_hyphen

fn with_typos(line: Str, typos: [(u8, Typo)]) -> Text {
  var chars = line.char_list().map(char => "{char}")
  for (position, typo) in typos {
    edit char = chars[Int(position) % chars.size]
    char = match typo {
      :capital => char.upper_ascii()
      :space => " {char}"
      :no_break_space => "{char}\u{a0}"
      :hyphen => "-{char}"
      :typeset_hyphen => "{char}\u{2010}\u{2011}"
      :joiner => "\u{200d}{char}"
      :soft_hyphen => "{char}\u{ad}"
    }
  }

  chars.join("")
}

const every_heading: List<Text> = [
  "[conditions]", "[pictures]", "[sounds]", "[warm-up pictures]", "[warm-up sounds]",
]

test "no name in any list has a heading in it" (start: Text, end: Text, typos: List<(u8, Typo)>) {
  heading = each(every_heading)
  typed = with_typos(each(heading, heading.replace("-", "").replace(" ", "")), typos)
  line = "x{start}{typed}{end}".replace("\n", "")
  expect mistake_in(small + "{each(every_heading)}\n{line}\ndog").starts_with("11: ")
}

test "no name in any list only announces warm-ups" (note: Text, typos: List<(u8, Typo)>) {
  words = each("warm-up", "warmups") + each("", " picture", " pictures", " sound", " sounds")
  typed = with_typos(each(words, "[{words}", "{words}]", "[[{words}]]"), typos)
  for ending in ["", ":{note}", " #{note}"] {
    for list in every_heading {
      expect mistake_in(small + "{list}\n{typed}{ending.replace("\n", "")}\ndog")
        .starts_with("11: ")
    }
  }
}

test "a name that says more than a heading, or less, is kept" (typos: List<(u8, Typo)>) {
  name = with_typos(
    each(
      "warm-up.wav",
      "warm-up song",
      "warm-up sounds 2",
      "[warm-up] dog",
      "my warm-ups",
      "dog: warm-up",
      "warm: up",
      "owl.wav [loud]",
      "owl.wav [sound]",
      "owl.wav [sounds",
      "owl.wav sounds]",
      "owl.wav [warm-ups]",
      "sounds",
      "sounds # new",
    ),
    typos,
  )
  expect parse(small + name).items[2].name == unicode.trim(name)
}

test "a line with two faults is refused for the first that's checked" {
  headings = "expected [conditions], [pictures] or [sounds]"
  expect mistake_in(small + "[sounds]\towl") == "10: {headings}"
  expect mistake_in(small + "title: a\t[sounds]") == "10: settings go at the top, above the lists"
  expect mistake_in(small + "owl\t[sounds]")
    == "10: there's a tab or another control character in this line"
  expect mistake_in("sounds:") == "1: {headings}"
  expect mistake_in("owl [sounds]").starts_with("1: expected title:")
}

test "a title isn't in a list, and may look like a slip" {
  title = each("Warm-ups", "River [sounds] 2")
  expect parse("title: {title}\n{small}").title == title
}

test "warm-ups don't make up the length" {
  expect mistake_in(small.replace("length: 2", "length: 3") + "[warm-up sounds]\ndog")
    == "0: a session of 3 trials needs as many different items, but [pictures] and [sounds] list 2"
}

test "with only one condition, the streak has to cover the warm-ups too" {
  design = small.replace("rain\n", "") + "[warm-up sounds]\ndog\nbell"
  expect mistake_in(design.replace("streak: 1", "streak: {each(2, 3)}"))
    == "0: with only one condition, streak has to be at least the length plus the warm-ups"
  expect mistake_in(design) == "0: with only one condition, streak has to be at least the length"
  expect parse(design.replace("streak: 1", "streak: {each(4, Int.max_value())}")).warm_ups.size == 2
}

test "a damaged design is read or refused, without a panic" (position: u16, new_byte: u8?) {
  var bytes = copy small.bytes
  at = Int(position) % bytes.size
  if new_byte is some(byte) { bytes[at] = byte } else { bytes.truncate(at) }
  _ = mistake_in(bytes.utf8_lossy())
}
