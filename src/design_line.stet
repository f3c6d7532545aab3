// Decides what one line of a design is, and which lines are refused for the way that they look.
//
// A line in a list is dealt to volunteers as a name unless something here stops it. So a line that
// was probably meant as a heading or a setting has to be refused.
import unicode
import ./study { Kind }

// The list of conditions is the one that has no kind of item.
pub table Section  | heading: Str       | kind: Kind? | is_warm_up: Bool {
  conditions       | "conditions"       | none        | false
  pictures         | "pictures"         | :picture    | false
  sounds           | "sounds"           | :sound      | false
  warm_up_pictures | "warm-up pictures" | :picture    | true
  warm_up_sounds   | "warm-up sounds"   | :sound      | true
}

pub type Setting = title | length | streak | seed
pub type Line = ignored | heading(Section) | setting(Setting, Text) | name(Section)

// Why a line is refused, in words for the researcher.
pub data BadLine { message: Text }

// `list` is the one that the line is in, or none if it's above the first heading.
pub fn classify(text: Str, list: Section?) -> Line {
  shown = as_shown(text)
  if shown.is_empty() { return :ignored }

  // A comment may say anything, even a heading, so long as it doesn't hide another line.
  if shown.starts_with("#") {
    check_comment(text)
    return :ignored
  }

  // A heading can come anywhere, so a line that tries to be one is read or refused anywhere.
  compact = without_spaces_or_capitals(shown)
  if tries_to_be_a_heading(compact) {
    return :heading(section_headed(compact) else fail slip_for_heading(compact))
  }

  // The checks below are only for names. A title may well be "Warm-ups" or "River [sounds] 2".
  section = list else {
    (setting, value) = as_setting(text) else fail BadLine {
      message: "expected title:, length:, streak:, seed:, or a heading such as [pictures]",
    }

    return :setting(setting, value)
  }

  // A name can fail more than one of these, so their order picks the message. The guess that a
  // heading was meant comes last, since the other two faults are certain.
  if as_setting(shown) is not none {
    fail BadLine { message: "settings go at the top, above the lists" }
  }

  check_printable(text)
  if has_a_heading_inside(compact) or only_announces_warm_ups(compact) {
    fail slip_for_heading(compact)
  }

  :name(section)
}

// A line is compared in three forms, and each leaves out more than the one before:
//   as_shown                    [ Warm-up Sounds ]
//   without_spaces_or_capitals  [warm-upsounds]     which is called `compact` here
//   without_hyphens             [warmupsounds]

// What a person would see: nothing that's invisible, and one plain space between words.
pub fn as_shown(text: Str) -> Text {
  visible = unicode.split_where(text, char => unicode.is_default_ignorable(char)).join("")
  unicode.words(visible).join(" ")
}

fn without_spaces_or_capitals(shown: Str) -> Text { shown.replace(" ", "").lower_ascii() }

// Some editors type the last two hyphens in place of the plain one.
fn without_hyphens(compact: Str) -> Text {
  unicode.split_where(compact, char => char is '-' | '\u{2010}' | '\u{2011}').join("")
}

// Each heading as one word, such as "warmupsounds".
const heading_words: List<Text> =
  Section.all.map(section => without_hyphens(without_spaces_or_capitals(section.heading)))

const heading_marks = ascii_set("[]:")

fn section_headed(compact: Str) -> Section? {
  Section.all.first_where(section => compact == without_spaces_or_capitals("[{section.heading}]"))
}

// These are the headings, anything else that's wholly in brackets, and slips such as "sound:" and
// "[sounds] # new". But "sound: on" could well be a condition.
fn tries_to_be_a_heading(compact: Str) -> Bool {
  // Only this one hyphen is optional here, so "-sounds:" is a name.
  text = compact.replace("warm-up", "warmup")
  bare = text.trim_chars(heading_marks)
  (text.starts_with("[") and text.ends_with("]")) or heading_words.any(plural => {
    singular = plural.trim_suffix("s")
    (bare != text and (bare == plural or bare == singular))
      or ["[{plural}]", "[{singular}]", "{plural}]", "{plural}:"].any(
        start => text.starts_with(start)
      )
  })
}

// Joining two files gives a name such as "owl.wav[sounds]", if the first has no final newline.
fn has_a_heading_inside(compact: Str) -> Bool {
  text = without_hyphens(compact)
  heading_words.any(word => text.contains("[{word}]"))
}

// These are names such as "Warm-up sounds", "warm-ups: dog.wav" and "[warm-ups] # new".
fn only_announces_warm_ups(compact: Str) -> Bool {
  words = without_hyphens(compact.cut(':').0.cut('#').0).replace("[", "").replace("]", "")
  ["", "picture", "pictures", "sound", "sounds"].any(
    kind => words == "warmup{kind}" or words == "warmups{kind}"
  )
}

fn slip_for_heading(compact: Str) -> BadLine {
  usual = "expected [conditions], [pictures] or [sounds]"
  if not without_hyphens(compact).contains("warmup") { return BadLine { message: usual } }
  BadLine { message: "{usual}, or else [warm-up pictures] or [warm-up sounds]" }
}

// Splits a line such as "length: 12".
fn as_setting(text: Str) -> (Setting, Str)? {
  (name, value) = text.cut(':')
  (try Setting.from_name(unicode.trim(name).lower_ascii()), unicode.trim(try value))
}

pub fn check_printable(text: Str) {
  if text.char_list().any(char => char.is_unsafe_to_print()) {
    fail BadLine { message: "there's a tab or another control character in this line" }
  }
}

// Refuses a comment that would swallow what looks like the next line.
fn check_comment(text: Str) {
  lines_shown = unicode.split_where(text, char => is_odd_break(char))
  if lines_shown.count(shown => shown.char_list().any(char => is_visible(char))) > 1 {
    fail BadLine { message: "this comment has text after an unusual line break. Use a plain one" }
  }
}

// Only LF ends a line here, but an editor may show these as ending one too.
fn is_odd_break(char: Char) -> Bool {
  char is '\r' | '\u{b}' | '\u{c}' | '\u{85}' | '\u{2028}' | '\u{2029}'
}

fn is_visible(char: Char) -> Bool {
  not (char.is_space() or char.is_unsafe_to_print() or unicode.is_default_ignorable(char))
}
