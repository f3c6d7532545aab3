// Reads and writes lists of sheet or trial numbers, such as "9, 4-8".
import ./study { Positive }

pub type Problem = not_a_number(Text) | out_of_range(Int)

// Returns the numbers in the order given, each once. Commas between them are optional.
pub fn parse(words: [Text], highest: Size) -> List<Positive> {
  var numbers = Set<Positive>()
  for word in words {
    if word.trim_chars(",").is_empty() { fail Problem.not_a_number(word) }
    for part in word.split(',') {
      if part.is_empty() { continue }
      (first, last) = parse_range(part.trim()) else fail Problem.not_a_number(part)
      if first < 1 { fail Problem.out_of_range(first) }
      if last > highest { fail Problem.out_of_range(last) }
      for number in first..=last { numbers.add(number) }
    }
  }

  numbers.keys()
}

fn parse_range(text: Str) -> (Int, Int)? {
  (start, end) = text.cut('-')
  first = try start.to_int()
  last = try (end else start).to_int()
  if first <= last { (first, last) } else { none }
}

pub fn text(numbers: [Positive]) -> Text {
  var parts = List<Text>(), start = 0
  for at, number in numbers {
    if numbers.get(at + 1) is some(next) and next - 1 == number { continue }
    parts.push(if start == at { "{number}" } else { "{numbers[start]}-{number}" })
    start = at + 1
  }

  parts.join(", ")
}
