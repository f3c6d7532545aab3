expect text([9, 4, 5, 6, 2]) == "9, 4-6, 2"
expect parse(["9,", "4-6,2", "5"], 9) == [9, 4, 5, 6, 2]

test "a number has to name a sheet, however large its range" {
  expect parse(["0-3"], 9) fails :out_of_range(0)
  expect parse(["10"], 9) fails :out_of_range(10)
  expect parse(["1-999999999999"], 9) fails :out_of_range(999_999_999_999)
}

test "anything else is refused" {
  word = each("", ",", "x", "5-3", "-3", "3-", "1-2-3", "1.5", "99999999999999999999")
  expect parse([word], 9) fails :not_a_number(_)
}

test "what's written reads back, whole or split into arguments" (first: u8, rest: List<u8>) {
  numbers = Set.of(([first] + rest).map(byte => Positive(Int(byte) % 12 + 1))).keys()
  expect parse([text(numbers)], 12) == numbers
  expect parse(text(numbers).words().map(word => "{word}"), 12) == numbers
}
