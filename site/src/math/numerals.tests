fn reads_as(text: Str) -> Text { parse(text).text() }

test "whole numbers, fractions and decimals are read exactly, in lowest terms" {
  expect reads_as(" +7 ") == "7"
  expect reads_as("-6/4") == "-3/2"
  expect reads_as("− 6 / 3") == "-2"
  expect reads_as("-0") == "0"
  expect reads_as("0.1") == "1/10"
  expect reads_as("-.250") == "-1/4"
  expect reads_as("3.") == "3"
}

test "an en dash reads as a minus, and only where a minus could be" {
  expect reads_as("–6/4") == "-3/2"
  expect parse(each("–", "–-1", "1–2", "1/–2")) fails BadNumber.unreadable
}

test "anything else is refused" {
  text = each("", "-", ".", "x", "1/", "/2", "--1", "1/-2", "1/2/3", "1.2.3", "1 1/2", "1e3", "1,5")
  expect parse(text) fails BadNumber.unreadable
}

expect parse("1/0") fails BadNumber.zero_denominator

expect parse_entry("-999999999999/999999999998") succeeds

expect parse_entry(
  each("1000000000000", "0.000000000001", "7".repeat(5_001))
) fails BadNumber.too_long

test "a fraction reads back from its text" (top: Int, bottom: u32) {
  number = parse("{top}/{Int(bottom) + 1}")
  expect parse(number.text()) == number
}

test "every number that's accepted reads back from its text, whatever its form and length" {
  (before, after) =
    ("7".repeat(each(0, 1, 5_000, 5_001)), "3".repeat(each(0, 1, 4_999, 5_000, 5_001)))
  number = parse("{each("", "-")}{before}{each("", ".", "/")}{after}") catch _ { return }
  expect parse(number.text()) == number
}
