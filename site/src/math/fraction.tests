import ./numerals { parse }

expect parse("0.1").plus(parse("0.2")) == parse("0.3")
expect parse("1/6").plus(parse("-1/2")) == parse("-1/3")
expect parse("-2/3").times(parse("-9/4")) == parse("3/2")
expect parse("-2/3").reciprocal() == parse("-3/2")
expect parse("-2/3").abs() == parse("2/3")
expect parse("3").factor_to_clear(parse("2")) == parse("-3/2")

test "nothing overflows or is rounded" {
  huge = Fraction(Int.max_value())
  square = huge.times(huge)
  expect square.text() == "85070591730234615847396907784232501249"
  expect square.plus(square.reciprocal()).plus(square.negated()) == square.reciprocal()
}
