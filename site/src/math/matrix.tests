import ./helpers { matrix_of, text_of }
import ./numerals { parse }

test "each move changes just the rows that it names" {
  start = matrix_of("1 2 3; 4 5 6; 7 8 9")
  expect text_of(start.after(:swap(2, 0))) == "7 8 9; 4 5 6; 1 2 3"
  expect text_of(start.after(:scale(1, parse("-1/4")))) == "1 2 3; -1 -5/4 -3/2; 7 8 9"
  expect text_of(start.after(:add(0, 2, parse("-7")))) == "1 2 3; 4 5 6; 0 -6 -12"
}
