import ./helpers { matrix_of, text_of }
import ./numerals { parse }

test "each move changes just the rows that it names" {
  start = matrix_of("1 2 3; 4 5 6; 7 8 9")
  expect text_of(start.after(:swap(2, 0))) == "7 8 9; 4 5 6; 1 2 3"
  expect text_of(start.after(:scale(1, parse("-1/4")))) == "1 2 3; -1 -5/4 -3/2; 7 8 9"
  expect text_of(start.after(:add(0, 2, parse("-7")))) == "1 2 3; 4 5 6; 0 -6 -12"
  expect text_of(start.after(:combine(1, 2, parse("4"), parse("-7")))) == "1 2 3; 4 5 6; 0 -3 -6"
}

test "a Combine is undone by its inverse" {
  (start, move) = (matrix_of("2 3 7; 3 -1 5"), Move.combine(0, 1, parse("2"), parse("-3")))
  expect start.after(move).after(move.inverse()) == start
}
