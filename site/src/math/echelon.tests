import ./helpers { matrix_of }

test "a row leads at its first entry that isn't zero" {
  staircase = matrix_of("2 0 1; 0 -1/2 0; 0 0 7; 0 0 0")
  expect List.filled_by(4, row => Int(lead(staircase, row))) == [0, 1, 2, 3]
}
