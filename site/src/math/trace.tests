import ./helpers { matrix_of, text_of }
import ./method { reduce }

test "reducing a square system leaves its inverse as the recipes" {
  worked = reduce(matrix_of("3 1 5; 1 1 3"))
  expect text_of(recipes(worked, 0)) == "1 0; 0 1"
  expect text_of(recipes(worked, 2)) == "0 1; 1 -3"
  expect text_of(recipes(worked, 4)) == "1/2 -1/2; -1/2 3/2"
}

test "a row keeps its origin through swaps" {
  worked = reduce(matrix_of("0 0 1 1; 1 0 0 1; 0 1 0 1"))
  expect origins(worked, 1) == [1, 0, 2] and origins(worked, 2) == [1, 2, 0]
}
