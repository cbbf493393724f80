import ./fraction { Fraction }
import ./helpers { Sample, matrix_of, text_of }

fn reduced(text: Str) -> Text { text_of(reduce(matrix_of(text)).end()) }

expect reduced("2 1 -1 8; -3 -1 2 -11; -2 1 2 -3") == "1 0 0 2; 0 1 0 3; 0 0 1 -1"
expect reduced("0 2 4 1; 0 1 2 1/2") == "0 1 2 1/2; 0 0 0 0"
expect reduced("1 1 2; 2 2 7") == "1 1 0; 0 0 1"
expect reduced("0 0; 0 0") == "0 0; 0 0"

test "a row with a 1 is swapped up to be the pivot" {
  steps = reduce(matrix_of("3 1 5; 1 1 3")).steps
  expect steps.map(step => step.move) == [
    :swap(0, 1),
    :add(0, 1, Fraction(-3)),
    :scale(1, Fraction(-2).reciprocal()),
    :add(1, 0, Fraction(-1)),
  ]
  expect steps[3].author == :method(Cell { row: 1, column: 1 })
}

test "starting again from partway makes the same remaining moves" (sample: Sample) {
  whole_route = reduce(sample.matrix())
  for done, partway in whole_route.matrices {
    expect reduce(partway).steps == whole_route.steps[done..]
  }
}
