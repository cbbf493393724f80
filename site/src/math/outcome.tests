import ./helpers { long_system, matrix_of }
import ./method { reduce }

fn solve(text: Str) -> Outcome { outcome_of(reduce(matrix_of(text))) }

fn numbers(text: Str) -> List<Fraction> { matrix_of(text).rows[0] }

expect solve("2 3 1; 4 -1 1") == :single(numbers("2/7 1/7"))
expect solve("1 1 2; 2 2 5") == :impossible

test "a row that says 0 = 0 is no contradiction" {
  expect solve("1 1 3; 1 -1 1; 2 0 4") == :single(numbers("2 1"))
}

test "a free variable can come before a pivot, or between two" {
  expect solve("0 1 2 0 5; 0 0 0 3 1") == :family(numbers("0 5 0 1/3"), [
    Direction { free: 0, changes: numbers("1 0 0 0") },
    Direction { free: 2, changes: numbers("0 -2 1 0") },
  ])
}

test "the drawn systems of the largest size have every kind of outcome" {
  var singles = 0, families = 0, impossible = 0
  for seed in 0..40 {
    match outcome_of(reduce(long_system(6, 6, seed))) {
      :single(_) => singles += 1
      :family(_, _) => families += 1
      :impossible => impossible += 1
    }
  }

  expect singles >= 5 and families >= 5 and impossible >= 5
}
