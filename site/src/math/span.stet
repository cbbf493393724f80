// Which rows are sums of multiples of another matrix's rows.
import ./echelon { is_lone_one, is_reduced, lead }
import ./fraction { Fraction, values_of }
import ./laws
import ./matrix { Matrix, added, are_same_size, is_move, multiple_of, own_multiple_of, scaled }
import ./method { reduce }
import ./move { Move }
import ./rational { Rational, reciprocal, whole }
import ./route { Route }

part proofs/span

pub spec fn is_combination(row: [Rational], matrix: Matrix) -> Bool {
  any weights: List<Rational> { is_made_by(row, matrix, weights) }
}

pub spec fn is_made_by(row: [Rational], matrix: Matrix, weights: [Rational]) -> Bool {
  row.size == matrix.width and weights.size == matrix.height() and every column in 0..matrix.width {
    row[column] == weighted_sum(matrix, weights, column, matrix.height())
  }
}

// The sum of a column's first `count` entries, each multiplied by the weight for its row.
pub spec fn weighted_sum(matrix: Matrix, weights: [Rational], column: Int, count: Int) -> Rational {
  require 0 <= column < matrix.width, 0 <= count <= matrix.height(), count <= weights.size

  if count == 0 { return whole(0) }
  last = count - 1
  weighted_sum(matrix, weights, column, last).plus(weights[last].times(matrix.at(last, column)))
}

// The rows of `after` that can't be made from the rows of `before`.
pub fn stray_rows(before: Matrix, after: Matrix) -> List<Size> {
  proved require before.width == after.width
  claim every row in result { row < after.height() }
  claim every row in 0..after.height() {
    result.has(row) == not is_combination(values_of(after.rows[row]), before)
  }

  route = reduce(before)
  var strays = List<Size>()
  for row, entries in after.rows {
    invariant every stray in strays { stray < row }

    proof route_keeps_combinations(route, route.steps.size, values_of(entries))
    if not is_spanned_by(entries, route.end()) { strays.push(row) }
  }

  strays
}

// A pivot is alone in its column, so the row's entry there is the only weight that could do.
fn is_spanned_by(row: [Fraction], reduced: Matrix) -> Bool {
  proved require is_reduced(reduced) and row.size == reduced.width
  claim result == is_combination(values_of(row), reduced)

  weights = List.filled_by(reduced.height(), i => row.get(lead(reduced, i)) else Fraction(0))
  var sum = List.filled(row.size, Fraction(0))
  for i, weight in weights {
    invariant sum.size == row.size
    invariant every column in 0..row.size {
      sum[column].value() == weighted_sum(reduced, values_of(weights), column, i)
    }

    sum = added(sum, scaled(reduced.rows[i], weight))
  }

  proof pivots_decide_weights(values_of(row), reduced, values_of(weights))
  prove every column in 0..row.size {
    (sum[column] == row[column]) == (sum[column].value() == row[column].value())
  } by {
    sum[column].equals_by_value(row[column])
  }

  sum == row
}
