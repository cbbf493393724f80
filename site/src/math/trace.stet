// Traces a row back to the original rows that it was made from.
import ./echelon { is_reduced }
import ./fraction { Fraction }
import ./laws
import ./matrix { Matrix, are_equivalent, is_move, totals_follow_move }
import ./move { Move }
import ./rational { Rational, whole }
import ./route { Route }

part proofs/trace

// Row i of the result says how much of each original row is in row i after `count` steps. It's
// found by making the same moves on an identity matrix.
pub fn recipes(route: Route, count: Size) -> Matrix {
  require count <= route.steps.size
  claim is_product(result, route.start(), route.matrices[count])
  claim is_invertible(result)

  var weights = identity(route.start().height())
  proof identity_changes_nothing(weights, route.start())
  for i in 0..count {
    // The weights make the matrix that the route has reached so far.
    invariant is_product(weights, route.start(), route.matrices[i])

    move = route.steps[i].move
    next = weights.after(move)
    proof product_follows_move(
      move,
      weights,
      next,
      route.start(),
      route.matrices[i],
      route.matrices[i + 1],
    )
    weights = next
  }

  weights
}

// Where each row stood at the start, before the swaps in the first `count` steps.
pub fn origins(route: Route, count: Size) -> List<Int> {
  var order = List<Int>.filled_by(route.start().height(), row => row)
  for step in route.steps[..count] {
    if step.move is :swap(first, second) { order.swap(first, second) }
  }

  order
}

fn identity(size: Size) -> Matrix {
  proved require size > 0
  claim result.width == size and is_identity(result)

  rows = List.filled_by(
    size,
    row => List.filled_by(size, column => Fraction(if row == column { 1 } else { 0 })),
  )
  Matrix { width: size, rows }
}

pub spec fn is_product(left: Matrix, right: Matrix, product: Matrix) -> Bool {
  left.width == right.height()
    and product.height() == left.height()
    and product.width == right.width
    and every row in 0..product.height() {
      every column in 0..product.width {
        product.at(row, column) == left.total(row, column_of(right, column, left.width), left.width)
      }
    }
}

// The first `count` entries of a column.
pub spec fn column_of(matrix: Matrix, column: Int, count: Int) -> List<Rational> {
  require 0 <= column < matrix.width, 0 <= count <= matrix.height()
  claim result.size == count and every row in 0..count { result[row] == matrix.at(row, column) }

  if count == 0 {
    []
  } else {
    column_of(matrix, column, count - 1) + [matrix.at(count - 1, column)]
  }
}
