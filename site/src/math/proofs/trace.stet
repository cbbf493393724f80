// Why the moves, made on an identity matrix, give the weights of the original rows.
part of trace

spec fn is_identity(square: Matrix) -> Bool {
  square.height() == square.width and every row in 0..square.width {
    every column in 0..square.width {
      square.at(row, column) == whole(if row == column { 1 } else { 0 })
    }
  }
}

pub spec fn is_invertible(square: Matrix) -> Bool {
  any unit: Matrix { is_identity(unit) and are_equivalent(unit, square) }
}

// They reduce to the identity matrix.
pub proof fn reduced_recipes_change_nothing(weights: Route, start: Matrix, product: Matrix) {
  require is_invertible(weights.start()),
    is_reduced(weights.end()),
    is_product(weights.end(), start, product)
  claim product == start

  prove every unit: Matrix {
    if is_identity(unit) and are_equivalent(unit, weights.start()) { is_identity(weights.end()) }
  } by {
    identity_is_reduced(unit)
    echelon.reduced_form_is_unique(unit, weights.end())
  }

  echelon.equal_entries_make_equal_matrices(product, start)
}

proof fn identity_is_reduced(unit: Matrix) {
  require is_identity(unit)
  claim is_reduced(unit)
}

proof fn identity_changes_nothing(unit: Matrix, start: Matrix) {
  require is_identity(unit), unit.width == start.height()
  claim is_product(unit, start, start)

  prove every row in 0..start.height() {
    every column in 0..start.width {
      unit.total(row, column_of(start, column, unit.width), unit.width) == start.at(row, column)
    }
  } by {
    identity_picks_one(unit, row, column_of(start, column, unit.width), unit.width)
  }
}

proof fn identity_picks_one(unit: Matrix, row: Int, values: [Rational], count: Int) {
  require is_identity(unit), 0 <= row < unit.width, 0 <= count <= unit.width, count <= values.size
  claim unit.total(row, values, count) == if row < count { values[row] } else { whole(0) }

  if count == 0 { return }
  identity_picks_one(unit, row, values, count - 1)
  laws.zero_and_one(values[count - 1])
  laws.zero_and_one(unit.total(row, values, count - 1))
}

pub proof fn product_follows_move(
  move: Move,
  weights: Matrix,
  next: Matrix,
  start: Matrix,
  before: Matrix,
  after: Matrix,
) {
  require is_product(weights, start, before),
    is_move(weights, move, next),
    is_move(before, move, after)
  claim is_product(next, start, after)

  prove every row in 0..after.height() {
    every column in 0..after.width {
      next.total(row, column_of(start, column, next.width), next.width) == after.at(row, column)
    }
  } by {
    totals_follow_move(weights, move, next, row, column_of(start, column, next.width), next.width)
  }
}
