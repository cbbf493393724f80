// What's true of the matrix while the method works across its columns.
part of method

// The columns before `column` are finished, and have their pivots in the first `rank` rows.
spec fn is_reduced_before(matrix: Matrix, column: Int, rank: Int) -> Bool {
  is_zero_corner(matrix, rank, column) and every row in 0..rank {
    lead(matrix, row) < column
      and is_lone_one(matrix, row, lead(matrix, row))
      and every above in 0..row { lead(matrix, above) < lead(matrix, row) }
  }
}

// There are only zeros to the left of column `right`, from row `top` down.
spec fn is_zero_corner(matrix: Matrix, top: Int, right: Int) -> Bool {
  0 <= top <= matrix.height() and 0 <= right <= matrix.width and every row in top..matrix.height() {
    every column in 0..right { matrix.at(row, column) == whole(0) }
  }
}

spec fn is_next(matrix: Matrix, pivot: Cell) -> Bool {
  pivot.row < matrix.height()
    and pivot.column < matrix.width
    and is_zero_corner(matrix, pivot.row, pivot.column)
}

spec fn keeps_earlier_work(before: Route, after: Route, pivot: Cell) -> Bool {
  after.continues(before) and agree_before(before.end(), after.end(), pivot.column)
}

proof fn pivot_column_is_reduced(before: Matrix, after: Matrix, column: Int, rank: Int) {
  require is_reduced_before(before, column, rank), rank < before.height(), column < before.width
  require agree_before(before, after, column), is_lone_one(after, rank, column)
  claim is_reduced_before(after, column + 1, rank + 1)
}
