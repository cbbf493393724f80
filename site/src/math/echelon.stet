// Reduced row echelon form, and why a system has only one.
import ./laws
import ./matrix { Matrix, are_equivalent, are_same_size }
import ./rational { Rational, whole }

part proofs/echelon

// The column of a row's first entry that isn't zero. For a row of zeros, it's the matrix's width.
pub fn lead(matrix: Matrix, row: Int) -> Size {
  require 0 <= row < matrix.height()
  claim result <= matrix.width
  claim every column in 0..result { matrix.at(row, column) == whole(0) }
  claim if result < matrix.width { matrix.at(row, result) != whole(0) }
  claim never panics

  matrix.rows[row].find_where(entry => not entry.is_zero()) else matrix.width
}

// This is the textbook's definition. Each row that isn't all zeros leads with a 1, which is alone
// in its column, and is to the right of the lead of every row above it.
pub spec fn is_reduced(matrix: Matrix) -> Bool {
  every row in 0..matrix.height() {
    if lead(matrix, row) < matrix.width {
      is_lone_one(matrix, row, lead(matrix, row))
        and every above in 0..row { lead(matrix, above) < lead(matrix, row) }
    }
  }
}

pub spec fn is_lone_one(matrix: Matrix, row: Int, column: Int) -> Bool {
  require 0 <= column < matrix.width

  every other in 0..matrix.height() {
    matrix.at(other, column) == whole(if other == row { 1 } else { 0 })
  }
}

pub spec fn agree_before(a: Matrix, b: Matrix, end: Int) -> Bool {
  are_same_size(a, b) and 0 <= end <= a.width and every row in 0..a.height() {
    every column in 0..end { a.at(row, column) == b.at(row, column) }
  }
}

pub proof fn reduced_form_is_unique(a: Matrix, b: Matrix) {
  require is_reduced(a), is_reduced(b), are_equivalent(a, b)
  claim a == b

  columns_agree(a, b, a.width)
  equal_entries_make_equal_matrices(a, b)
}
