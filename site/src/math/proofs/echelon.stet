// Two equivalent reduced matrices are equal, by induction on their columns. A column without a
// pivot is a combination of the pivot columns before it. That combination is a vector in the null
// space, which the other matrix shares, so it has the same column. Otherwise both have a pivot in
// that column, and it has to be in the same row.
part of echelon

proof fn columns_agree(a: Matrix, b: Matrix, end: Int) {
  require is_reduced(a), is_reduced(b), are_equivalent(a, b), 0 <= end <= a.width
  claim agree_before(a, b, end)

  if end == 0 { return }
  column = end - 1
  columns_agree(a, b, column)
  (in_a, in_b) = (pivot_row(a, column, a.height()), pivot_row(b, column, b.height()))

  // The argument is the same whichever matrix lacks the pivot.
  if in_a < 0 { free_column_agrees(a, b, column) }
  if in_b < 0 { free_column_agrees(b, a, column) }
  if in_a >= 0 and in_b >= 0 {
    pivot_is_no_higher(a, b, column, in_a, in_b)
    pivot_is_no_higher(b, a, column, in_b, in_a)
  }
}

// Which of the first `count` rows leads in this column, or -1 if none does.
spec fn pivot_row(matrix: Matrix, column: Int, count: Int) -> Int {
  require 0 <= count <= matrix.height()
  claim -1 <= result < count
  claim if result >= 0 {
    lead(matrix, result) == column
  } else {
    every row in 0..count { lead(matrix, row) != column }
  }

  if count == 0 or lead(matrix, count - 1) == column {
    count - 1
  } else {
    pivot_row(matrix, column, count - 1)
  }
}

proof fn pivot_is_no_higher(a: Matrix, b: Matrix, column: Int, in_a: Int, in_b: Int) {
  require is_reduced(b), agree_before(a, b, column), column < a.width
  require 0 <= in_a < a.height(), lead(a, in_a) == column
  require 0 <= in_b < b.height(), lead(b, in_b) == column
  claim in_a >= in_b

  if in_a < in_b { prove a.at(in_a, lead(b, in_a)) != whole(0) }
}

proof fn free_column_agrees(a: Matrix, b: Matrix, column: Int) {
  require is_reduced(a), are_equivalent(a, b), agree_before(a, b, column), column < a.width
  require every row in 0..a.height() { lead(a, row) != column }
  claim agree_before(a, b, column + 1)

  values = dependency(a, column, a.width)
  prove every row in 0..a.height() { a.total(row, values, a.width) == whole(0) } by {
    dependency_makes_column(a, column, row, values)
    subtracts_column(a, column, row, values, a.width)
  }

  // This is the one place that needs the matrices to be equivalent.
  prove a.sends_to_zero(values) and b.sends_to_zero(values)
  prove every row in 0..a.height() { a.at(row, column) == b.at(row, column) } by {
    subtracts_column(a, column, row, values, a.width)
    subtracts_column(b, column, row, values, a.width)
    totals_agree(a, b, row, values, column)
  }
}

// The weights that make `free` from the pivot columns before it, and then take it away.
spec fn weight(matrix: Matrix, free: Int, column: Int) -> Rational {
  require 0 <= free < matrix.width

  row = pivot_row(matrix, column, matrix.height())
  if column == free {
    whole(-1)
  } else if column < free and row >= 0 {
    matrix.at(row, free)
  } else {
    whole(0)
  }
}

spec fn dependency(matrix: Matrix, free: Int, count: Int) -> List<Rational> {
  require 0 <= free < matrix.width, count >= 0
  claim result.size == count
  claim every column in 0..count { result[column] == weight(matrix, free, column) }

  if count == 0 {
    []
  } else {
    dependency(matrix, free, count - 1) + [weight(matrix, free, count - 1)]
  }
}

proof fn dependency_makes_column(matrix: Matrix, free: Int, row: Int, values: [Rational]) {
  require is_reduced(matrix), 0 <= free < matrix.width, 0 <= row < matrix.height()
  require lead(matrix, row) != free, values == dependency(matrix, free, matrix.width)
  claim matrix.total(row, values, free) == matrix.at(row, free)

  only_the_lead_counts(matrix, row, values, free)
}

// If every other term of a reduced row is zero, its total is the value for its leading column.
pub proof fn only_the_lead_counts(matrix: Matrix, row: Int, values: [Rational], count: Int) {
  require is_reduced(matrix),
    0 <= row < matrix.height(),
    0 <= count <= matrix.width,
    count <= values.size
  require every column in 0..count {
    column == lead(matrix, row) or matrix.at(row, column) == whole(0) or values[column] == whole(0)
  }

  claim matrix.total(row, values, count)
    == if lead(matrix, row) < count { values[lead(matrix, row)] } else { whole(0) }

  if count == 0 { return }
  last = count - 1
  only_the_lead_counts(matrix, row, values, last)
  laws.zero_and_one(values[last])
  laws.zero_and_one(matrix.at(row, last))
  laws.zero_and_one(matrix.total(row, values, last))
}

proof fn subtracts_column(matrix: Matrix, free: Int, row: Int, values: [Rational], count: Int) {
  require 0 <= free < count <= matrix.width, 0 <= row < matrix.height(), count <= values.size
  require values[free] == whole(-1), every later in free + 1..count { values[later] == whole(0) }
  claim (matrix.total(row, values, count) == whole(0))
    == (matrix.total(row, values, free) == matrix.at(row, free))

  last = count - 1
  if last == free {
    laws.zero_difference(matrix.total(row, values, free), matrix.at(row, free))
  } else {
    subtracts_column(matrix, free, row, values, last)
    laws.zero_and_one(matrix.at(row, last))
    laws.zero_and_one(matrix.total(row, values, last))
  }
}

proof fn totals_agree(a: Matrix, b: Matrix, row: Int, values: [Rational], count: Int) {
  require agree_before(a, b, count), 0 <= row < a.height(), count <= values.size
  claim a.total(row, values, count) == b.total(row, values, count)

  if count > 0 { totals_agree(a, b, row, values, count - 1) }
}

pub proof fn equal_entries_make_equal_matrices(a: Matrix, b: Matrix) {
  require agree_before(a, b, a.width)
  claim a == b

  prove every row in 0..a.height() { a.rows[row] == b.rows[row] } by {
    prove every column in 0..a.width { a.rows[row][column] == b.rows[row][column] } by {
      a.rows[row][column].equals_by_value(b.rows[row][column])
    }
  }
}
