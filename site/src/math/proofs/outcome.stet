// Why the answer that's read off a reduced matrix is right, and is the whole answer.
part of outcome

spec fn is_free(matrix: Matrix, column: Int) -> Bool {
  every row in 0..matrix.height() { lead(matrix, row) != column }
}

spec fn lists_free_columns(matrix: Matrix, directions: [Direction], end: Int) -> Bool {
  every column in 0..end {
    if is_free(matrix, column) {
      any direction in directions { direction.free == column }
    }
  }
}

spec fn moves_one_free_variable(matrix: Matrix, direction: Direction) -> Bool {
  is_free(matrix, direction.free)
    and direction.changes.size == matrix.unknowns()
    and every column, change in direction.changes {
      if column != direction.free and is_free(matrix, column) { change.value() == whole(0) }
    }
}

spec fn is_entry_for(matrix: Matrix, column: Int, unknown: Int, value: Rational) -> Bool {
  require 0 <= column < matrix.width

  (not is_free(matrix, unknown) or value == whole(0)) and every row in 0..matrix.height() {
    if lead(matrix, row) == unknown { value == matrix.at(row, column) }
  }
}

spec fn is_read_from(matrix: Matrix, column: Int, values: [Rational]) -> Bool {
  0 <= column < matrix.width
    and values.size == matrix.unknowns()
    and every unknown in 0..values.size { is_entry_for(matrix, column, unknown, values[unknown]) }
}

proof fn contradiction_has_no_solution(matrix: Matrix, row: Int) {
  require 0 <= row < matrix.height(), is_contradiction(matrix, row)
  claim every values: List<Rational> { not matrix.is_solved_by(values) } by {
    if values.size == matrix.unknowns() {
      zeros_add_up_to_zero(matrix, row, values, matrix.unknowns())
    }
  }
}

proof fn zeros_add_up_to_zero(matrix: Matrix, row: Int, values: [Rational], count: Int) {
  require 0 <= row < matrix.height(), 0 <= count <= matrix.width, count <= values.size
  require every column in 0..count { matrix.at(row, column) == whole(0) }
  claim matrix.total(row, values, count) == whole(0)

  if count == 0 { return }
  zeros_add_up_to_zero(matrix, row, values, count - 1)
  laws.zero_and_one(values[count - 1])
}

proof fn contradiction_rules_out(system: Matrix, stage: Matrix) {
  require are_equivalent(system, stage), has_contradiction(stage)
  claim has_no_solution(system)

  if contradiction_in(stage) is some(row) { contradiction_has_no_solution(stage, row) }
  prove every values: List<Rational> { not system.is_solved_by(values) } by {
    solutions_are_kept(system, stage, values)
  }
}

proof fn has_a_solution(system: Matrix, reduced: Matrix) {
  require are_equivalent(system, reduced), is_reduced(reduced), not has_contradiction(reduced)
  claim not has_no_solution(system)

  point = right_sides(reduced, reduced.unknowns())
  last_column_solves(reduced, point)
  solutions_are_kept(system, reduced, point)
}

// What `read_column` finds in the last column, for the first `count` unknowns.
spec fn right_sides(reduced: Matrix, count: Int) -> List<Rational> {
  require is_reduced(reduced), 0 <= count <= reduced.unknowns()
  claim result.size == count
  claim every unknown in 0..count {
    is_entry_for(reduced, reduced.unknowns(), unknown, result[unknown])
  }

  if count == 0 { return [] }
  entry = match row_that_leads_in(reduced, count - 1) {
    some(row) => reduced.at(row, reduced.unknowns())
    none => whole(0)
  }

  right_sides(reduced, count - 1) + [entry]
}

proof fn last_column_solves(reduced: Matrix, values: [Rational]) {
  spec last = reduced.unknowns()

  require is_reduced(reduced), is_free(reduced, last), is_read_from(reduced, last, values)

  claim reduced.is_solved_by(values)

  prove every row in 0..reduced.height() {
    reduced.total(row, values, last) == reduced.at(row, last)
  } by {
    echelon.only_the_lead_counts(reduced, row, values, last)
  }
}

proof fn free_variables_decide(reduced: Matrix, directions: [Direction]) {
  require is_reduced(reduced), lists_free_columns(reduced, directions, reduced.unknowns())
  claim is_decided_by(reduced, directions)

  prove every a: List<Rational> {
    every b: List<Rational> {
      if reduced.is_solved_by(a)
          and reduced.is_solved_by(b)
          and agree_where_free(a, b, directions) {
        a == b
      }
    }
  } by {
    solutions_are_equal(reduced, a, b)
  }
}

proof fn solutions_are_equal(reduced: Matrix, a: [Rational], b: [Rational]) {
  require is_reduced(reduced), reduced.is_solved_by(a), reduced.is_solved_by(b)
  require every column in 0..a.size {
    if is_free(reduced, column) { a[column] == b[column] }
  }

  claim a == b

  prove every row in 0..reduced.height() {
    if lead(reduced, row) < a.size { a[lead(reduced, row)] == b[lead(reduced, row)] }
  } by {
    totals_differ_only_by_lead(reduced, row, a, b, a.size)
  }
}

proof fn totals_differ_only_by_lead(
  reduced: Matrix,
  row: Int,
  a: [Rational],
  b: [Rational],
  count: Int,
) {
  require is_reduced(reduced), 0 <= row < reduced.height()
  require 0 <= count <= a.size, a.size == b.size, a.size <= reduced.width
  require every column in 0..a.size {
    if is_free(reduced, column) { a[column] == b[column] }
  }

  spec first = lead(reduced, row)
  claim (reduced.total(row, a, count) == reduced.total(row, b, count))
    == (count <= first or a[first] == b[first])

  if count == 0 { return }
  last = count - 1
  totals_differ_only_by_lead(reduced, row, a, b, last)
  laws.zero_and_one(a[last])
  laws.zero_and_one(b[last])
  term = reduced.at(row, last).times(a[last])
  laws.plus_cancels(reduced.total(row, a, last), reduced.total(row, b, last), term)
  if last == first { echelon.only_the_lead_counts(reduced, row, a, last) }
}

spec fn is_direction(reduced: Matrix, free: Int, entries: [Rational], values: [Rational]) -> Bool {
  is_reduced(reduced)
    and free < reduced.unknowns()
    and is_free(reduced, free)
    and is_read_from(reduced, free, entries)
    and values.size == reduced.width
    and values[entries.size] == whole(0)
    and every i in 0..entries.size {
      values[i] == if i == free { whole(1) } else { entries[i].times(whole(-1)) }
    }
}

proof fn direction_is_sent_to_zero(
  reduced: Matrix,
  free: Int,
  entries: [Rational],
  values: [Rational],
) {
  require is_direction(reduced, free, entries, values)
  claim reduced.sends_to_zero(values)

  prove every row in 0..reduced.height() {
    reduced.total(row, values, reduced.width) == whole(0)
  } by {
    free_term_cancels_lead(reduced, free, entries, values, row, reduced.width)
  }
}

// Along a direction, a row has at most two terms that aren't zero, and they cancel.
proof fn free_term_cancels_lead(
  reduced: Matrix,
  free: Int,
  entries: [Rational],
  values: [Rational],
  row: Int,
  count: Int,
) {
  require is_direction(reduced, free, entries, values)
  require 0 <= row < reduced.height(), 0 <= count <= reduced.width

  spec entry = reduced.at(row, free)
  claim reduced.total(row, values, count)
    == if lead(reduced, row) < count <= free { entry.times(whole(-1)) } else { whole(0) }

  if count == 0 { return }
  last = count - 1
  free_term_cancels_lead(reduced, free, entries, values, row, last)
  laws.zero_and_one(whole(-1))
  laws.zero_and_one(values[last])
  laws.zero_and_one(reduced.at(row, last))
  laws.zero_and_one(reduced.total(row, values, last))
  laws.zero_difference(entry, entry)
  laws.commutative(entry, entry.times(whole(-1)))
}
