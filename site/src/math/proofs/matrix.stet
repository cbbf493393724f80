// Why a legal move keeps a matrix's solutions, and can be undone.
part of matrix

// A move does to the rows' totals just what it does to their entries.
pub proof fn totals_follow_move(
  before: Matrix,
  move: Move,
  after: Matrix,
  row: Int,
  values: [Rational],
  count: Int,
) {
  require is_move(before, move, after)
  require 0 <= row < before.height(), 0 <= count <= before.width, count <= values.size
  claim after.total(row, values, count) == match move {
    :swap(first, second) if row == first => before.total(second, values, count)
    :swap(first, second) if row == second => before.total(first, values, count)
    :scale(target, factor) if row == target =>
      factor.value().times(before.total(row, values, count))
    :add(source, target, factor) if row == target => before.total(row, values, count)
      .plus(factor.value().times(before.total(source, values, count)))
    :combine(source, target, own_factor, factor) if row == target => own_factor.value()
      .times(before.total(row, values, count))
      .plus(factor.value().times(before.total(source, values, count)))
    else => before.total(row, values, count)
  }

  (own, multiple) = (own_multiple_of(move), multiple_of(move))
  if count == 0 {
    laws.zero_and_one(own)
    laws.zero_and_one(multiple)
    laws.zero_and_one(whole(0))
  } else {
    (last, source) = (count - 1, move.source())
    totals_follow_move(before, move, after, row, values, last)
    (sum, entry) = (before.total(source, values, last), before.at(source, last))
    laws.term_scales(multiple, sum, entry, values[last])
    (own_sum, own_entry) = (before.total(row, values, last), before.at(row, last))
    laws.term_scales(own, own_sum, own_entry, values[last])
    laws.zero_and_one(own_sum)
    laws.zero_and_one(own_entry)
    laws.terms_add(
      own.times(own_sum),
      own.times(own_entry),
      multiple.times(sum),
      multiple.times(entry),
      values[last],
    )
  }
}

pub spec fn multiple_of(move: Move) -> Rational {
  match move {
    :swap(_, _) => whole(1)
    :scale(_, factor) | :add(_, _, factor) | :combine(_, _, _, factor) => factor.value()
  }
}

// What a row is multiplied by before another is added to it.
pub spec fn own_multiple_of(move: Move) -> Rational {
  if move is :combine(_, _, own_factor, _) { own_factor.value() } else { whole(1) }
}

proof fn move_gives_equivalent(before: Matrix, move: Move, after: Matrix) {
  require is_move(before, move, after)
  claim are_equivalent(before, after)

  prove every values: List<Rational> {
    before.sends_to_zero(values) == after.sends_to_zero(values)
  } by {
    move_keeps_null_space(before, move, after, values)
  }
}

proof fn move_keeps_null_space(before: Matrix, move: Move, after: Matrix, values: [Rational]) {
  require is_move(before, move, after)
  claim before.sends_to_zero(values) == after.sends_to_zero(values)

  width = before.width
  if values.size != width { return }
  totals_follow_move(before, move, after, move.source(), values, width)
  totals_follow_move(before, move, after, move.target(), values, width)
  prove every row in 0..before.height() {
    if row != move.source() and row != move.target() {
      after.total(row, values, width) == before.total(row, values, width)
    }
  }

  // This is where a factor of zero would break the proof.
  laws.zero_product(multiple_of(move), before.total(move.source(), values, width))
  laws.zero_product(own_multiple_of(move), before.total(move.target(), values, width))
  laws.zero_and_one(before.total(move.target(), values, width))
  laws.zero_and_one(own_multiple_of(move).times(before.total(move.target(), values, width)))
}

pub proof fn inverse_leads_back(before: Matrix, move: Move, after: Matrix, inverse: Move) {
  require is_move(before, move, after), inverse.undoes(move)
  claim is_move(after, inverse, before)

  (factor, back) = (multiple_of(move), multiple_of(inverse))
  (source, target) = (move.source(), move.target())
  laws.zero_product(back, factor)
  laws.zero_product(factor, whole(-1))
  if move is :scale(_, _) {
    prove every column in 0..before.width {
      before.at(target, column) == back.times(after.at(target, column))
    } by {
      laws.times_is_associative(back, factor, before.at(target, column))
      laws.zero_and_one(before.at(target, column))
    }
  }

  if move is :add(_, _, _) {
    prove every column in 0..before.width {
      before.at(target, column)
        == after.at(target, column).plus(back.times(after.at(source, column)))
    } by {
      laws.multiple_cancels(before.at(target, column), factor, before.at(source, column))
    }
  }

  if move is :combine(_, _, _, _) {
    (own, own_back) = (own_multiple_of(move), own_multiple_of(inverse))
    laws.zero_product(own_back, own)
    laws.zero_product(own_back, factor)
    laws.zero_product(own_back.times(factor), whole(-1))
    prove every column in 0..before.width {
      before.at(target, column)
        == own_back.times(after.at(target, column)).plus(back.times(after.at(source, column)))
    } by {
      laws.combination_cancels(
        own_back,
        own,
        before.at(target, column),
        factor,
        before.at(source, column),
      )
    }
  }
}

// Giving the last column the value -1 moves each right-hand side over to the left.
proof fn solution_is_sent_to_zero(matrix: Matrix, values: [Rational]) {
  claim matrix.is_solved_by(values) == matrix.sends_to_zero(values + [whole(-1)])

  (last, extended) = (matrix.unknowns(), values + [whole(-1)])
  if values.size != last { return }
  prove every row in 0..matrix.height() {
    (matrix.total(row, extended, matrix.width) == whole(0))
      == (matrix.total(row, values, last) == matrix.at(row, last))
  } by {
    laws.zero_difference(matrix.total(row, values, last), matrix.at(row, last))
  }
}
