// Why moves don't change which rows can be made from a matrix, and how a reduced one shows them.
part of span

proof fn route_keeps_combinations(route: Route, count: Int, row: [Rational]) {
  require 0 <= count <= route.steps.size
  claim is_combination(row, route.matrices[count]) == is_combination(row, route.start())

  if count == 0 { return }
  (before, move, after) =
    (route.matrices[count - 1], route.steps[count - 1].move, route.matrices[count])
  route_keeps_combinations(route, count - 1, row)
  move_keeps_combinations(before, move, after, row)
}

proof fn move_keeps_combinations(before: Matrix, move: Move, after: Matrix, row: [Rational]) {
  require is_move(before, move, after)
  claim is_combination(row, after) == is_combination(row, before)

  prove every weights: List<Rational> {
    if is_made_by(row, after, weights) { is_combination(row, before) }
  } by {
    is_made_earlier(before, move, after, row, weights)
  }

  prove every weights: List<Rational> {
    if is_made_by(row, before, weights) { is_combination(row, after) }
  } by {
    is_made_later(before, move, after, row, weights)
  }
}

proof fn is_made_earlier(
  before: Matrix,
  move: Move,
  after: Matrix,
  row: [Rational],
  weights: [Rational],
) {
  require is_move(before, move, after), is_made_by(row, after, weights)
  claim is_combination(row, before)

  height = before.height()
  earlier = reweighted(move, own_multiple_of(move), multiple_of(move), weights, height)
  prove every column in 0..before.width {
    weighted_sum(after, weights, column, height) == weighted_sum(before, earlier, column, height)
  } by {
    sums_follow_move(before, move, after, weights, earlier, column)
  }

  // These are the weights that the claim asks for.
  prove is_made_by(row, before, earlier)
}

proof fn is_made_later(
  before: Matrix,
  move: Move,
  after: Matrix,
  row: [Rational],
  weights: [Rational],
) {
  require is_move(before, move, after), is_made_by(row, before, weights)
  claim is_combination(row, after)

  (height, factor) = (before.height(), multiple_of(move))
  own_back = reciprocal(own_multiple_of(move))
  back = match move {
    :scale(_, _) => reciprocal(factor)
    :combine(_, _, _, _) => own_back.times(factor).times(whole(-1))
    else => factor.times(whole(-1))
  }

  later = reweighted(move, own_back, back, weights, height)
  (of_source, of_target) = (weights[move.source()], weights[move.target()])
  if move is :scale(_, _) {
    laws.times_is_associative(of_target, back, factor)
    laws.zero_and_one(of_target)
  } else if move is :combine(_, _, _, _) {
    laws.times_is_associative(of_target, own_back, own_multiple_of(move))
    laws.zero_and_one(of_target)
    laws.times_is_associative(of_target, own_back, factor)
    laws.multiple_cancels(of_source, back, of_target)
    laws.double_negation(own_back.times(factor))
  } else {
    laws.multiple_cancels(of_source, back, of_target)
    laws.double_negation(factor)
  }

  prove every column in 0..before.width {
    weighted_sum(after, later, column, height) == weighted_sum(before, weights, column, height)
  } by {
    sums_follow_move(before, move, after, later, weights, column)
  }

  prove is_made_by(row, after, later)
}

// The weight that a row needs before a move with these factors, to make what `weights` make after
// it.
spec fn earlier_weight(
  move: Move,
  own: Rational,
  factor: Rational,
  weights: [Rational],
  row: Int,
) -> Rational {
  require move.is_legal(weights.size), 0 <= row < weights.size

  match move {
    :swap(first, second) if row == first => weights[second]
    :swap(first, second) if row == second => weights[first]
    :scale(target, _) if row == target => weights[row].times(factor)
    :combine(_, target, _, _) if row == target => weights[row].times(own)
    :add(source, target, _) | :combine(source, target, _, _) if row == source =>
      weights[row].plus(weights[target].times(factor))
    else => weights[row]
  }
}

spec fn reweighted(
  move: Move,
  own: Rational,
  factor: Rational,
  weights: [Rational],
  count: Int,
) -> List<Rational> {
  require move.is_legal(weights.size), 0 <= count <= weights.size
  claim result.size == count
  claim every row in 0..count {
    result[row] == earlier_weight(move, own, factor, weights, row)
  }

  if count == 0 { return [] }
  reweighted(move, own, factor, weights, count - 1)
    + [earlier_weight(move, own, factor, weights, count - 1)]
}

spec fn term(matrix: Matrix, weights: [Rational], row: Int, column: Int) -> Rational {
  require 0 <= row < matrix.height(), row < weights.size, 0 <= column < matrix.width

  weights[row].times(matrix.at(row, column))
}

proof fn sums_follow_move(
  before: Matrix,
  move: Move,
  after: Matrix,
  weights: [Rational],
  earlier: [Rational],
  column: Int,
) {
  spec height = before.height()

  require is_move(before, move, after), 0 <= column < before.width
  require weights.size == height, earlier.size == height
  require every row in 0..height {
    earlier[row] == earlier_weight(move, own_multiple_of(move), multiple_of(move), weights, row)
  }

  claim weighted_sum(after, weights, column, height)
    == weighted_sum(before, earlier, column, height)

  (source, target) = (move.source(), move.target())
  (from, onto) = (before.at(source, column), before.at(target, column))
  if move is :scale(_, factor) {
    laws.times_is_associative(weights[target], factor.value(), onto)
    same_terms(after, weights, before, earlier, column, height)
    return
  }

  if move is :add(_, _, factor) {
    laws.multiple_changes_hands(weights[source], from, weights[target], onto, factor.value())
  }

  if move is :combine(_, _, own_factor, factor) {
    own = own_factor.value()
    laws.times_is_associative(weights[target], own, onto)
    laws.multiple_changes_hands(
      weights[source],
      from,
      weights[target],
      own.times(onto),
      factor.value(),
    )
  }

  laws.commutative(term(after, weights, source, column), term(after, weights, target, column))
  laws.commutative(term(before, earlier, source, column), term(before, earlier, target, column))
  two_terms_differ(
    after,
    weights,
    before,
    earlier,
    column,
    min(source, target),
    max(source, target),
    height,
  )
}

proof fn same_terms(a: Matrix, u: [Rational], b: Matrix, v: [Rational], column: Int, count: Int) {
  require are_same_size(a, b),
    0 <= column < a.width,
    0 <= count <= a.height(),
    count <= u.size,
    count <= v.size
  require every row in 0..count { term(a, u, row, column) == term(b, v, row, column) }
  claim weighted_sum(a, u, column, count) == weighted_sum(b, v, column, count)

  if count > 0 { same_terms(a, u, b, v, column, count - 1) }
}

// Two sums differ in just two terms, which have the same total. Between those, each sum lacks the
// second of them.
proof fn two_terms_differ(
  a: Matrix,
  u: [Rational],
  b: Matrix,
  v: [Rational],
  column: Int,
  first: Int,
  second: Int,
  count: Int,
) {
  require are_same_size(a, b), 0 <= column < a.width, u.size == a.height(), v.size == a.height()
  require 0 <= first < second < a.height(), first < count <= a.height()
  require every row in 0..a.height() {
    row == first or row == second or term(a, u, row, column) == term(b, v, row, column)
  }

  require term(a, u, first, column).plus(term(a, u, second, column))
    == term(b, v, first, column).plus(term(b, v, second, column))

  spec left = weighted_sum(a, u, column, count)
  spec right = weighted_sum(b, v, column, count)
  claim if count > second {
    left == right
  } else {
    left.plus(term(a, u, second, column)) == right.plus(term(b, v, second, column))
  }

  last = count - 1
  if last == first {
    same_terms(a, u, b, v, column, last)
  } else {
    two_terms_differ(a, u, b, v, column, first, second, last)
  }

  laws.regroups(
    weighted_sum(a, u, column, last),
    term(a, u, last, column),
    term(a, u, second, column),
  )
  laws.regroups(
    weighted_sum(b, v, column, last),
    term(b, v, last, column),
    term(b, v, second, column),
  )
}

// Each row of the matrix that has a pivot is weighted by what `row` has in that pivot's column.
spec fn are_read_off(weights: [Rational], row: [Rational], reduced: Matrix) -> Bool {
  weights.size == reduced.height()
    and row.size == reduced.width
    and every i in 0..reduced.height() {
      lead(reduced, i) == reduced.width or weights[i] == row[lead(reduced, i)]
    }
}

proof fn pivots_decide_weights(row: [Rational], reduced: Matrix, weights: [Rational]) {
  require is_reduced(reduced), are_read_off(weights, row, reduced)
  claim is_combination(row, reduced) == is_made_by(row, reduced, weights)

  prove every others: List<Rational> {
    if is_made_by(row, reduced, others) { is_made_by(row, reduced, weights) }
  } by {
    other_weights_agree(row, reduced, weights, others)
  }
}

proof fn other_weights_agree(
  row: [Rational],
  reduced: Matrix,
  weights: [Rational],
  others: [Rational],
) {
  require is_reduced(reduced), are_read_off(weights, row, reduced), is_made_by(row, reduced, others)
  claim is_made_by(row, reduced, weights)

  height = reduced.height()
  prove every column in 0..reduced.width {
    weighted_sum(reduced, weights, column, height) == weighted_sum(reduced, others, column, height)
  } by {
    prove every i in 0..height {
      term(reduced, weights, i, column) == term(reduced, others, i, column)
    } by {
      if lead(reduced, i) < reduced.width {
        lone_one_picks_its_weight(reduced, others, i, lead(reduced, i), height)
      }

      laws.zero_and_one(others[i])
    }

    same_terms(reduced, weights, reduced, others, column, height)
  }
}

proof fn lone_one_picks_its_weight(
  matrix: Matrix,
  weights: [Rational],
  row: Int,
  column: Int,
  count: Int,
) {
  require 0 <= column < matrix.width, is_lone_one(matrix, row, column)
  require 0 <= row, 0 <= count <= matrix.height(), count <= weights.size
  claim weighted_sum(matrix, weights, column, count)
    == if row < count { weights[row] } else { whole(0) }

  if count == 0 { return }
  lone_one_picks_its_weight(matrix, weights, row, column, count - 1)
  laws.zero_and_one(weights[count - 1])
  laws.zero_and_one(weighted_sum(matrix, weights, column, count - 1))
}
