// Finds legal moves that lead from one matrix to another.
import ./echelon { reduced_form_is_unique }
import ./fraction { Fraction }
import ./matrix { Matrix, Row, added, are_equivalent, are_same_size, scaled }
import ./method { reduce }
import ./move { Move }
import ./route { Route, leads_to }
import ./trace { is_product, product_follows_move, recipes, reduced_recipes_change_nothing }

// Moves are filled in where the two matrices don't show which ones the student made.
pub data Bridge { route: Route, is_filled_in: Bool }

pub fn bridge_between(from: Matrix, to: Matrix) -> Bridge? {
  proved require are_same_size(from, to)
  claim (result is not none) == leads_to(from, to)
  claim if result is some(found) {
    found.route.start() == from and found.route.end() == to and found.route.is_by_student()
  }

  // Swapping two rows that are multiples of each other could also be taken for two multiplications.
  swapped = by_swaps(from, to)
  if swapped.end() == to and swapped.steps.size <= 1 {
    return Bridge { route: swapped, is_filled_in: false }
  }

  rewritten = row_by_row(from, to)
  if rewritten.end() == to { return Bridge { route: rewritten, is_filled_in: false } }
  if swapped.end() == to { return Bridge { route: swapped, is_filled_in: true } }
  Bridge { route: shortened(try by_reducing(from, to)), is_filled_in: true }
}

// Swaps each row into its place, as far as that can be done. A row that's in place stays there.
fn by_swaps(from: Matrix, to: Matrix) -> Route {
  proved require are_same_size(from, to)
  claim result.start() == from and result.is_by_student()

  var route = Route(from)
  for place, wanted in to.rows {
    for below in place + 1..to.height() {
      rows = route.end().rows
      if rows[place] != wanted and rows[below] == wanted and to.rows[below] != wanted {
        route.push(:swap(place, below), :student)
      }
    }
  }

  route
}

// Makes each changed row that takes just one move, top row first.
fn row_by_row(from: Matrix, to: Matrix) -> Route {
  proved require are_same_size(from, to)
  claim result.start() == from and result.is_by_student()

  var route = Route(from)
  for row in 0..from.height() {
    if move_for_row(from, to, row) is some(move) { route.push(move, :student) }
  }

  route
}

fn move_for_row(from: Matrix, to: Matrix, row: Size) -> Move? {
  proved require are_same_size(from, to) and row < from.height()
  claim if result is some(move) { move.is_legal(from.height()) }

  (was, now) = (from.rows[row], to.rows[row])
  if was == now { return none }
  if factor_between(was, now) is some(factor) { return :scale(row, factor) }
  gain = added(now, scaled(was, Fraction(-1)))
  for source, entries in from.rows {
    if entries == to.rows[source] and factor_between(entries, gain) is some(factor) {
      return :add(source, row, factor)
    }
  }

  // An Add from any row is preferred, even to a Combine with a row above that one.
  for source, entries in from.rows {
    if entries == to.rows[source]
        and factors_to_make(now, was, entries) is some((own_factor, factor)) {
      return :combine(source, row, own_factor, factor)
    }
  }

  none
}

// The multiples of `own` and `other` that add up to `sum`. It finds none if one of those rows is a
// multiple of the other, but then a Multiply or an Add makes whatever they could.
fn factors_to_make(sum: [Fraction], own: [Fraction], other: [Fraction]) -> (Fraction, Fraction)? {
  proved require sum.size == own.size and own.size == other.size
  claim if result is some((own_factor, factor)) {
    not own_factor.is_zero() and not factor.is_zero()
  }

  // With `other` cleared out of both, what's left of the sum is a multiple of what's left of `own`.
  own_factor = try factor_between(try cleared_by(own, other), try cleared_by(sum, other))
  (own_factor, try factor_between(other, added(sum, scaled(own, own_factor.negated()))))
}

// Takes away the multiple of `other` that leaves a zero where `other` leads, unless it's all zeros.
fn cleared_by(row: [Fraction], other: [Fraction]) -> Row? {
  proved require row.size == other.size

  column = try other.find_where(entry => not entry.is_zero())
  added(row, scaled(other, row[column].factor_to_clear(other[column])))
}

fn factor_between(row: [Fraction], multiple: [Fraction]) -> Fraction? {
  claim if result is some(factor) { not factor.is_zero() }

  column = try row.find_where(entry => not entry.is_zero())
  factor = multiple[column].times(row[column].reciprocal())
  if not factor.is_zero() and scaled(row, factor) == multiple { factor } else { none }
}

// Goes down to the reduced matrix, and back up the way that the other matrix came down.
fn by_reducing(from: Matrix, to: Matrix) -> Route? {
  claim match result {
    some(route) => route.start() == from and route.end() == to
    none => not leads_to(from, to)
  }

  var route = reduce(from)
  other = reduce(to)
  proof if are_equivalent(from, to) { reduced_form_is_unique(route.end(), other.end()) }
  if route.end() != other.end() { return none }
  route.append(other.reversed())
  route
}

// That way round takes dozens of moves even where just two rows have changed. But the moves that
// reduce a route's recipes also lead from its end to its start, and leave most other rows alone.
fn shortened(long: Route) -> Route {
  claim result.start() == long.start() and result.end() == long.end() and result.is_by_student()

  unmixing = reduce(recipes(long, long.steps.size))
  var back = Route(long.end())
  for i, step in unmixing.steps {
    // The recipes, as far as they've been reduced, make the matrix that the way back has reached.
    invariant back.start() == long.end()
      and is_product(unmixing.matrices[i], long.start(), back.end())

    spec before = back.end()
    back.push(step.move, :student)
    proof product_follows_move(
      step.move,
      unmixing.matrices[i],
      unmixing.matrices[i + 1],
      long.start(),
      before,
      back.end(),
    )
  }

  proof reduced_recipes_change_nothing(unmixing, long.start(), back.end())
  back.reversed()
}
