// Gauss-Jordan elimination. It looks only at the matrix in front of it, and makes no move that's
// not needed, so it can carry on from wherever a student stops.
import ./echelon { agree_before, is_lone_one, is_reduced, lead }
import ./laws
import ./matrix { Cell, Matrix }
import ./rational { whole }
import ./route { Route }

part proofs/method

// The last column is treated like the others. Otherwise an impossible system could end at 0 = 2 by
// one route, and at 0 = 5 by another.
pub fn finish(edit route: Route) {
  claim is_reduced(route.end())
  claim route.continues(old route)
  claim terminates
  claim never panics except ["deep recursion"]  // Stet's big integers are recursive.

  carry_on(edit route, none)
}

// The method's own route from this matrix.
pub fn reduce(start: Matrix) -> Route {
  claim result.start() == start and is_reduced(result.end())

  var route = Route(start)
  finish(edit route)
  route
}

// Works a column at a time, until the route has `enough` steps or there's nothing left to do.
pub fn carry_on(edit route: Route, enough: Size?) {
  claim is_reduced(route.end()) or (enough is some(count) and route.steps.size >= count)
  claim route.continues(old route)

  var rank: Size = 0
  width = route.end().width
  for column in 0..width {
    invariant route.continues(old route) and is_reduced_before(route.end(), column, rank)

    if enough is some(count) and route.steps.size >= count { return }
    spec before = route.end()
    if choose_row(route.end(), rank, column) is some(chosen) {
      pivot = Cell { row: rank, column }
      bring_up(edit route, pivot, chosen)
      make_one(edit route, pivot)
      clear_column(edit route, pivot)
      proof pivot_column_is_reduced(before, route.end(), column, rank)
      rank += 1
    }
  }
}

// Prefers a row that already has a 1, as a person would, since that puts off fractions.
fn choose_row(matrix: Matrix, from: Size, column: Size) -> Size? {
  proved require column < matrix.width
  claim match result {
    some(row) => from <= row < matrix.height() and matrix.at(row, column) != whole(0)
    none => every row in from..matrix.height() { matrix.at(row, column) == whole(0) }
  }

  for row in from..matrix.height() {
    if matrix.rows[row][column].is_one() { return row }
  }

  for row in from..matrix.height() {
    if not matrix.rows[row][column].is_zero() { return row }
  }

  none
}

fn bring_up(edit route: Route, pivot: Cell, chosen: Size) {
  proved require is_next(route.end(), pivot) and pivot.row <= chosen < route.end().height()
  claim keeps_earlier_work(old route, route, pivot)
  claim route.end().at(pivot.row, pivot.column) == (old route).end().at(chosen, pivot.column)

  if chosen != pivot.row { route.push(:swap(pivot.row, chosen), :method(pivot)) }
}

fn make_one(edit route: Route, pivot: Cell) {
  proved require is_next(route.end(), pivot) and route.end().at(pivot.row, pivot.column) != whole(0)
  claim keeps_earlier_work(old route, route, pivot)
  claim route.end().at(pivot.row, pivot.column) == whole(1)

  entry = route.end().rows[pivot.row][pivot.column]
  if entry.is_one() { return }
  factor = entry.reciprocal()
  proof laws.zero_and_one(factor.value())
  route.push(:scale(pivot.row, factor), :method(pivot))
}

fn clear_column(edit route: Route, pivot: Cell) {
  proved require is_next(route.end(), pivot) and route.end().at(pivot.row, pivot.column) == whole(1)
  claim keeps_earlier_work(old route, route, pivot)
  claim is_lone_one(route.end(), pivot.row, pivot.column)

  height = route.end().height()
  for row in 0..height {
    invariant keeps_earlier_work(old route, route, pivot)
    invariant route.end().at(pivot.row, pivot.column) == whole(1)
    invariant every above in 0..row {
      above == pivot.row or route.end().at(above, pivot.column) == whole(0)
    }

    if row != pivot.row { clear_entry(edit route, pivot, row) }
  }
}

fn clear_entry(edit route: Route, pivot: Cell, row: Size) {
  proved require is_next(route.end(), pivot) and route.end().at(pivot.row, pivot.column) == whole(1)
  proved require row < route.end().height() and row != pivot.row
  claim keeps_earlier_work(old route, route, pivot)
  claim every other in 0..route.end().height() {
    route.end().at(other, pivot.column)
      == if other == row { whole(0) } else { (old route).end().at(other, pivot.column) }
  }

  entry = route.end().rows[row][pivot.column]
  if entry.is_zero() { return }
  proof laws.negation_cancels(entry.value())
  route.push(:add(pivot.row, row, entry.negated()), :method(pivot))
}
