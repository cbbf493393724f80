// An augmented matrix. Each row is an equation, and its last entry is the right-hand side.
import ./fraction { Fraction }
import ./laws
import ./move { Move }
import ./rational { Rational, whole }

part proofs/matrix

pub type Row = List<Fraction>

pub data Matrix { width: Size, rows: List<Row> }
  where width > 0 and rows.size > 0 and every row in rows { row.size == width }

// The place of one entry.
pub data Cell { row: Size, column: Size }

pub fn Matrix.height(self) -> Size { @rows.size }

// This is also the column of the right-hand sides.
pub fn Matrix.unknowns(self) -> Size { @width - 1 }

pub fn Matrix.after(self, move: Move) -> Matrix {
  proved require move.is_legal(@height())
  claim is_move(self, move, result)
  claim are_equivalent(self, result)

  var rows = @rows
  match move {
    :swap(first, second) => rows.swap(first, second)
    :scale(row, factor) => rows[row] = scaled(@rows[row], factor)
    :add(source, target, factor) =>
      rows[target] = added(@rows[target], scaled(@rows[source], factor))
    :combine(source, target, own_factor, factor) =>
      rows[target] = added(scaled(@rows[target], own_factor), scaled(@rows[source], factor))
  }

  next = Matrix { width: @width, rows }
  proof move_gives_equivalent(self, move, next)
  next
}

pub fn scaled(row: [Fraction], factor: Fraction) -> Row {
  claim result.size == row.size
  claim every i in 0..row.size { result[i].value() == factor.value().times(row[i].value()) }

  row.map(entry => factor.times(entry))
}

pub fn added(a: [Fraction], b: [Fraction]) -> Row {
  proved require a.size == b.size
  claim result.size == a.size
  claim every i in 0..a.size { result[i].value() == a[i].value().plus(b[i].value()) }

  List.filled_by(a.size, i => a[i].plus(b[i]))
}

pub spec fn Matrix.at(self, row: Int, column: Int) -> Rational {
  opaque

  require 0 <= row < @height(), 0 <= column < @width

  @rows[row][column].value()
}

// What a row operation means, entry by entry.
pub spec fn is_move(before: Matrix, move: Move, after: Matrix) -> Bool {
  move.is_legal(before.height())
    and are_same_size(before, after)
    and every row in 0..before.height() {
      every column in 0..before.width {
        after.at(row, column) == match move {
          :swap(first, second) if row == first => before.at(second, column)
          :swap(first, second) if row == second => before.at(first, column)
          :scale(target, factor) if row == target => factor.value().times(before.at(row, column))
          :add(source, target, factor) if row == target =>
            before.at(row, column).plus(factor.value().times(before.at(source, column)))
          :combine(source, target, own_factor, factor) if row == target => own_factor.value()
            .times(before.at(row, column))
            .plus(factor.value().times(before.at(source, column)))
          else => before.at(row, column)
        }
      }
    }
}

pub spec fn are_same_size(a: Matrix, b: Matrix) -> Bool {
  a.width == b.width and a.height() == b.height()
}

// The sum of a row's first `count` entries, each multiplied by the value for its column.
pub spec fn Matrix.total(self, row: Int, values: [Rational], count: Int) -> Rational {
  require 0 <= row < @height(), 0 <= count <= @width, count <= values.size

  if count == 0 { return whole(0) }
  @total(row, values, count - 1).plus(@at(row, count - 1).times(values[count - 1]))
}

// Whether these values for the unknowns make every equation true.
pub spec fn Matrix.is_solved_by(self, values: [Rational]) -> Bool {
  values.size == @unknowns()
    and every row in 0..@height() { @total(row, values, @unknowns()) == @at(row, @unknowns()) }
}

// Whether `values` is in the null space of the whole matrix, with its last column.
pub spec fn Matrix.sends_to_zero(self, values: [Rational]) -> Bool {
  values.size == @width and every row in 0..@height() { @total(row, values, @width) == whole(0) }
}

// This says more than that the solutions are the same, which is true of any two impossible systems.
pub spec fn are_equivalent(a: Matrix, b: Matrix) -> Bool {
  are_same_size(a, b)
    and every values: List<Rational> { a.sends_to_zero(values) == b.sends_to_zero(values) }
}

// So no move ever gains or loses a solution.
pub proof fn solutions_are_kept(a: Matrix, b: Matrix, values: [Rational]) {
  require are_equivalent(a, b)
  claim a.is_solved_by(values) == b.is_solved_by(values)

  // For either matrix, a solution is a vector in the null space that they share.
  solution_is_sent_to_zero(a, values)
  solution_is_sent_to_zero(b, values)
}
