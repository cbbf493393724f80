// The four row operations, and which of them are legal. Rows are counted from 0.
import ./fraction { Fraction }
import ./rational { whole }

// A Combine multiplies its target by `own_factor`, and adds `factor` times its source.
pub type Move =
  | swap(first: Size, second: Size)
  | scale(row: Size, factor: Fraction)
  | add(source: Size, target: Size, factor: Fraction)
  | combine(source: Size, target: Size, own_factor: Fraction, factor: Fraction)

pub type Refusal = no_such_row | same_row | zero_own_factor | zero_factor

pub spec fn Move.is_legal(self, height: Int) -> Bool {
  match self {
    :swap(first, second) => first < height and second < height and first != second
    :scale(row, factor) => row < height and not factor.is_zero()
    :add(source, target, factor) =>
      source < height and target < height and source != target and not factor.is_zero()
    :combine(source, target, own_factor, factor) => source < height
      and target < height
      and source != target
      and not own_factor.is_zero()
      and not factor.is_zero()
  }
}

// Says why this move can't be made on a matrix that has `height` rows.
pub fn Move.refusal(self, height: Size) -> Refusal? {
  claim (result is none) == @is_legal(height)

  if max(@source(), @target()) >= height { return :no_such_row }

  // Adding -1 times a row to itself would be a back door to multiplying it by zero.
  if self is not :scale(_, _) and @source() == @target() { return :same_row }
  match self {
    :combine(_, _, own_factor, _) if own_factor.is_zero() => :zero_own_factor
    :scale(_, factor) | :add(_, _, factor) | :combine(_, _, _, factor) if factor.is_zero() =>
      :zero_factor
    else => none
  }
}

// Some moves can be written in two ways, and this is the same for both.
pub fn Move.plainest(self) -> Move {
  match self {
    :swap(first, second) if first > second => :swap(second, first)
    :combine(source, target, own_factor, factor) if own_factor.is_one() =>
      :add(source, target, factor)
    else => self
  }
}

pub proof fn same_moves(row: Size, other: Size, one: Fraction, factor: Fraction) {
  require one.value() == whole(1)
  claim Move.swap(row, other).plainest() == Move.swap(other, row).plainest()
  claim Move.combine(row, other, one, factor).plainest() == Move.add(row, other, factor).plainest()
}

// The move that undoes this one.
pub fn Move.inverse(self) -> Move {
  proved require if self is :scale(_, factor) | :combine(_, _, factor, _) { not factor.is_zero() }
  claim result.undoes(self)

  match self {
    :swap(_, _) => self
    :scale(row, factor) => :scale(row, factor.reciprocal())
    :add(source, target, factor) => :add(source, target, factor.negated())
    :combine(source, target, own_factor, factor) => {
      back = own_factor.reciprocal()
      :combine(source, target, back, back.times(factor).negated())
    }
  }
}

pub spec fn Move.undoes(self, move: Move) -> Bool {
  match move {
    :swap(_, _) => self == move
    :scale(row, factor) =>
      self is :scale(same, back) and same == row and back.value().times(factor.value()) == whole(1)
    :add(source, target, factor) => self is :add(from, onto, back)
      and from == source
      and onto == target
      and back.value() == factor.value().times(whole(-1))
    :combine(source, target, own_factor, factor) => self is :combine(from, onto, own_back, back)
      and from == source
      and onto == target
      and own_back.value().times(own_factor.value()) == whole(1)
      and back.value() == own_back.value().times(factor.value()).times(whole(-1))
  }
}

// The row that the move reads from.
pub fn Move.source(self) -> Size {
  match self {
    :swap(row, _) | :scale(row, _) | :add(row, _, _) | :combine(row, _, _, _) => row
  }
}

// The row that the move writes to. A swap writes to its source as well.
pub fn Move.target(self) -> Size {
  match self {
    :swap(_, row) | :scale(row, _) | :add(_, row, _) | :combine(_, row, _, _) => row
  }
}

pub fn Move.changes(self, row: Int) -> Bool {
  row == @target() or (self is :swap(_, _) and row == @source())
}
