// Explains a move in words, and works it out line by line.
import ../math/fraction { Fraction }
import ../math/matrix { Cell, Matrix, Row, scaled }
import ../math/move { Move }
import ../math/rational { Rational, whole }
import ../math/route
import ./notation { Term, number_text, row_name, terms, unknown_names }

pub fn describe(move: Move) -> Text {
  match move {
    :swap(first, second) => "Swap rows {first + 1} and {second + 1}."
    :scale(row, factor) => "Multiply row {row + 1} by {number_text(factor)}."
    :add(source, target, factor) => if factor.is_negative() {
      "Subtract {amount_of(source, factor)} from row {target + 1}."
    } else {
      "Add {amount_of(source, factor)} to row {target + 1}."
    }
    :combine(source, target, own_factor, factor) => {
      verb = if factor.is_negative() { "subtract" } else { "add" }
      "Multiply row {target + 1} by {number_text(own_factor)}, and {verb} {amount_of(source, factor)}."
    }
  }
}

// Such as "3 times row 1". The verb before it gives the sign.
fn amount_of(row: Size, factor: Fraction) -> Text {
  if factor.abs().is_one() { "row {row + 1}" } else { "{factor.abs()} times row {row + 1}" }
}

// Why the method makes this move on the matrix `before`.
pub fn reason(before: Matrix, move: Move, pivot: Cell) -> Text {
  names = unknown_names(before.unknowns())
  column = "the {names.get(pivot.column) else "last"} column"
  entry = before.rows[move.target()][pivot.column]
  match move {
    :swap(_, _) if before.rows[pivot.row][pivot.column].is_zero() =>
      "A pivot can’t be 0, so the {number_text(entry)} in {column} comes up to do the job."
    :swap(_, _) => "There’s already a 1 in {column}, and that’s the easiest pivot to work with."
    :scale(_, _) => "The pivot in {column} is {number_text(entry)}, and this makes it 1."
    :add(_, _, _) => "The pivot clears the {number_text(entry)} from {column}."
    :combine(_, _, _, _) => panic("the method never combines rows")
  }
}

// One line of a calculation, such as "−3R₁" beside the equation that it stands for.
pub data Line { label: List<Term>, row: Row, is_result: Bool }

// A move that would be refused has no calculation.
pub fn calculation(before: Matrix, move: Move) -> List<Line> {
  claim result.is_empty() == not move.is_legal(before.height())
  claim if not result.is_empty() { works_out(before, move, result) }

  if move.refusal(before.height()) is not none { return [] }
  after = before.after(move)
  match move {
    :swap(first, second) => [new_row(after, first), new_row(after, second)]
    :scale(row, _) => [multiple(before, row, Fraction(1)), new_row(after, row)]
    :add(source, target, factor) => [
      multiple(before, target, Fraction(1)),
      multiple(before, source, factor),
      new_row(after, target),
    ]
    :combine(source, target, own_factor, factor) => [
      multiple(before, target, own_factor),
      multiple(before, source, factor),
      new_row(after, target),
    ]
  }
}

pub spec fn works_out(before: Matrix, move: Move, lines: [Line]) -> Bool {
  match move {
    :swap(first, second) => lines is [upper, lower]
      and before.rows.get(second) == upper.row
      and before.rows.get(first) == lower.row
    :scale(row, factor) => lines is [was, now]
      and was.has_factor(whole(1), before, row)
      and now.row.size == before.width
      and every column, entry in now.row {
        entry.value() == factor.value().times(before.at(row, column))
      }
    :add(source, target, factor) => lines is [was, extra, now]
      and was.has_factor(whole(1), before, target)
      and extra.has_factor(factor.value(), before, source)
      and now.row.size == before.width
      and every column, entry in now.row {
        entry.value() == before.at(target, column).plus(extra.row[column].value())
      }
    :combine(source, target, own_factor, factor) => lines is [own, extra, now]
      and own.has_factor(own_factor.value(), before, target)
      and extra.has_factor(factor.value(), before, source)
      and now.row.size == before.width
      and every column, entry in now.row {
        entry.value() == own.row[column].value().plus(extra.row[column].value())
      }
  }
}

pub spec fn Line.has_factor(self, factor: Rational, matrix: Matrix, row: Int) -> Bool {
  @is_multiple_of(matrix, row) and @label[0].coefficient() == factor
}

// The label is a number times this row's name, and the equation is that number times this row.
pub spec fn Line.is_multiple_of(self, matrix: Matrix, row: Int) -> Bool {
  0 <= row < matrix.height()
    and not @is_result
    and @row.size == matrix.width
    and @label is [term]
    and term.name == row_name(row)
    and term.coefficient() != whole(0)
    and every column, entry in @row {
      entry.value() == term.coefficient().times(matrix.at(row, column))
    }
}

// The last line is ruled off, and in each column it has the sum of the lines above it.
pub spec fn add_up(lines: [Line]) -> Bool {
  total = lines.last() else return false
  total.is_result and every column, entry in total.row {
    entry.value() == column_sum(lines[..lines.size - 1], column)
  }
}

pub spec fn column_sum(lines: [Line], column: Int) -> Rational {
  last = lines.last() else return whole(0)
  column_sum(lines[..lines.size - 1], column).plus(last.row.get(column)?.value() else whole(0))
}

pub fn multiple(before: Matrix, row: Size, factor: Fraction) -> Line {
  proved require row < before.height() and not factor.is_zero()
  claim result.has_factor(factor.value(), before, row)

  Line {
    label: terms([factor], [row_name(row)]),
    row: scaled(before.rows[row], factor),
    is_result: false,
  }
}

fn new_row(after: Matrix, row: Size) -> Line {
  Line {
    label: terms([Fraction(1)], ["new {row_name(row)}"]),
    row: after.rows[row],
    is_result: true,
  }
}
