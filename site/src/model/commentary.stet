// Explains a move in words, and works it out line by line.
import ../math/fraction { Fraction }
import ../math/matrix { Matrix, Row, scaled }
import ../math/move { Move }
import ../math/route { Pivot }
import ./notation { Term, number_text, row_name, terms, unknown_names }

pub fn describe(move: Move) -> Text {
  match move {
    :swap(first, second) => "Swap rows {first + 1} and {second + 1}."
    :scale(row, factor) => "Multiply row {row + 1} by {number_text(factor)}."
    :add(source, target, factor) => {
      times = if factor.abs().is_one() { "" } else { "{factor.abs()} times " }
      if factor.is_negative() {
        "Subtract {times}row {source + 1} from row {target + 1}."
      } else {
        "Add {times}row {source + 1} to row {target + 1}."
      }
    }
  }
}

// Why the method makes this move on the matrix `before`.
pub fn reason(before: Matrix, move: Move, pivot: Pivot) -> Text {
  names = unknown_names(before.unknowns())
  column = "the {names.get(pivot.column) else "last"} column"
  entry = before.rows[move.target()][pivot.column]
  match move {
    :swap(_, _) if before.rows[pivot.row][pivot.column].is_zero() =>
      "A pivot can’t be 0, so the {number_text(entry)} in {column} comes up to do the job."
    :swap(_, _) => "There’s already a 1 in {column}, and that’s the easiest pivot to work with."
    :scale(_, _) => "The pivot in {column} is {number_text(entry)}, and this makes it 1."
    :add(_, _, _) => "The pivot clears the {number_text(entry)} from {column}."
  }
}

// One line of a move's working, such as "−3R₁" beside the equation that it stands for.
pub data Line { label: List<Term>, row: Row, is_result: Bool }

// A move that would be refused has no working.
pub fn working(before: Matrix, move: Move) -> List<Line> {
  if move.refusal(before.height()) is not none { return [] }
  after = before.after(move)
  match move {
    :swap(first, second) => [new_row(after, first), new_row(after, second)]
    :scale(row, _) => [multiple(before, row, Fraction(1)), new_row(after, row)]
    :add(source, target, factor) => [
      multiple(before, target, Fraction(1)),
      multiple(before, source, factor),
      new_row(after, target),
    ]
  }
}

pub fn multiple(before: Matrix, row: Size, factor: Fraction) -> Line {
  Line {
    label: terms([factor], [row_name(row)]),
    row: scaled(before.rows[row], factor),
    is_result: false,
  }
}

fn new_row(after: Matrix, row: Size) -> Line {
  Line {
    label: terms([Fraction(1)], ["new {row_name(row)}"]),
    row: after.rows[row],
    is_result: true,
  }
}
