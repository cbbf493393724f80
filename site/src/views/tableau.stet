// A matrix, with each row beside the equation that it stands for.
import ../math/matrix { Cell, Matrix }
import ../math/outcome { is_contradiction }
import ../math/route { Step }
import ../model/notation { row_name }
import ./symbols { Equation, Number, width_in_ems }

// The entries that a step of the method is about.
pub data Marks { pivot: Cell? = none, cleared: Cell? = none }

pub fn marks_after(step: Step?) -> Marks {
  some(Step { move, author: :method(pivot) }) = step else return Marks {}
  if move is :add(_, row, _) {
    Marks { pivot, cleared: Cell { ..pivot, row } }
  } else {
    Marks { pivot }
  }
}

// Before a swap, the pivot is still in the row that it will come up from.
pub fn marks_before(step: Step?) -> Marks {
  some(Step { move: :swap(_, row), author: :method(pivot) }) = step else return marks_after(step)
  Marks { pivot: Cell { ..pivot, row } }
}

// On a phone, a matrix that's this wide has its equations under it, and not beside it.
fn is_stacked(matrix: Matrix) -> Bool { matrix.unknowns() > 3 }

pub view Tableau(matrix: Matrix, children: view()) {
  <div class="scroller" style.--ems={width_in_ems(matrix)}>
    <div
      class="tableau"
      class.stacked={is_stacked(matrix)}
      style.--width={matrix.width}
      style.--height={matrix.height()}
    >
      children()
    </div>
  </div>
}

// A row keeps the color of its `origin` when it's swapped. The children are its label.
pub view TableauRow(
  matrix: Matrix,
  row: Size,
  origin: Int,
  marks: Marks,
  children: view(),
  ...div,
) {
  <div class="tableau-row ink-{origin}" class.contradiction={is_contradiction(matrix, row)} ...>
    children()
    <span class="entries math">
      for column, entry in matrix.rows[row] key column {
        here = Cell { row, column }
        <span
          class="entry"
          class.zero={entry.is_zero()}
          class.pivot={marks.pivot == here}
          class.cleared={marks.cleared == here}
        >
          <span><Number number={entry}/></span>
        </span>
      }
    </span>
    if is_stacked(matrix) {
      <i class="equation-name math" aria-hidden="true">{row_name(row)}</i>
    }
    <Equation row={matrix.rows[row]}/>
  </div>
}
