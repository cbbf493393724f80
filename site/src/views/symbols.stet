// Typesets numbers, sums and equations.
import ../math/fraction { Fraction }
import ../math/matrix { Matrix }
import ../math/move { Move }
import ../model/commentary { Line }
import ../model/notation { Term, aligned_terms, formula_of, unknown_names }

pub view Number(number: Fraction) {
  if number.is_negative() { "−" }
  if number.is_whole() {
    "{number.top.abs()}"
  } else {
    <span class="fraction">
      <span>"{number.top.abs()}"</span>
      <span class="sr-only">"/"</span>
      <span>"{number.bottom}"</span>
    </span>
  }
}

view SignedTerm(term: Term) {
  if term.is_first { {term.sign} } else { <span class="operator">" {term.sign} "</span> }
  if term.magnitude is some(number) { <Number number={number}/> }
  <i>{term.name}</i>
}

pub view Sum(terms: [Term]) {
  for i, term in terms key i {
    if i > 0 { " " }
    <span class="unbroken"><SignedTerm term={term}/></span>
  }
}

pub view MoveFormula(move: Move) {
  formula = formula_of(move)

  <p class="formula math"><i>{formula.row}</i> " {formula.arrow} " <Sum terms={formula.sum}/></p>
}

// This goes in a grid, whose columns line its terms up with those of the equations around it. The
// grid's `--width` is the size of a row.
pub view Equation(row: [Fraction]) {
  last = row.size - 1

  <span class="equation math">
    for i, place in aligned_terms(row, unknown_names(last)) key i {
      <span>
        if place is some(term) { <SignedTerm term={term}/> }
      </span>
    }
    <span>" = "</span>
    <span><Number number={row[last]}/></span>
  </span>
}

// A rough measure, for choosing a size of type that fits. Each digit is half an em wide, and is
// shown twice.
pub fn width_in_ems(matrix: Matrix) -> Int {
  (for_labels, per_column) = (6, 4)
  var ems = for_labels
  for column in 0..matrix.width {
    ems += per_column + (matrix.rows.map(row => row[column].digits()).max() else 1)
  }

  ems
}

// Equations stacked like a sum on paper, with a rule above the result.
pub view Calculation(lines: [Line]) {
  first = lines.first() else return
  ems = width_in_ems(Matrix { width: first.row.size, rows: lines.map(line => line.row) })

  <div class="scroller" style.--ems={ems}>
    <div class="calculation" style.--width={first.row.size}>
      for i, line in lines key i {
        <div class="line" class.result={line.is_result}>
          <span class="label math"><Sum terms={line.label}/></span>
          <Equation row={line.row}/>
        </div>
      }
    </div>
  </div>
}
