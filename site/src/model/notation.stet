// Writes rows, equations and moves the way a textbook does.
import ../math/fraction { Fraction }
import ../math/move { Move }

const letters: List<Text> = ["x", "y", "z", "w"]
const subscripts: List<Text> = ["₁", "₂", "₃", "₄", "₅", "₆"]

// One term of a sum, such as "− 2y". It has no magnitude where a 1 would go unwritten.
pub data Term { sign: Text, magnitude: Fraction?, name: Text, is_first: Bool }

pub fn unknown_names(count: Size) -> List<Text> {
  if count <= letters.size { letters[..count] } else { subscripts[..count].map(n => "x{n}") }
}

pub fn row_name(row: Int) -> Text { "R{subscripts[row]}" }

// Has a place for each coefficient, so that sums can be lined up. A zero's place is empty.
pub fn aligned_terms(coefficients: [Fraction], names: [Text]) -> List<Term?> {
  var places = List<Term?>(), is_first = true
  for i, name in names {
    coefficient = coefficients[i]
    if coefficient.is_zero() {
      places.push(none)
      continue
    }

    sign = if coefficient.is_negative() { "−" } else if is_first { "" } else { "+" }
    size = coefficient.abs()
    magnitude: Fraction? = if size.is_one() and name != "" { none } else { size }
    places.push(Term { sign, magnitude, name, is_first })
    is_first = false
  }

  // A sum of nothing still has to say something.
  if is_first {
    places[names.size - 1] = Term { sign: "", magnitude: Fraction(0), name: "", is_first }
  }

  places
}

pub fn terms(coefficients: [Fraction], names: [Text]) -> List<Term> {
  aligned_terms(coefficients, names).filter_map(place => place)
}

pub fn number_text(number: Fraction) -> Text { "{number}".replace("-", "−") }

pub fn sum_text(sum: [Term]) -> Text { sum.map(term_text).join(" ") }

fn term_text(term: Term) -> Text {
  gap = if term.is_first { "" } else { " " }
  magnitude = match term.magnitude {
    none => ""
    some(number) if number.is_whole() or term.name == "" => "{number}"
    some(number) => "({number})"
  }

  "{term.sign}{gap}{magnitude}{term.name}"
}

pub fn equation_text(row: [Fraction]) -> Text {
  last = row.size - 1
  "{sum_text(terms(row, unknown_names(last)))} = {number_text(row[last])}"
}

// A move in symbols, such as R₂ ← R₂ − 3R₁.
pub data Formula { row: Text, arrow: Text, sum: List<Term> }

pub fn formula_of(move: Move) -> Formula {
  (source, target) = (row_name(move.source()), row_name(move.target()))
  match move {
    :swap(_, _) => Formula { row: source, arrow: "↔", sum: terms([Fraction(1)], [target]) }
    :scale(_, factor) => Formula { row: target, arrow: "←", sum: terms([factor], [target]) }
    :add(_, _, factor) => Formula {
      row: target,
      arrow: "←",
      sum: terms([Fraction(1), factor], [target, source]),
    }
  }
}

pub fn move_text(move: Move) -> Text {
  formula = formula_of(move)
  "{formula.row} {formula.arrow} {sum_text(formula.sum)}"
}
