// Writes rows, equations and moves the way a textbook does.
import ../math/fraction { Fraction }
import ../math/laws
import ../math/move { Move }
import ../math/rational { Rational, whole }

part proofs/notation

const letters: List<Text> = ["x", "y", "z", "w"]
const subscripts: List<Text> = ["₁", "₂", "₃", "₄", "₅", "₆"]

// One term of a sum, such as "− 2y". It has no magnitude where a 1 would go unwritten.
pub data Term { sign: Text, magnitude: Fraction?, name: Text, is_first: Bool }

// The number that a reader sees in a term's sign and magnitude.
pub spec fn Term.coefficient(self) -> Rational {
  size = match @magnitude {
    some(number) => number.value()
    none => whole(1)
  }

  if @sign == "−" { size.times(whole(-1)) } else { size }
}

// Says what some names stand for.
pub spec data Key { names: List<Text>, values: List<Rational> }
  where values.size == names.size and can_be_told_apart(names)

pub spec fn can_be_told_apart(names: [Text]) -> Bool {
  every i, name in names {
    name != "" and every earlier in 0..i { names[earlier] != name }
  }
}

// A term with no name is a constant, so the empty name stands for 1.
pub spec fn Key.value_of(self, name: Str) -> Rational {
  if name == "" { return whole(1) }
  at = @names.find_where(other => other == name) else return whole(0)
  @values[at]
}

// What a written sum comes to.
pub spec fn Key.evaluate(self, sum: [Term]) -> Rational {
  last = sum.last() else return whole(0)
  @evaluate(sum[..sum.size - 1]).plus(last.coefficient().times(@value_of(last.name)))
}

// The first `count` coefficients, each multiplied by its name's value, and added up.
pub spec fn Key.sum_of_multiples(
  self,
  coefficients: [Fraction],
  names: [Text],
  count: Int,
) -> Rational {
  require 0 <= count <= names.size <= coefficients.size

  if count == 0 { return whole(0) }
  last = count - 1
  @sum_of_multiples(coefficients, names, last)
    .plus(coefficients[last].value().times(@value_of(names[last])))
}

pub fn unknown_names(count: Size) -> List<Text> {
  claim result.size == count and can_be_told_apart(result)

  if count <= letters.size { letters[..count] } else { subscripts[..count].map(n => "x{n}") }
}

pub fn row_name(row: Int) -> Text { "R{subscripts[row]}" }

// Has a place for each coefficient, so that sums can be lined up. A zero's place is empty.
pub fn aligned_terms(coefficients: [Fraction], names: [Text]) -> List<Term?> {
  require 0 < names.size <= coefficients.size
  claim result.size == names.size
  claim every i, place in result { shows(place, coefficients[i], names[i]) }

  var places = List<Term?>(), is_first = true
  for i, name in names {
    invariant places.size == i
      and every done, place in places { shows(place, coefficients[done], names[done]) }
    invariant if is_first {
      every done in 0..i { coefficients[done].is_zero() }
    }

    coefficient = coefficients[i]
    if coefficient.is_zero() {
      places.push(none)
      continue
    }

    sign = if coefficient.is_negative() { "−" } else if is_first { "" } else { "+" }
    size = coefficient.abs()
    magnitude: Fraction? = if size.is_one() and name != "" { none } else { size }
    places.push(Term { sign, magnitude, name, is_first })
    is_first = false
  }

  // A sum of nothing still has to say something.
  if is_first {
    places[names.size - 1] = Term { sign: "", magnitude: Fraction(0), name: "", is_first }
  }

  places
}

// Only a zero may go without its term or its name.
pub spec fn shows(place: Term?, coefficient: Fraction, name: Str) -> Bool {
  term = place else return coefficient.is_zero()
  term.coefficient() == coefficient.value() and (term.name == name or coefficient.is_zero())
}

pub fn terms(coefficients: [Fraction], names: [Text]) -> List<Term> {
  require 0 < names.size <= coefficients.size
  claim every key: Key {
    key.evaluate(result) == key.sum_of_multiples(coefficients, names, names.size)
  }

  // With no zero to leave out, each coefficient has its term, in order. A move's formula and a
  // line's label rely on that.
  claim if has_no_zero(coefficients, names.size) {
    result.size == names.size and every i, term in result { shows(term, coefficients[i], names[i]) }
  }

  places = aligned_terms(coefficients, names)
  var sum = List<Term>()
  for i, place in places {
    invariant every key: Key {
      key.evaluate(sum) == key.sum_of_multiples(coefficients, names, i)
    }

    invariant if has_no_zero(coefficients, i) {
      sum.size == i and every done, term in sum { places[done] == term }
    }

    spec before = sum
    if place is some(term) { sum.push(term) }
    prove every key: Key {
      key.evaluate(sum) == key.sum_of_multiples(coefficients, names, i + 1)
    } by {
      place_adds_its_term(key, before, place, coefficients[i], names[i], sum)
    }
  }

  sum
}

pub spec fn has_no_zero(coefficients: [Fraction], count: Int) -> Bool {
  require count <= coefficients.size

  every i in 0..count { not coefficients[i].is_zero() }
}

pub fn number_text(number: Fraction) -> Text { "{number}".replace("-", "−") }

pub fn sum_text(sum: [Term]) -> Text { sum.map(term_text).join(" ") }

fn term_text(term: Term) -> Text {
  gap = if term.is_first { "" } else { " " }
  magnitude = match term.magnitude {
    none => ""
    some(number) if number.is_whole() or term.name == "" => "{number}"
    some(number) => "({number})"
  }

  "{term.sign}{gap}{magnitude}{term.name}"
}

pub fn equation_text(row: [Fraction]) -> Text {
  last = row.size - 1
  "{sum_text(terms(row, unknown_names(last)))} = {number_text(row[last])}"
}

// A move in symbols, such as R₂ ← R₂ − 3R₁.
pub data Formula { row: Text, arrow: Text, sum: List<Term> }

pub fn formula_of(move: Move) -> Formula {
  // A Combine is written with the rows and factors that it's made with, and its own factor first.
  claim if move is :combine(used, changed, own_factor, factor) and move.is_legal(subscripts.size) {
    result.row == row_name(changed)
      and result.sum is [own, other]
      and shows(own, own_factor, row_name(changed))
      and shows(other, factor, row_name(used))
  }

  (source, target) = (row_name(move.source()), row_name(move.target()))
  match move {
    :swap(_, _) => Formula { row: source, arrow: "↔", sum: terms([Fraction(1)], [target]) }
    :scale(_, factor) => Formula { row: target, arrow: "←", sum: terms([factor], [target]) }
    :add(_, _, factor) => Formula {
      row: target,
      arrow: "←",
      sum: terms([Fraction(1), factor], [target, source]),
    }
    :combine(_, _, own_factor, factor) => Formula {
      row: target,
      arrow: "←",
      sum: terms([own_factor, factor], [target, source]),
    }
  }
}

pub fn move_text(move: Move) -> Text {
  formula = formula_of(move)
  "{formula.row} {formula.arrow} {sum_text(formula.sum)}"
}
