// Sets out an outcome so that a student can check it by hand.
import ../math/echelon { is_reduced }
import ../math/family { free_part, have_size, member }
import ../math/fraction { Fraction, values_of }
import ../math/laws
import ../math/matrix { Matrix, added, scaled }
import ../math/outcome {
  Direction, Outcome, contradiction_in, has_contradiction, has_no_solution, is_family_of,
}
import ../math/rational { Rational, whole }
import ../math/route { Route }
import ../math/trace { column_of, recipes }
import ./commentary { Line, add_up, column_sum }
import ./notation { Key, Term, number_text, row_name, sum_text, terms, unknown_names }

part proofs/answer

// A formula for each unknown of a family, or none if it's free.
pub fn formulas(point: [Fraction], directions: [Direction]) -> List<List<Term>?> {
  claim result.size == point.size
  claim every unknown, formula in result {
    (formula is none) == any direction in directions { direction.free == unknown }
  }

  // The formulas are true of every solution, and of nothing else.
  claim every system: Matrix {
    every key: Key {
      if is_family_of(system, point, directions) and key.names == unknown_names(point.size) {
        system.is_solved_by(key.values) == are_true(result, key)
      }
    }
  }

  names = unknown_names(point.size)
  var written = List<List<Term>?>()
  for unknown in 0..point.size {
    invariant written.size == unknown
    invariant every done, formula in written {
      is_formula_for(done, formula, point, directions, names)
    }

    is_free = directions.any(direction => direction.free == unknown)
    written.push(if is_free { none } else { expression_for(unknown, point, directions, names) })
  }

  prove every system: Matrix {
    every key: Key {
      if is_family_of(system, point, directions) and key.names == names {
        system.is_solved_by(key.values) == are_true(written, key)
      }
    }
  } by {
    formulas_describe_the_solutions(system, point, directions, written, key)
  }

  written
}

pub spec fn are_true(written: [List<Term>?], key: Key) -> Bool {
  every unknown, formula in written {
    if formula is some(sum) { key.values.get(unknown) == key.evaluate(sum) }
  }
}

// An unknown in terms of the free variables, such as "1 − 2z".
fn expression_for(
  unknown: Size,
  point: [Fraction],
  directions: [Direction],
  names: [Text],
) -> List<Term> {
  proved require unknown < point.size and names.size == point.size
  claim gives_member(result, unknown, point, directions, names)

  var coefficients: List<Fraction> = [point[unknown]], free_names: List<Text> = [""]
  for done, direction in directions {
    invariant coefficients.size == done + 1 and free_names.size == done + 1

    coefficients.push(direction.changes[unknown])
    free_names.push(names[direction.free])
  }

  prove every key: Key {
    if have_size(directions, point.size) and key.names == names {
      key.sum_of_multiples(coefficients, free_names, free_names.size)
        == member(point, directions, free_part(key.values, directions), directions.size)[unknown]
    }
  } by {
    terms_follow_directions(
      key, unknown, point, directions, coefficients, free_names, directions.size,
    )
  }

  terms(coefficients, free_names)
}

// The solution that has these values for the free variables, by column. Any that's left out is 0.
pub fn solution_with(outcome: Outcome, free_values: Map<Int, Int>) -> List<Fraction>? {
  claim (result is none) == (outcome is :impossible)
  claim every system: Matrix {
    if outcome.answers(system) and result is some(values) {
      system.is_solved_by(values_of(values)) and has_choices(values, outcome, free_values)
    }
  }

  if outcome is :single(point) { return point }
  :family(base, directions) = outcome else return none
  spec amounts = directions.map(direction => whole(free_values.get(direction.free) else 0))
  var solution = base
  for done, direction in directions {
    invariant if have_size(directions, base.size) {
      values_of(solution) == member(base, directions, amounts, done)
    }

    amount = Fraction(free_values.get(direction.free) else 0)
    solution = go_along(solution, direction, amount)
  }

  prove every system: Matrix {
    if is_family_of(system, base, directions) {
      system.is_solved_by(values_of(solution)) and has_choices(solution, outcome, free_values)
    }
  } by {
    family.every_member_is_a_solution(system, base, directions, amounts)
    prove have_size(directions, base.size)
  }

  solution
}

// Each free variable has the value that was asked for.
pub spec fn has_choices(values: [Fraction], outcome: Outcome, free_values: Map<Int, Int>) -> Bool {
  :family(_, directions) = outcome else return true
  every direction in directions {
    direction.free < values.size
      and values[direction.free].value() == whole(free_values.get(direction.free) else 0)
  }
}

fn go_along(from: [Fraction], direction: Direction, amount: Fraction) -> List<Fraction> {
  require direction.changes.size == from.size
  claim values_of(result) == family.moved(values_of(from), direction.changes, amount.value())

  added(from, scaled(direction.changes, amount))
}

// An equation with values put in for its unknowns. The left side comes to `total`.
pub data Substitution { left: List<Term>, total: Fraction, right: Fraction }

pub fn Substitution.holds(self) -> Bool {
  claim result == (@total.value() == @right.value())

  proof @total.equals_by_value(@right)
  @total == @right
}

// Reads like "2(1) + (3) = 5", and goes on with "≠ 4" if the equation asks for 4.
pub fn Substitution.text(self) -> Text {
  worked = "{sum_text(@left)} = {number_text(@total)}"
  if @holds() { worked } else { "{worked} ≠ {number_text(@right)}" }
}

pub fn Substitution.mark(self) -> Text {
  if @holds() { "✓" } else { "✗" }
}

// Puts the values into each equation. The totals are worked out afresh.
pub fn substitutions(system: Matrix, values: [Fraction]) -> List<Substitution> {
  require values.size == system.unknowns()
  claim result.size == system.height()
  claim every row, line in result {
    line.total.value() == system.total(row, values_of(values), system.unknowns())
      and line.right.value() == system.at(row, system.unknowns())
  }

  // A wrong answer never gets a full set of ticks, and a right one always does.
  claim (every line in result { line.mark() == "✓" }) == system.is_solved_by(values_of(values))

  bracketed: List<Text> = values.map(value => "({number_text(value)})")
  List.filled_by(system.height(), row => Substitution {
    left: terms(system.rows[row], bracketed),
    total: left_side(system, row, values),
    right: system.rows[row][system.unknowns()],
  })
}

fn left_side(system: Matrix, row: Int, values: [Fraction]) -> Fraction {
  proved require 0 <= row < system.height() and values.size == system.unknowns()
  claim result.value() == system.total(row, values_of(values), values.size)

  var total = Fraction(0)
  for i, value in values {
    invariant total.value() == system.total(row, values_of(values), i)

    total = total.plus(system.rows[row][i].times(value))
  }

  total
}

// After `step` moves, `row` says that 0 equals `constant`. The lines add it up from original rows.
pub data Contradiction { step: Size, row: Size, constant: Fraction, lines: List<Line> }

// Anyone can check this with just the original system, without trusting the route.
pub spec fn Contradiction.refutes(self, system: Matrix) -> Bool {
  total = @lines.last() else return false
  are_multiples(@lines[..@lines.size - 1], system)
    and add_up(@lines)
    and total.row.size == system.width
    and (every column in 0..system.unknowns() { total.row[column].value() == whole(0) })
    and total.row[system.unknowns()] == @constant
    and @constant.value() != whole(0)
}

pub spec fn are_multiples(lines: [Line], system: Matrix) -> Bool {
  every line in lines {
    any row in 0..system.height() { line.is_multiple_of(system, row) }
  }
}

// The first is the one to show, since the moves after it only bring in fractions.
pub fn first_contradiction(route: Route) -> Contradiction? {
  proved require is_reduced(route.end())
  claim (result is not none) == has_no_solution(route.start())
  claim if result is some(found) { found.refutes(route.start()) }

  // It's where the page says that it is, and no earlier step has one.
  claim if result is some(found) {
    found.step < route.matrices.size
      and found.row < route.matrices[found.step].height()
      and found.lines.last()?.row == route.matrices[found.step].rows[found.row]
      and every earlier in 0..found.step { not has_contradiction(route.matrices[earlier]) }
  }

  proof outcome.contradictions_show_impossibility(route)
  step = try route.matrices.find_where(matrix => contradiction_in(matrix) is not none)
  row = try contradiction_in(route.matrices[step])
  impossible = route.matrices[step].rows[row]
  var lines = multiples(route.start(), recipes(route, step), row)
  spec above = lines
  lines.push(Line { label: terms([Fraction(1)], ["total"]), row: impossible, is_result: true })
  prove lines[..lines.size - 1] == above
  prove every column in 0..impossible.size {
    impossible[column].value() == route.matrices[step].at(row, column)
  }

  Contradiction { step, row, constant: impossible[impossible.size - 1], lines }
}

// Multiplies each of the system's rows by its weight in this row of `weights`, unless that's 0.
fn multiples(system: Matrix, weights: Matrix, row: Size) -> List<Line> {
  proved require weights.width == system.height() and row < weights.height()
  claim are_multiples(result, system)
  claim are_weighted(result, system, weights, row, weights.width)

  var lines = List<Line>()
  for original, weight in weights.rows[row] {
    // The lines so far add up to the rows so far, each times its weight.
    invariant are_weighted(lines, system, weights, row, original)

    spec before = lines
    if not weight.is_zero() { lines.push(commentary.multiple(system, original, weight)) }
    proof weight_adds_its_line(before, lines, system, weights, row, original)
  }

  lines
}
