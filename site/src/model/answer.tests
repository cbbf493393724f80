import ../math/helpers { Sample, Small, matrix_of }
import ../math/method { reduce }
import ../math/outcome { outcome_of }
import ./grid { max_side }
import ./notation { equation_text }
import ./notebook { Notebook }
import ./reader { expect_to_refute, expect_to_solve, read_sum }

test "any values for the free variables solve the original system" (
  sample: Sample,
  chosen: [Small; max_side],
) {
  system = sample.matrix()
  var free_values = Map<Int, Int>()
  for column, value in chosen { free_values[column] = value }
  values = solution_with(outcome_of(reduce(system)), free_values) else return
  for i, line in substitutions(system, values) {
    expect line.text().ends_with(" = {number_text(system.rows[i][system.unknowns()])}")
    expect line.mark() == "✓"
  }
}

test "a family's formulas, read back from their text, solve the original system" (sample: Sample) {
  system = sample.matrix()
  :family(point, directions) = outcome_of(reduce(system)) else return
  names = unknown_names(point.size)
  written = formulas(point, directions)
  texts = List.filled_by(names.size, i => written[i].map(sum => sum_text(sum)) else names[i])
  expect_to_solve(texts.map(text => read_sum(text, names)), system)
}

test "a formula leaves out its zeros, unless it has nothing else" {
  :family(point, directions) =
    outcome_of(reduce(matrix_of("2 0 0 1 0; 0 1 0 0 0; 0 0 1 -1 -1"))) else panic("w is free")
  expect formulas(point, directions).map(formula => formula.map(sum => sum_text(sum)) else "free")
    == ["−(1/2)w", "0", "−1 + w", "free"]
}

test "each free variable gets the value that was chosen for its column, or else 0" {
  answer = outcome_of(reduce(matrix_of("0 1 2 -1/2 5")))
  var free_values = Map<Int, Int>()
  free_values[1] = 9  // This column has the pivot, so it can't be chosen.
  free_values[2] = 3
  free_values[3] = -1
  expect solution_with(answer, free_values) == matrix_of("0 -3/2 3 -1").rows[0]
}

test "a wrong total is crossed, beside what it should have been" {
  lines = substitutions(matrix_of("2 1 5; 1 -1 1/2"), [Fraction(1), Fraction(3)])
  expect lines.map(line => "{line.text()} {line.mark()}")
    == ["2(1) + (3) = 5 ✓", "(1) − (3) = −2 ≠ 1/2 ✗"]
}

test "just the impossible systems have a trace, and its lines add up" (sample: Sample) {
  worked = reduce(sample.matrix())
  found = first_contradiction(worked)
  expect (found is not none) == (outcome_of(worked) == :impossible)
  lines = (found else return).lines
  for column, expected in lines[lines.size - 1].row {
    var total = Fraction(0)
    for line in lines[..lines.size - 1] { total = total.plus(line.row[column]) }
    expect total == expected
  }
}

test "a trace, read back from its text, refutes the system after a student's move" (
  sample: Sample,
) {
  system = sample.matrix()
  var book = Notebook(system)
  book.play(
    if system.height() > 1 { :add(1, 0, Fraction(7).reciprocal()) } else { :scale(0, Fraction(7)) }
  )
  lines = (first_contradiction(book.route()) else return).lines
  expect_to_refute(
    lines.map(line => sum_text(line.label)),
    lines.map(line => equation_text(line.row)),
    system,
  )
}

test "a trace names the rows as they were entered, and leaves out the innocent" {
  found = try first_contradiction(reduce(matrix_of("2 2 5; 0 1 7; 1 1 1")))
  expect (found.step, found.row, found.constant) == (2, 2, Fraction(3))
  expect found.lines.map(line => "{sum_text(line.label)}: {equation_text(line.row)}")
    == ["R₁: 2x + 2y = 5", "−2R₃: −2x − 2y = −2", "total: 0 = 3"]
}
