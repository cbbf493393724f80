import ../math/helpers { matrix_of }
import ../math/method { reduce }
import ./notation { equation_text, sum_text }

fn narration(system: Str) -> List<Text> {
  worked = reduce(matrix_of(system))
  var sentences = List<Text>()
  for i, step in worked.steps {
    :method(pivot) = step.author else panic("only the method has moved")
    sentences.push("{describe(step.move)} {reason(worked.matrices[i], step.move, pivot)}")
  }

  sentences
}

expect narration("3 1 5; 1 -1 3") == [
  "Swap rows 1 and 2. There’s already a 1 in the x column, and that’s the easiest pivot to work with.",
  "Subtract 3 times row 1 from row 2. The pivot clears the 3 from the x column.",
  "Multiply row 2 by 1/4. The pivot in the y column is 4, and this makes it 1.",
  "Add row 2 to row 1. The pivot clears the −1 from the y column.",
]

expect narration("0 0; 0 -2") == [
  "Swap rows 1 and 2. A pivot can’t be 0, so the −2 in the last column comes up to do the job.",
  "Multiply row 1 by −1/2. The pivot in the last column is −2, and this makes it 1.",
]

test "adding a multiple is worked out like a sum on paper" {
  lines = calculation(matrix_of("1 1 3; 3 1 5"), :add(0, 1, Fraction(-3)))
  expect lines.map(line => "{sum_text(line.label)}: {equation_text(line.row)}")
    == ["R₂: 3x + y = 5", "−3R₁: −3x − 3y = −9", "new R₂: −2y = −4"]
}

fn worked_out(move: Move) -> List<Text> {
  calculation(matrix_of("1 1 3; 3 1 5"), move)
    .map(line => "{sum_text(line.label)}: {equation_text(line.row)}")
}

expect worked_out(:swap(1, 0)) == ["new R₂: x + y = 3", "new R₁: 3x + y = 5"]
expect worked_out(:scale(1, Fraction(-2))) == ["R₂: 3x + y = 5", "new R₂: −6x − 2y = −10"]
expect worked_out(:scale(1, Fraction(0))).is_empty()

expect worked_out(:combine(0, 1, Fraction(2), Fraction(-3)))
  == ["2R₂: 6x + 2y = 10", "−3R₁: −3x − 3y = −9", "new R₂: 3x − y = 1"]

expect describe(:combine(0, 1, Fraction(2), Fraction(-3)))
  == "Multiply row 2 by 2, and subtract 3 times row 1."

expect describe(:combine(2, 0, Fraction(-1), Fraction(1))) == "Multiply row 1 by −1, and add row 3."
