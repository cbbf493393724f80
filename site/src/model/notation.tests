import ../math/helpers { Sample, matrix_of }
import ../math/numerals { parse }
import ./reader { read_equation }

fn written(row: Str) -> Text { equation_text(matrix_of(row).rows[0]) }

test written {
  "2 1 -1 8"     => "2x + y − z = 8"
  "0 -1 1/2 -1"  => "−y + (1/2)z = −1"
  "0 0 3/4"      => "0 = 3/4"
  "1 0 0 0 -7 0" => "x₁ − 7x₅ = 0"
}

test "any equation reads back from its text" (sample: Sample) {
  for row in sample.matrix().rows {
    expect read_equation(equation_text(row), unknown_names(sample.unknowns)) == row
  }
}

expect unknown_names(4).join(" ") == "x y z w"
expect unknown_names(6).join(" ") == "x₁ x₂ x₃ x₄ x₅ x₆"
expect List.filled_by(6, row => row_name(row)).join(" ") == "R₁ R₂ R₃ R₄ R₅ R₆"

expect sum_text(terms([parse("1"), parse("-1")], ["", "z"])) == "1 − z"

expect move_text(:swap(0, 2)) == "R₁ ↔ R₃"
expect move_text(:scale(1, parse("-1/2"))) == "R₂ ← −(1/2)R₂"
expect move_text(:add(0, 1, parse("-3"))) == "R₂ ← R₂ − 3R₁"
expect move_text(:combine(0, 1, parse("2"), parse("-3"))) == "R₂ ← 2R₂ − 3R₁"
expect move_text(:combine(2, 0, parse("-1"), parse("1/4"))) == "R₁ ← −R₁ + (1/4)R₃"
