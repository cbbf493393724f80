import ../math/fraction { Fraction }
import ../math/helpers { Index, Mix, Sample, Small, as_typed, mixed, textbook, x_cleared }
import ../math/matrix { Row }
import ./transcript

fn review_of(working: Str) -> Review { Review(transcript.parse(as_typed(working))) }

test "checking stops at the first slip, even if the next matrix follows from it" {
  review = review_of(
    "{textbook} → {x_cleared} → 1 1 1 6; 0 1 -1 -1; 0 0 -3 -5 → 1 1 1 6; 0 1 -1 -1; 0 0 1 5/3"
  )
  expect review.stops == [0, 2] and review.slip?.marked == [2]
}

test "every row that can't be made is marked, and no row is when an equation is lost" {
  expect review_of("{textbook} → 1 1 1 6; 0 1 -1 1; 0 -2 1 -7").slip?.marked == [1, 2]
  expect review_of("1 2 3; 2 4 6 → 1 2 3; 0 0 1").slip?.marked == [1]
  expect review_of("1 1 3; 1 -1 1 → {each("0 2 2; 0 -2 -2", "1 1 3; 0 0 0")}").slip?.marked == []
}

test "a repeated matrix adds no move, and nor does a lone one" {
  review = review_of("2 3 7; 3 -1 5 → 2 3 7; 0 -11 -11 → 2 3 7; 0 -11 -11 → 1 0 2; 0 1 1")
  expect review.stops == [0, 1, 1, 4] and review.filled_in == [4] and review.slip is none
  expect review_of(textbook).stops == [0]
}

// This model counts independent rows by cross-multiplying, and shares only fractions with the code.
fn rank(rows: [Row]) -> Int {
  top = rows.first() else return 0
  column = top.find_where(entry => not entry.is_zero()) else return rank(rows[1..])
  1 + rank(
    rows[1..].map(
      row => List.filled_by(
        row.size,
        i => row[i].times(top[column]).plus(top[i].times(row[column]).negated()),
      )
    )
  )
}

type Mistake =
  | nothing
  | wrong_entry(Index, Index, Small)
  | wiped_row(Index)
  | copied_row(Index, Index)

fn with_mistake(matrix: Matrix, mistake: Mistake) -> Matrix {
  (height, width) = (matrix.height(), matrix.width)
  var rows = matrix.rows
  match mistake {
    :nothing => {}
    :wrong_entry(row, column, entry) =>
      rows[row % height][width - 1 - column % width] = Fraction(entry)
    :wiped_row(row) => rows[row % height].fill(Fraction(0))
    :copied_row(source, target) => rows[target % height] = matrix.rows[source % height]
  }

  Matrix { width, rows }
}

test "the verdict agrees with a model that compares ranks" (
  sample: Sample,
  stages: [([Mix; 3], Mistake); 2],
) {
  var matrices: List<Matrix> = [sample.matrix()]
  for i, (mixes, mistake) in stages {
    matrices.push(with_mistake(mixed(matrices[i], mixes), mistake))
  }

  review = Review(matrices)
  independent = rank(matrices[0].rows)
  for i in 1..matrices.size {
    (before, after) = (matrices[i - 1], matrices[i])
    marked = List<Size>
      .filled_by(after.height(), row => row)
      .filter(row => rank(before.rows + [after.rows[row]]) > independent)
    if not marked.is_empty() or rank(after.rows) < independent {
      expect review.stops.size == i and review.slip == Slip { before, after, marked }
      return
    }

    expect review.route.matrices[review.stops[i]] == after
  }

  expect review.slip is none
}
