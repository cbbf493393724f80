import ./fraction { Fraction }
import ./matrix { Matrix }
import ./method { finish }
import ./numerals
import ./route { Route }

// Reads a matrix such as "1 2 3; 4 5/2 6".
pub fn matrix_of(text: Str) -> Matrix {
  rows = text.split(';').list().map(row => row.words().list().map(word => numerals.parse(word)))
  Matrix { width: rows[0].size, rows }
}

pub fn text_of(matrix: Matrix) -> Text {
  matrix.rows.map(row => row.map(entry => "{entry}").join(" ")).join("; ")
}

pub fn finished(start: Matrix) -> Route {
  var worked = Route(start)
  finish(edit worked)
  worked
}

// Generated entries are small, so that zeros and dependent rows are common.
pub type Small = Int where -2 <= it <= 3
pub type Side = Int where 1 <= it <= 4
pub data Sample { height: Side, unknowns: Side, entries: [[Small; 5]; 4] }

pub fn Sample.matrix(self) -> Matrix {
  width = @unknowns + 1
  Matrix { width, rows: @entries[..@height].map(row => row[..width].map(entry => Fraction(entry))) }
}
