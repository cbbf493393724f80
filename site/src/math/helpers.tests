import ./matrix { Matrix }
import ./numerals

// Reads a matrix such as "1 2 3; 4 5/2 6".
pub fn matrix_of(text: Str) -> Matrix {
  rows = text.split(';').list().map(row => row.words().list().map(word => numerals.parse(word)))
  Matrix { width: rows[0].size, rows }
}

pub fn text_of(matrix: Matrix) -> Text {
  matrix.rows.map(row => row.map(entry => "{entry}").join(" ")).join("; ")
}
