// Systems to try, each of which shows something different.
import ../math/fraction { Fraction }
import ../math/matrix { Matrix }

pub table Example | title: Str        | rows: List<List<Int>> {
  three_planes    | "Three planes"    | [[2, 1, -1, 1], [1, -1, 2, 5], [-1, 2, 1, 6]]
  two_lines       | "Two lines"       | [[2, 3, 7], [4, -1, 2]]
  free_variable   | "A free variable" | [[1, 2, -1, 3], [2, -1, 3, 1], [3, 1, 2, 4]]
  contradiction   | "A contradiction" | [[1, -1, -1, 1], [1, 1, -3, 3], [-1, 3, -1, 15]]
  five_unknowns   | "Five unknowns"   | [[0, 0, 2, -4, 1, 7], [1, 3, 1, 0, 0, 4], [2, 6, 0, 4, 1, 7], [1, 3, 3, -4, 1, 11]]
}

pub fn Example.system(self) -> Matrix {
  Matrix { width: @rows[0].size, rows: @rows.map(row => row.map(entry => Fraction(entry))) }
}
