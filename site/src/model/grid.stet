// A system as it's being typed.
import ../math/fraction { Fraction }
import ../math/matrix { Matrix }
import ../math/numerals

pub const max_side = 6

pub type Side = Int where 1 <= it <= max_side

// The right-hand sides keep the last place in each row, however many unknowns there are. So nothing
// that's been typed moves or is lost when the size changes.
pub const right_side = max_side

pub data Grid { equations: Side, unknowns: Side, cells: List<List<Text>> }

pub data BadCell { row: Int, place: Int, message: Text }

pub fn Grid.blank(equations: Side, unknowns: Side) -> Grid {
  Grid { equations, unknowns, cells: List.filled(max_side, List<Text>.filled(max_side + 1, "")) }
}

pub fn Grid.from_system(system: Matrix) -> Grid {
  var filled = Grid.blank(system.height(), system.unknowns())
  for row, entries in system.rows {
    for column, place in filled.places() { filled.cells[row][place] = "{entries[column]}" }
  }

  filled
}

// Makes up a system that has a solution in small whole numbers.
pub fn Grid.random(equations: Side, unknowns: Side) -> Grid {
  var filled = Grid.blank(equations, unknowns)
  solution = List.filled_by(unknowns, _ => Random.below(9) - 4)
  for row in 0..equations {
    var total = 0
    for place, value in solution {
      coefficient = Random.below(9) - 4
      filled.cells[row][place] = "{coefficient}"
      total += coefficient * value
    }

    filled.cells[row][right_side] = "{total}"
  }

  filled
}

// The places in a row that are in use.
pub fn Grid.places(self) -> List<Int> { List<Int>.filled_by(@unknowns, i => i) + [right_side] }

pub fn Grid.system(self) -> Matrix {
  rows = List.filled_by(@equations, row => @places().map(place => @entry(row, place)))
  Matrix { width: @unknowns + 1, rows }
}

pub fn Grid.first_problem(self) -> BadCell? {
  _ = @system() catch problem { return problem }
  none
}

fn Grid.entry(self, row: Int, place: Int) -> Fraction {
  text = @cells[row][place]
  if text.is_blank() { return Fraction(0) }
  numerals.parse_entry(text) catch problem { fail BadCell { row, place, message: problem.message } }
}
