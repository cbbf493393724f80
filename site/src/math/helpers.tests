import random { Rng }
import ../model/grid { Side, max_side }
import ./fraction { Fraction }
import ./matrix { Matrix }
import ./move { Move }
import ./numerals

// A system whose solution is (1, 2, 3), and the same one with its x column cleared.
pub const textbook = "1 1 1 6; 2 3 1 11; 3 1 2 11"
pub const x_cleared = "1 1 1 6; 0 1 -1 -1; 0 -2 -1 -7"

// Reads a matrix such as "1 2 3; 4 5/2 6".
pub fn matrix_of(text: Str) -> Matrix {
  rows = text.split(';').list().map(row => row.words().list().map(word => numerals.parse(word)))
  Matrix { width: rows[0].size, rows }
}

pub fn text_of(matrix: Matrix) -> Text {
  matrix.rows.map(row => row.map(entry => "{entry}").join(" ")).join("; ")
}

// In `working`, a semicolon stands for a new line, and → for a blank line.
pub fn as_typed(working: Str) -> Text { working.replace("; ", "\n").replace(" → ", "\n\n") }

pub type Small = Int where -2 <= it <= 3

pub type Index = Int where 0 <= it < max_side

// Stands for a move on a matrix of any height.
pub type Mix =
  | swap(Index, Index)
  | scale(Index, Small)
  | add(Index, Index, Small)
  | combine(Index, Index, Small, Small)

// The move may not be legal. The factor that multiplies the row to change is a number of `unit`s.
pub fn Mix.move(self, height: Size, unit: Fraction = Fraction(1)) -> Move {
  match self {
    :swap(first, second) => :swap(first % height, second % height)
    :scale(row, factor) => :scale(row % height, unit.times(Fraction(factor)))
    :add(source, target, factor) => :add(source % height, target % height, Fraction(factor))
    :combine(source, target, own_factor, factor) =>
      :combine(source % height, target % height, unit.times(Fraction(own_factor)), Fraction(factor))
  }
}

// Makes those of the moves that are legal.
pub fn mixed(start: Matrix, mixes: [Mix]) -> Matrix {
  var matrix = start
  for mix in mixes {
    move = mix.move(start.height())
    if move.refusal(matrix.height()) is none { matrix = matrix.after(move) }
  }

  matrix
}

// Stands for two systems, of any size that the page takes.
pub data Sample {
  height: Side,
  unknowns: Side,
  entries: [[Small; max_side + 1]; max_side],
  seed: u32,
}

// A test that calls this is run on both of them.
pub fn Sample.matrix(self) -> Matrix {
  width = @unknowns + 1

  // The first has small entries, so that zeros, ones and ties are common.
  small = @entries[..@height].map(row => row[..width].map(entry => Fraction(entry)))
  each(Matrix { width, rows: small }, long_system(@height, @unknowns, @seed))
}

pub fn long_system(height: Side, unknowns: Side, seed: Int) -> Matrix {
  rows = typed_system(height, unknowns, seed).map(row => row.map(entry => entry.value))
  Matrix { width: unknowns + 1, rows }
}

// What a student might type, and its value, which is worked out without reading the text.
pub data Typed { text: Text, value: Fraction }

// This has fractions and decimals of up to 12 digits. Such rows seldom depend on each other by
// chance, so some are made from those above them, with or without a right side to match.
pub fn typed_system(height: Side, unknowns: Side, seed: Int) -> List<List<Typed>> {
  var rng = random.stream(seed, height * max_side + unknowns), rows = List<List<Typed>>()
  for row in 0..height {
    var entries = List.filled_by(unknowns + 1, _ => draw_entry(edit rng))
    if row > 0 and rng.chance(0.25) {
      dependent = dependent_row(rows[rng.below(row)], rows[rng.below(row)])
      copied = if rng.chance(0.3) { unknowns } else { unknowns + 1 }
      for column, value in dependent[..copied] {
        entries[column] = Typed { text: "{value}", value }
      }
    }

    rows.push(entries)
  }

  rng.shuffle(edit rows)
  rows
}

// The sum of two rows, or minus the first if that would be too long to enter.
fn dependent_row(a: [Typed], b: [Typed]) -> List<Fraction> {
  sum = List.filled_by(a.size, i => a[i].value.plus(b[i].value))
  if sum.all(entry => entry.digits() <= 12) { sum } else { a.map(entry => entry.value.negated()) }
}

fn draw_entry(edit rng: Rng) -> Typed {
  top = if rng.chance(0.2) { 0 } else { draw_digits(edit rng) }
  (unsigned, bottom) = match rng.below(3) {
    0 => ("{top}", 1)
    1 => {
      below = draw_digits(edit rng)
      ("{top}/{below}", below)
    }
    else => {
      places = 1 + rng.below(11)
      unit = 10.pow(places)
      ("{top / unit}.{(top % unit).zero_pad(places)}", unit)
    }
  }

  value = Fraction(top).times(Fraction(bottom).reciprocal())
  if rng.chance(0.5) { return Typed { text: unsigned, value } }
  Typed { text: "-{unsigned}", value: value.negated() }
}

// A positive number, which half of the time may have all 12 digits.
fn draw_digits(edit rng: Rng) -> Int {
  digits = if rng.chance(0.5) { 12 } else { 1 + rng.below(11) }
  1 + rng.below(10.pow(digits) - 1)
}
