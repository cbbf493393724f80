// Reads the matrices that a student has copied from paper, a row to a line.
import unicode
import ../math/matrix { Matrix, Row, are_same_size }
import ../math/numerals
import ./grid { max_side }

const max_matrices = 30

// Lines are counted from 1, and blank ones count.
pub data BadLine { number: Size, message: Text }

type TypedRow { line: Size, words: List<Text> }

pub fn write(matrix: Matrix) -> Text {
  matrix.rows.map(row => row.map(entry => "{entry}").join(" ")).join("\n")
}

// Fails at the first faulty line.
pub fn parse(text: Str) -> List<Matrix> {
  claim if succeeds {
    1 <= result.size <= 30 and every matrix in result { are_same_size(result[0], matrix) }
  }

  blocks = blocks_in(text)
  system = blocks.first() else fail BadLine {
    number: 1,
    message: "The box is empty. Start with your system, a row to a line.",
  }

  (height, width) = (system.size, system[0].words.size)
  if width < 2 or width > max_side + 1 {
    fail system[0].fault("This row has {entries(width)}, and needs from 2 to {max_side + 1}.")
  }

  var matrices = List<Matrix>()
  for block in blocks {
    if matrices.size == max_matrices {
      fail block[0].fault("This starts matrix {max_matrices + 1}, and the most is {max_matrices}.")
    }

    matrices.push(parse_matrix(block, height, width))
  }

  matrices
}

pub fn first_problem(text: Str) -> BadLine? {
  _ = parse(text) catch problem { return problem }
  none
}

// The runs of lines that aren't blank.
fn blocks_in(text: Str) -> List<List<TypedRow>> {
  var blocks = List<List<TypedRow>>(), is_after_blank = true
  for index, line in text.lines() {
    spaced = line.replace("|", " ").replace("[", " ").replace("]", " ")
    words = unicode.words(spaced).map(word => Text(word))
    if not words.is_empty() {
      if is_after_blank { blocks.push([]) }
      blocks[blocks.size - 1].push(TypedRow { line: index + 1, words })
    }

    is_after_blank = words.is_empty()
  }

  blocks
}

fn parse_matrix(block: [TypedRow], height: Size, width: Size) -> Matrix {
  claim if succeeds { result.height() == height and result.width == width }

  if block.size < height {
    fail block[0].fault("This matrix has too few rows. It has {block.size}, and needs {height}.")
  }

  var rows = List<Row>()
  for typed in block {
    if rows.size == min(height, max_side) {
      fail typed.fault(
        "This matrix has too many rows. The most is {rows.size}, so is a blank line missing?"
      )
    }

    rows.push(typed.parse(width))
  }

  Matrix { width, rows }
}

fn TypedRow.parse(self, width: Size) -> Row {
  if @words.size != width {
    fail @fault("This row has {entries(@words.size)}, and needs {width}.")
  }

  List.filled_by(width, column => numerals.parse_entry(@words[column]) catch problem {
    fail @fault("Look at entry {column + 1}. {problem.message}")
  })
}

fn TypedRow.fault(self, message: Str) -> BadLine { BadLine { number: @line, message } }

fn entries(count: Int) -> Text { count.with_noun("entry", "entries") }
