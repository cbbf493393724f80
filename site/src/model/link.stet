// Writes a whole notebook as text that fits in an address, and reads it back. Only the student's
// moves are written. They're replayed through the rules, so a link can't smuggle in a wrong step.
//
// In "2_3_7~4_-1_2.1_2.1.2~1_swap_0_1", the dots separate the system, the place that's showing, and
// then each route. A route has the number of steps that are written, and then the student's moves.
import ../math/matrix { Matrix }
import ../math/move { Move }
import ../math/numerals
import ./grid { max_side }
import ./notebook { Attempt, Notebook, Turn }

type Garbled {}

pub fn encode(book: Notebook) -> Text {
  system = book.system().rows.map(row => row.map(entry => "{entry}").join("_")).join("~")
  "{system}.{book.chosen}_{book.position}.{book.attempts.map(encode_attempt).join(".")}"
}

fn encode_attempt(attempt: Attempt) -> Text {
  var text = "{attempt.written}"
  for position, step in attempt.route.steps {
    if step.author != :student { continue }
    text.add(match step.move {
      :swap(first, second) => "~{position}_swap_{first}_{second}"
      :scale(row, factor) => "~{position}_scale_{row}_{factor}"
      :add(source, target, factor) => "~{position}_add_{source}_{target}_{factor}"
      :combine(source, target, own_factor, factor) =>
        "~{position}_combine_{source}_{target}_{own_factor}_{factor}"
    })
  }

  text
}

pub fn decode(text: Str) -> Notebook? {
  decode_notebook(text) catch _ { return none }
}

fn decode_notebook(text: Str) -> Notebook {
  sections = text.split('.').list()
  [system, place, written_by_method, ..] = sections else fail Garbled {}
  var book = Notebook(decode_system(system))
  book.go_to(0, decode_count(written_by_method))
  for section in sections[3..] {
    parts = section.split('~').list()
    book.replay(parts[1..].map(part => decode_turn(part)), decode_count(parts[0]))
  }

  [chosen, position] = place.split('_').list().map(part => decode_count(part)) else fail Garbled {}
  if chosen >= book.attempts.size { fail Garbled {} }
  book.go_to(chosen, position)
  book
}

fn decode_system(text: Str) -> Matrix {
  rows = text.split('~')
    .list()
    .map(row => row.split('_').list().map(entry => numerals.parse_entry(entry)))
  width = rows[0].size
  fits = rows.size <= max_side and 2 <= width <= max_side + 1
  if not fits or rows.any(row => row.size != width) { fail Garbled {} }
  Matrix { width, rows }
}

fn decode_turn(text: Str) -> Turn {
  words = text.split('_').list()
  move: Move = match words[1..] {
    ["swap", first, second] => :swap(decode_count(first), decode_count(second))
    ["scale", row, factor] => :scale(decode_count(row), numerals.parse(factor))
    ["add", source, target, factor] =>
      :add(decode_count(source), decode_count(target), numerals.parse(factor))
    ["combine", source, target, own_factor, factor] => :combine(
      decode_count(source),
      decode_count(target),
      numerals.parse(own_factor),
      numerals.parse(factor),
    )
    else => fail Garbled {}
  }

  Turn { position: decode_count(words[0]), move }
}

fn decode_count(text: Str) -> Size {
  number = text.to_int() else fail Garbled {}
  Size.of(number) else fail Garbled {}
}
