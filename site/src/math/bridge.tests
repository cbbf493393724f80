import ../model/notation { move_text }
import ./helpers { Index, Mix, Sample, Small, matrix_of, mixed }

fn moves(from: Str, to: Str) -> Text {
  found = bridge_between(matrix_of(from), matrix_of(to)) else return "none"
  listed = found.route.steps.map(step => move_text(step.move)).join(", ")
  if found.is_filled_in { "filled in: {listed}" } else { listed }
}

test "each changed row gets one move, top row first" {
  expect moves("1 2; 3 4", "1 2; 3 4") == ""
  expect moves("2 3 7; 1 1 3; 3 0 6", "0 1 1; 1 1 3; 0 -3 -3") == "R₁ ← R₁ − 2R₂, R₃ ← R₃ − 3R₂"
  expect moves("2 4; 0 3", "1 2; 0 -3") == "R₁ ← (1/2)R₁, R₂ ← −R₂"
  expect moves("2 3 7; 1 1 3; 3 0 6", "0 1 1; 1 1 3; 1 0 2") == "R₁ ← R₁ − 2R₂, R₃ ← (1/3)R₃"
}

test "a row that's combined with an unchanged one gets one move too" {
  expect moves("2 3 7; 3 -1 5", "2 3 7; 0 -11 -11") == "R₂ ← 2R₂ − 3R₁"
  expect moves("1 1 3; 1 -1 1", "1 1 3; 0 2 2") == "R₂ ← −R₂ + R₁"
  expect moves("3 -1 5; 0 0 0; 2 3 7", "-1 5/4 -3/4; 0 0 0; 2 3 7") == "R₁ ← −(1/2)R₁ + (1/4)R₃"
  expect moves("2 4 5; 3 6 7", "2 4 5; 0 0 -1") == "R₂ ← 2R₂ − 3R₁"
  expect moves("2 4 6; 3 -1 5; 2 3 7; 4 1 9", "1 2 3; 0 -11 -11; 2 3 7; 0 -5 -5")
    == "R₁ ← (1/2)R₁, R₂ ← 2R₂ − 3R₃, R₄ ← R₄ − 2R₃"
}

test "a Multiply or an Add is used wherever one makes the row" {
  // These could also be 2R₃ + R₁, and −R₂ + 8R₁.
  expect moves("1 0 1; 1 1 2; 0 1 1", "1 0 1; 1 1 2; 1 2 3") == "R₃ ← R₃ + R₂"
  expect moves("1 2 3; 2 4 6", "1 2 3; 6 12 18") == "R₂ ← 3R₂"
}

test "a row that's combined with two others is still filled in" {
  expect moves("1 0 0; 0 1 0; 0 0 1", "1 0 0; 0 1 0; 1 1 2").starts_with("filled in")
}

test "a row can vanish or appear, but not by a factor of zero" {
  expect moves("1 2 3; 2 4 6", "1 2 3; 0 0 0") == "R₂ ← R₂ − 2R₁"
  expect moves("1 2 3; 0 0 0", "1 2 3; 2 4 6") == "R₂ ← R₂ + 2R₁"
  expect moves("1 1 3; 1 -1 1", each("1 1 3; 0 0 0", "0 2 2; 0 -2 -2")) == "none"
}

test "one swap is used even where two multiplications would do" {
  expect moves("1 2; 1 2; 2 4", "2 4; 1 2; 1 2") == "R₁ ↔ R₃"
  expect moves("1 2; 2 4; 2 4", "2 4; 2 4; 1 2") == "R₁ ↔ R₃"
}

test "moves that are filled in are the ones that a person would make" {
  expect moves("2 3 7; 3 -1 5", "4 6 14; 0 -11 -11")
    == "filled in: R₂ ← 2R₂, R₂ ← R₂ − 3R₁, R₁ ← 2R₁"
  expect moves("1 0; 0 1; 1 3", "0 1; 1 3; 1 0") == "filled in: R₁ ↔ R₂, R₂ ↔ R₃"
}

test "two impossible systems needn't lead to each other" {
  expect moves("1 0 0; 0 0 1", "0 1 0; 0 0 1") == "none"
}

test "where one move is enough, one is used, on every small matrix" {
  rows = ["0 0", "1 2", "2 4", "0 1"]
  from = matrix_of("{each(rows)}; {each(rows)}; {each(rows)}")
  for source in 0..3 {
    for target in 0..3 {
      for mix in [
        Mix.swap(source, target),
        :scale(target, 2),
        :add(source, target, -2),
        :combine(source, target, 2, -1),
      ] {
        to = mixed(from, [mix])
        found = try bridge_between(from, to)
        expect not found.is_filled_in and found.route.steps.size == if to == from { 0 } else { 1 }
      }
    }
  }
}

type Change = keep | multiply(Small) | add(Index, Small) | combine(Index, Small, Small)

test "rows that are changed at once get a move each" (sample: Sample, changes: [Change; 6]) {
  from = sample.matrix()
  var to = from
  for row, change in changes[..from.height()] {
    match change {
      :multiply(factor) => to = mixed(to, [:scale(row, factor)])
      :add(source, factor) if changes[source % from.height()] == :keep =>
        to = mixed(to, [:add(source, row, factor)])
      :combine(source, own_factor, factor) if changes[source % from.height()] == :keep =>
        to = mixed(to, [:combine(source, row, own_factor, factor)])
      else => {}
    }
  }

  found = try bridge_between(from, to)
  changed =
    List<Size>.filled_by(from.height(), row => row).filter(row => from.rows[row] != to.rows[row])
  expect not found.is_filled_in
  expect found.route.steps.size == 1 or found.route.steps.map(step => step.move.target()) == changed
}

test "no Combine stands in for a Multiply or an Add, or is filled in" (
  sample: Sample,
  mixes: [Mix; 3],
) {
  from = sample.matrix()
  count = each(1, 3)
  found = try bridge_between(from, mixed(from, mixes[..count]))
  if found.is_filled_in or (count == 1 and mixes[0] is not :combine(_, _, _, _)) {
    expect found.route.steps.all(step => step.move is not :combine(_, _, _, _))
  }
}

test "any run of moves is bridged in a few for each row" (sample: Sample, mixes: [Mix; 8]) {
  from = sample.matrix()
  to = mixed(from, mixes)
  route = (try bridge_between(from, to)).route
  expect route.end() == to and route.steps.size <= from.height() * (from.height() + 1)
}
