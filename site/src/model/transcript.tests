import ../math/helpers { Sample, as_typed, text_of, typed_system }
import ./grid { Side }

fn read_back(text: Str) -> List<Text> { parse(text).map(text_of) }

fn refusal(working: Str) -> Text {
  _ = parse(as_typed(working)) catch bad { return "{bad.number}: {bad.message}" }
  "accepted"
}

test "brackets, bars, tabs and any number of blank lines only separate things" {
  text = "\n [2 3|7]\r\n[3\t–1 | 0.5]\r\n\n \t\n[\n2\u{a0}3 7\n0 -11 -22/2\n]\n"
  expect read_back(text) == ["2 3 7; 3 -1 1/2", "2 3 7; 0 -11 -11"]
}

test refusal {
  "1 2 3; 4 5 6 → 1 2 3; 0 -3"     => "5: This row has 2 entries, and needs 3."
  "1 2 3; 4 5 6 → 1 2 3; 0 -3 1/0" => "5: Look at entry 3. A fraction can’t have 0 on the bottom."
  "1 2 3; 4 5 6 → 1 2 3"           => "4: This matrix has too few rows. It has 1, and needs 2."
  "1 2 → 1 2; 2 4"                 => "4: This matrix has too many rows. The most is 1, so is a blank line missing?"
  "1 2; 3 4 5"                     => "2: This row has 3 entries, and needs 2."
  "; ; 5"                          => "3: This row has 1 entry, and needs from 2 to 7."
  "1 2 3 4 5 6 7 8"                => "1: This row has 8 entries, and needs from 2 to 7."
  "1 2 → 1000000000000 2"          => "3: Look at entry 1. That has too many digits. The most is 12."
}

expect refusal(each("", " ; [|]; ")).starts_with("1: The box is empty.")

test "there are six rows at most, and thirty matrices" {
  expect refusal("1 2; ".repeat(6)) == "accepted"
  expect refusal("1 2; ".repeat(7)).starts_with("7: This matrix has too many rows. The most is 6")
  expect refusal("1 2 → ".repeat(30)) == "accepted"
  expect refusal("1 2 → ".repeat(31)) == "61: This starts matrix 31, and the most is 30."
}

test "of several faults, the one on the earliest line is given" {
  expect refusal("1 2 → x 2 → {"1 2 → ".repeat(30)}").starts_with("3: ")
  expect refusal("1 2; x 2; {"1 2; ".repeat(6)}").starts_with("2: ")
  expect refusal("1 2; 3 4; 5 6 → 1 2; x 4").starts_with("5: This matrix has too few rows.")
  expect refusal("1 2; 3 4 → 1 2 → x").starts_with("4: ")
}

test "whatever the editor takes is read exactly" (height: Side, unknowns: Side, seeds: [u32; 3]) {
  systems = seeds.map(seed => typed_system(height, unknowns, seed))
  text = systems.map(rows => rows.map(row => row.map(entry => entry.text).join(" ")).join("\n"))
  expect parse(text.join("\n\n")).map(matrix => matrix.rows)
    == systems.map(rows => rows.map(row => row.map(entry => entry.value)))
}

test "a system reads back from its text" (sample: Sample) {
  system = sample.matrix()
  expect parse(write(system)) == [system]
}
