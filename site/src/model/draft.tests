import ../math/helpers { Sample, finished, matrix_of }
import ./notation { move_text }

fn offered(kind: Kind, system: Str) -> List<Text> {
  rows = matrix_of(system)
  Draft(rows, kind, 0, 1).suggestions(rows).map(way => "{way.label}: {way.factor}")
}

expect offered(:add, "2 0 -3 1 9; 3 1 6 0 9") == ["Clear x: -3/2", "Clear z: 2"]
expect offered(:scale, "1 1 1; 0 -4 2") == ["Lead with 1: -1/4"]
expect offered(:scale, "2 2 2; 0 1 2").is_empty()
expect offered(each(Kind.add, Kind.scale), "1 1 1; 0 0 0").is_empty()

fn judged(kind: Kind, source: Size, target: Size, factor: Str) -> Text {
  match Draft { kind, source, target, factor }.verdict(matrix_of("1 2; 3 4; 5 6")) {
    :legal(move) => move_text(move)
    :refused(reason) => reason
  }
}

test judged {
  :add, 2, 0, "-0.25"           => "R₁ ← R₁ − (1/4)R₃"
  :scale, 2, 1, "6/4"           => "R₂ ← (3/2)R₂"
  :scale, 1, 1, "1"             => "R₂ ← R₂"
  :scale, 9, 0, "1000000000000" => "R₁ ← 1000000000000R₁"
  :swap, 2, 0, "0"              => "R₃ ↔ R₁"
  :swap, 0, 1, "oops"           => "R₁ ↔ R₂"
  :add, 0, 1, "0"               => "Adding zero times a row would change nothing."
  :add, 0, 1, "1/0"             => "A fraction can’t have 0 on the bottom."
  :add, 0, 3, "1"               => "There’s no such row."
  :swap, 1, 1, "1"              => "Choose two different rows."
}

expect judged(:scale, 0, 1, "7".repeat(5_001)) == "That has too many digits. The most is 5,000."

test "every factor that's suggested is allowed, and does what its label says" (
  sample: Sample,
  picks: [u8; 3],
) {
  stages = finished(sample.matrix()).matrices
  before = stages[Int(picks[0]) % stages.size]
  (source, target) = (Int(picks[1]) % sample.height, Int(picks[2]) % sample.height)
  plan = Draft(before, if source == target { :scale } else { :add }, source, target)
  for way in plan.suggestions(before) {
    :legal(move) =
      Draft { ..plan, factor: "{way.factor}" }.verdict(before) else panic("it's refused")
    row = before.after(move).rows[target]
    if way.label.strip_prefix("Clear ") is some(name) {
      expect row[try unknown_names(sample.unknowns).find_where(other => other == name)].is_zero()
    } else {
      expect row.first_where(entry => not entry.is_zero()) == Fraction(1)
    }
  }
}
