import ../math/helpers { Index, Sample, Small, matrix_of, text_of }
import ../math/method { reduce }
import ./notation { move_text }

fn offered(kind: Kind, system: Str) -> List<Text> {
  rows = matrix_of(system)
  Draft(rows, kind, 0, 1).suggestions(rows).map(way => "{way.label}: {way.factor}")
}

expect offered(:add, "2 0 -3 1 9; 3 1 6 0 9") == ["Clear x: -3/2", "Clear z: 2"]
expect offered(:scale, "1 1 1; 0 -4 2") == ["Lead with 1: -1/4"]
expect offered(:scale, "2 2 2; 0 1 2").is_empty()
expect offered(each(Kind.add, Kind.scale), "1 1 1; 0 0 0").is_empty()

fn judged(kind: Kind, source: Size, target: Size, factor: Str) -> Text {
  match Draft { kind, source, target, factor }.legality(matrix_of("1 2; 3 4; 5 6")) {
    :legal(move) => move_text(move)
    :refused(reason) => reason
  }
}

test judged {
  :add, 2, 0, "-0.25"           => "R₁ ← R₁ − (1/4)R₃"
  :scale, 2, 1, "6/4"           => "R₂ ← (3/2)R₂"
  :scale, 1, 1, "1"             => "R₂ ← R₂"
  :scale, 9, 0, "1000000000000" => "R₁ ← 1000000000000R₁"
  :swap, 2, 0, "0"              => "R₃ ↔ R₁"
  :swap, 0, 1, "oops"           => "R₁ ↔ R₂"
  :add, 0, 1, "0"               => "Adding zero times a row would change nothing."
  :add, 0, 1, "1/0"             => "A fraction can’t have 0 on the bottom."
  :add, 0, 3, "1"               => "There’s no such row."
  :swap, 1, 1, "1"              => "Choose two different rows."
}

expect judged(:scale, 0, 1, "7".repeat(5_001)) == "That has too many digits. The most is 5,000."

test "every factor that's suggested is allowed, and does what its label says" (
  sample: Sample,
  picks: [u8; 3],
) {
  stages = reduce(sample.matrix()).matrices
  before = stages[Int(picks[0]) % stages.size]
  (source, target) = (Int(picks[1]) % sample.height, Int(picks[2]) % sample.height)
  plan = Draft(before, if source == target { :scale } else { :add }, source, target)
  for way in plan.suggestions(before) {
    :legal(move) =
      Draft { ..plan, factor: "{way.factor}" }.legality(before) else panic("it's refused")
    row = before.after(move).rows[target]
    if way.label.strip_prefix("Clear ") is some(name) {
      expect row[try unknown_names(sample.unknowns).find_where(other => other == name)].is_zero()
    } else {
      expect row.first_where(entry => not entry.is_zero()) == Fraction(1)
    }
  }
}

// Each suggestion for changing row 2 by using row 1, with the matrix that it makes.
fn combinations(system: Str) -> List<Text> {
  rows = matrix_of(system)
  Draft(rows, :combine, 0, 1).suggestions(rows).map(way => {
    after = after_taking(way, rows, 0, 1)
    "{way.label}: {way.own_factor} and {way.factor} make {text_of(after)}"
  })
}

fn after_taking(way: Suggestion, before: Matrix, source: Size, target: Size) -> Matrix {
  (own_factor, factor) = ("{way.own_factor}", "{way.factor}")
  plan = Draft { kind: :combine, source, target, own_factor, factor }
  :legal(move) = plan.legality(before) else panic("it's refused")
  before.after(move)
}

expect combinations("2 3 7; 3 -1 5")
  == ["Clear x: 2 and -3 make 2 3 7; 0 -11 -11", "Clear y: 3 and 1 make 2 3 7; 11 0 22"]

expect combinations("4 1 9; 6 -1 11")[0] == "Clear x: 2 and -3 make 4 1 9; 0 -5 -5"
expect combinations("-4 1 9; 6 -1 11")[0] == "Clear x: 2 and 3 make -4 1 9; 0 1 49"
expect combinations("1/2 1 2; 1/3 1 1")[0] == "Clear x: 3 and -2 make 1/2 1 2; 0 1 -1"

test "with nothing to clear, a Combine's factors start as 1 and 1" {
  rows = matrix_of("2 0 4; 0 3 6")
  plan = Draft(rows, :combine, 0, 1)
  expect plan.suggestions(rows).is_empty() and plan.own_factor == "1" and plan.factor == "1"
}

test "every Combine that's suggested clears its unknown, with whole factors that share none" (
  sample: Sample,
  picks: [u8; 3],
) {
  stages = reduce(sample.matrix()).matrices
  (source, target) = (Int(picks[1]) % sample.height, Int(picks[2]) % sample.height)
  if source == target { return }
  for before in [stages[0], stages[Int(picks[0]) % stages.size]] {
    ways = Draft(before, :combine, source, target).suggestions(before)
    (used, changed) = (before.rows[source], before.rows[target])
    for column, name in unknown_names(sample.unknowns) {
      found = ways.first_where(way => way.label == "Clear {name}")
      expect (found is none) == (used[column].is_zero() or changed[column].is_zero())
      way = found else continue
      expect way.own_factor.is_whole()
        and way.factor.is_whole()
        and not way.own_factor.is_negative()
      expect way.own_factor.top.magnitude.gcd(way.factor.top.magnitude).decimal() == "1"
      row = after_taking(way, before, source, target).rows[target]
      expect row[column].is_zero()
      if (used + changed).all(entry => entry.is_whole()) {
        expect row.all(entry => entry.is_whole())
      }
    }
  }
}

type Deed = suggest(Index) | retype(Small) | retype_own(Small) | choose_rows(Index, Index)

// The entries are small, so that factors often match a suggestion for some other rows.
test "factors that the student chose stay, and the others follow the rows" (
  entries: [[Small; 4]; 3],
  kind: Kind,
  deeds: [Deed; 16],
) {
  rows = Matrix { width: 4, rows: entries.map(row => row.map(entry => Fraction(entry))) }
  var plan = Draft(rows, kind, 0, 1), chosen: (Text, Text)? = none
  for deed in deeds {
    match deed {
      :suggest(place) => {
        way = plan.suggestions(rows).get(place % 3) else continue
        plan = plan.with_suggestion(rows, way)
        chosen = if place % 3 == 0 { none } else { ("{way.own_factor}", "{way.factor}") }
      }
      :retype(factor) => {
        chosen = (plan.own_factor, "{factor}")
        plan = plan.with_factor("{factor}")
      }
      :retype_own(factor) => {
        chosen = ("{factor}", plan.factor)
        plan = plan.with_own_factor("{factor}")
      }
      :choose_rows(source, target) => plan = plan.with_rows(rows, source % 3, target % 3)
    }

    fresh = Draft(rows, kind, plan.source, plan.target)
    expect (plan.own_factor, plan.factor) == (chosen else (fresh.own_factor, fresh.factor))
  }
}
