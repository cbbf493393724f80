// A move that the student is still putting together.
import ../math/fraction { Fraction }
import ../math/matrix { Matrix }
import ../math/move { Move, Refusal }
import ../math/numerals
import ./notation { unknown_names }
import ./suggestion {
  Suggestion, are_whole_ways_to_clear, ways_to_clear, ways_to_lead_with_one, whole_ways_to_clear,
}

pub table Kind | label: Str {
  add          | "Add"
  scale        | "Multiply"
  swap         | "Swap"
  combine      | "Combine"
}

// Multiplying uses only the target, and swapping has no use for the factor. Only combining gives
// the target a factor of its own as well.
//
// The factors are the first suggestion for the rows, until the student chooses them by typing
// either or by taking a later suggestion. Then both stay when the rows change. Their values can't
// show that they were chosen, since they may match the first suggestion, so `is_chosen` does.
pub type Draft {
  pub readonly kind: Kind,
  pub readonly source: Size,
  pub readonly target: Size,
  pub readonly own_factor: Text = "1",
  pub readonly factor: Text,
  is_chosen: Bool = false,
}

pub type Legality = legal(Move) | refused(reason: Text)

// The factors start as the first suggestion.
pub fn Draft.new(matrix: Matrix, kind: Kind, source: Size, target: Size) -> Draft {
  claim result.kind == kind and result.source == source and result.target == target
  claim not result.is_chosen

  plain = Draft { kind, source, target, factor: if kind == :scale { "2" } else { "1" } }
  best = plain.suggestions(matrix).first() else return plain
  plain.with_factors_of(best)
}

pub fn Draft.with_own_factor(self, typed: Str) -> Draft {
  Draft { ..self, own_factor: typed, is_chosen: true }
}

pub fn Draft.with_factor(self, typed: Str) -> Draft {
  Draft { ..self, factor: typed, is_chosen: true }
}

pub fn Draft.with_suggestion(self, matrix: Matrix, way: Suggestion) -> Draft {
  Draft { ..@with_factors_of(way), is_chosen: @suggestions(matrix).first() != way }
}

fn Draft.with_factors_of(self, way: Suggestion) -> Draft {
  (own_factor, factor) = way.as_typed()
  Draft { ..self, own_factor, factor }
}

pub fn Draft.with_rows(self, matrix: Matrix, source: Size, target: Size) -> Draft {
  claim result.kind == @kind and result.source == source and result.target == target
  claim result.is_chosen == @is_chosen
  claim if @is_chosen {
    result.own_factor == @own_factor and result.factor == @factor
  }

  if @is_chosen { Draft { ..self, source, target } } else { Draft(matrix, @kind, source, target) }
}

pub fn Draft.suggestions(self, matrix: Matrix) -> List<Suggestion> {
  claim if @kind == :combine {
    are_whole_ways_to_clear(
      result,
      matrix.rows[@source],
      matrix.rows[@target],
      unknown_names(matrix.unknowns()),
    )
  }

  match @kind {
    :add => ways_to_clear(matrix.rows[@source], matrix.rows[@target])
    :scale => ways_to_lead_with_one(matrix.rows[@target])
    :swap => []
    :combine => whole_ways_to_clear(matrix.rows[@source], matrix.rows[@target])
  }
}

// Whether this is the move that the student has set up.
pub spec fn Draft.describes(self, move: Move) -> Bool {
  match move {
    :swap(first, second) => @kind == :swap and first == @source and second == @target
    :scale(row, factor) => @kind == :scale and row == @target and reads_as(@factor, factor)
    :add(source, target, factor) =>
      @kind == :add and source == @source and target == @target and reads_as(@factor, factor)
    :combine(source, target, own_factor, factor) => @kind == :combine
      and source == @source
      and target == @target
      and reads_as(@own_factor, own_factor)
      and reads_as(@factor, factor)
  }
}

pub spec fn reads_as(text: Str, factor: Fraction) -> Bool {
  numerals.parse(text) returns typed and typed == factor
}

pub fn Draft.legality(self, matrix: Matrix) -> Legality {
  claim if result is :legal(move) { move.is_legal(matrix.height()) and @describes(move) }
  claim every move: Move {
    if @describes(move) and move.is_legal(matrix.height()) { result == :legal(move) }
  }

  proposed = @move() catch problem { return :refused(problem.message) }
  match proposed.refusal(matrix.height()) {
    some(refusal) => :refused(explain(refusal, @kind))
    none => :legal(proposed)
  }
}

fn Draft.move(self) -> Move {
  match @kind {
    :add => :add(@source, @target, numerals.parse(@factor))
    :scale => :scale(@target, numerals.parse(@factor))
    :swap => :swap(@source, @target)
    :combine => :combine(@source, @target, numerals.parse(@own_factor), numerals.parse(@factor))
  }
}

const would_erase = "A row can’t be multiplied by zero. That would erase its equation, and nothing could bring it back."

table explain(refusal: Refusal, kind: Kind) -> Str {
  :zero_own_factor | _        => would_erase
  :zero_factor     | :scale   => would_erase
  :zero_factor     | :combine => "Zero times a row adds nothing. To use just one row, choose Multiply."
  :zero_factor     | _        => "Adding zero times a row would change nothing."
  :same_row        | _        => "Choose two different rows."
  :no_such_row     | _        => "There’s no such row."
}
