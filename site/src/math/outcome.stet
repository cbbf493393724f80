// Reads the answer off a reduced matrix.
import ./echelon { is_reduced, lead }
import ./fraction { Fraction, values_of }
import ./laws
import ./matrix { Matrix, are_equivalent, solutions_are_kept }
import ./rational { Rational, whole }
import ./route { Route }

part proofs/outcome

pub type Outcome =
  | single(point: List<Fraction>)
  | family(point: List<Fraction>, directions: List<Direction>)
  | impossible

// How much each unknown changes when the free variable in column `free` goes up by one.
pub data Direction { free: Size, changes: List<Fraction> }

// Whether this is the right answer to the system, and the whole of it.
pub spec fn Outcome.answers(self, system: Matrix) -> Bool {
  match self {
    :single(point) => every values: List<Rational> {
      system.is_solved_by(values) == (values == values_of(point))
    }
    :family(point, directions) => is_family_of(system, point, directions)
    :impossible => has_no_solution(system)
  }
}

pub spec fn has_no_solution(system: Matrix) -> Bool {
  every values: List<Rational> { not system.is_solved_by(values) }
}

// family.stet shows from this that the family has every solution, and nothing else.
pub spec fn is_family_of(system: Matrix, point: [Fraction], directions: [Direction]) -> Bool {
  system.is_solved_by(values_of(point))
    and directions.size > 0
    and (every direction in directions { keeps_left_sides(system, direction) })
    and is_decided_by(system, directions)
    and are_independent(directions)
    and every direction in directions { point[direction.free].value() == whole(0) }
}

// These claims are about the system that the route started from.
pub fn outcome_of(route: Route) -> Outcome {
  proved require is_reduced(route.end())
  spec system = route.start()
  claim result.answers(system)
  claim (result is :impossible) == has_contradiction(route.end())
  claim (result is :impossible) == has_no_solution(system)

  reduced = route.end()
  prove every values: List<Rational> {
    system.is_solved_by(values) == reduced.is_solved_by(values)
  } by {
    solutions_are_kept(system, reduced, values)
  }

  if contradiction_in(reduced) is some(row) {
    proof contradiction_has_no_solution(reduced, row)
    return :impossible
  }

  point = read_column(reduced, reduced.unknowns())
  directions = directions_of(reduced)
  proof last_column_solves(reduced, values_of(point))
  proof free_variables_decide(reduced, directions)
  if directions.is_empty() { :single(point) } else { :family(point, directions) }
}

// A row says that zero equals something else, at some step, just when the system has no solution.
pub proof fn contradictions_show_impossibility(route: Route) {
  require is_reduced(route.end())
  claim if has_no_solution(route.start()) { has_contradiction(route.end()) }
  claim every stage in route.matrices {
    if has_contradiction(stage) { has_no_solution(route.start()) }
  } by {
    contradiction_rules_out(route.start(), stage)
  }

  if not has_contradiction(route.end()) { has_a_solution(route.start(), route.end()) }
}

// Whether this row says that zero equals something else.
pub fn is_contradiction(matrix: Matrix, row: Int) -> Bool {
  require 0 <= row < matrix.height()
  claim result
    == (matrix.at(row, matrix.unknowns()) != whole(0)
      and every column in 0..matrix.unknowns() { matrix.at(row, column) == whole(0) })

  lead(matrix, row) == matrix.unknowns()
}

pub spec fn has_contradiction(matrix: Matrix) -> Bool {
  any row in 0..matrix.height() { is_contradiction(matrix, row) }
}

pub fn contradiction_in(matrix: Matrix) -> Size? {
  claim (result is not none) == has_contradiction(matrix)
  claim if result is some(row) { row < matrix.height() and is_contradiction(matrix, row) }

  row_that_leads_in(matrix, matrix.unknowns())
}

// Going this way changes the free variable, but no equation's left side.
pub spec fn keeps_left_sides(system: Matrix, direction: Direction) -> Bool {
  direction.free < direction.changes.size
    and direction.changes[direction.free].value() == whole(1)
    and system.sends_to_zero(values_of(direction.changes) + [whole(0)])
}

// Each direction has a free variable of its own, which the others leave alone.
pub spec fn are_independent(directions: [Direction]) -> Bool {
  every i, a in directions {
    every j, b in directions {
      i == j or (b.free < a.changes.size and a.changes[b.free].value() == whole(0))
    }
  }
}

// No two solutions have the same values for all of these free variables, so none has been missed.
pub spec fn is_decided_by(system: Matrix, directions: [Direction]) -> Bool {
  every a: List<Rational> {
    every b: List<Rational> {
      if system.is_solved_by(a) and system.is_solved_by(b) and agree_where_free(a, b, directions) {
        a == b
      }
    }
  }
}

pub spec fn agree_where_free(a: [Rational], b: [Rational], directions: [Direction]) -> Bool {
  every direction in directions { a.get(direction.free) == b.get(direction.free) }
}

fn row_that_leads_in(matrix: Matrix, column: Int) -> Size? {
  claim match result {
    some(row) => row < matrix.height() and lead(matrix, row) == column
    none => is_free(matrix, column)
  }

  for row in 0..matrix.height() {
    if lead(matrix, row) == column { return row }
  }

  none
}

// Gives each unknown the entry that its pivot's row has in this column, or 0 if it has no pivot.
fn read_column(reduced: Matrix, column: Size) -> List<Fraction> {
  proved require is_reduced(reduced) and column < reduced.width
  claim is_read_from(reduced, column, values_of(result))

  var entries = List<Fraction>()
  for unknown in 0..reduced.unknowns() {
    invariant entries.size == unknown
    invariant every done in 0..unknown {
      is_entry_for(reduced, column, done, entries[done].value())
    }

    entries.push(match row_that_leads_in(reduced, unknown) {
      some(row) => reduced.rows[row][column]
      none => Fraction(0)
    })
  }

  entries
}

fn directions_of(reduced: Matrix) -> List<Direction> {
  proved require is_reduced(reduced)
  claim every direction in result { keeps_left_sides(reduced, direction) }
  claim lists_free_columns(reduced, result, reduced.unknowns())
  claim are_independent(result)
  claim every direction in result { is_free(reduced, direction.free) }

  var directions = List<Direction>()
  for column in 0..reduced.unknowns() {
    invariant every direction in directions {
      direction.free < column and moves_one_free_variable(reduced, direction)
    }

    if row_that_leads_in(reduced, column) is none { directions.push(direction_of(reduced, column)) }
  }

  directions
}

fn direction_of(reduced: Matrix, free: Size) -> Direction {
  proved require is_reduced(reduced) and free < reduced.unknowns() and is_free(reduced, free)
  claim result.free == free and keeps_left_sides(reduced, result)
  claim moves_one_free_variable(reduced, result)

  entries = read_column(reduced, free)
  var changes = entries.map(entry => entry.negated())
  changes[free] = Fraction(1)
  proof laws.zero_and_one(whole(-1))
  proof direction_is_sent_to_zero(
    reduced,
    free,
    values_of(entries),
    values_of(changes) + [whole(0)],
  )
  Direction { free, changes }
}
