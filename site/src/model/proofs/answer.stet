// Why what's set out for the student says what the outcome does.
part of answer

// Whatever the free variables are, the sum comes to this unknown's value in their member.
spec fn gives_member(
  sum: [Term],
  unknown: Int,
  point: [Fraction],
  directions: [Direction],
  names: [Text],
) -> Bool {
  0 <= unknown < point.size and every key: Key {
    if have_size(directions, point.size) and key.names == names {
      key.evaluate(sum)
        == member(point, directions, free_part(key.values, directions), directions.size)[unknown]
    }
  }
}

spec fn is_formula_for(
  unknown: Int,
  formula: List<Term>?,
  point: [Fraction],
  directions: [Direction],
  names: [Text],
) -> Bool {
  (formula is none) == (any direction in directions { direction.free == unknown })
    and if formula is some(sum) { gives_member(sum, unknown, point, directions, names) }
}

proof fn terms_follow_directions(
  key: Key,
  unknown: Int,
  point: [Fraction],
  directions: [Direction],
  coefficients: [Fraction],
  names: [Text],
  count: Int,
) {
  require have_size(directions, point.size), key.names.size == point.size, 0 <= unknown < point.size
  require 0 <= count <= directions.size,
    coefficients.size == directions.size + 1,
    names.size == directions.size + 1
  require coefficients[0] == point[unknown], names[0] == ""
  require every i, direction in directions {
    coefficients[i + 1] == direction.changes[unknown] and names[i + 1] == key.names[direction.free]
  }

  claim key.sum_of_multiples(coefficients, names, count + 1)
    == member(point, directions, free_part(key.values, directions), count)[unknown]

  if count == 0 {
    laws.zero_and_one(point[unknown].value())
  } else {
    free = directions[count - 1].free
    terms_follow_directions(key, unknown, point, directions, coefficients, names, count - 1)
    laws.commutative(coefficients[count].value(), key.values[free])
  }
}

proof fn formulas_describe_the_solutions(
  system: Matrix,
  point: [Fraction],
  directions: [Direction],
  written: [List<Term>?],
  key: Key,
) {
  require is_family_of(system, point, directions),
    key.names.size == point.size,
    written.size == point.size
  require every unknown, formula in written {
    is_formula_for(unknown, formula, point, directions, key.names)
  }

  claim system.is_solved_by(key.values) == are_true(written, key)

  amounts = free_part(key.values, directions)
  family.every_member_is_a_solution(system, point, directions, amounts)
  family.members_are_just_the_solutions(system, point, directions, key.values)
}

// The lines add up to the system's first `count` rows, each multiplied by its weight.
spec fn are_weighted(lines: [Line], system: Matrix, weights: Matrix, row: Int, count: Int) -> Bool {
  weights.width == system.height()
    and 0 <= row < weights.height()
    and 0 <= count <= weights.width
    and every column in 0..system.width {
      column_sum(lines, column)
        == weights.total(row, column_of(system, column, weights.width), count)
    }
}

proof fn weight_adds_its_line(
  before: [Line],
  after: [Line],
  system: Matrix,
  weights: Matrix,
  row: Int,
  original: Int,
) {
  require are_weighted(before, system, weights, row, original), original < weights.width

  spec weight = weights.at(row, original)

  require if weight == whole(0) {
    after == before
  } else {
    after.last() is some(line)
      and after[..after.size - 1] == before
      and line.has_factor(weight, system, original)
  }

  claim are_weighted(after, system, weights, row, original + 1)

  prove every column in 0..system.width {
    column_sum(after, column)
      == weights.total(row, column_of(system, column, weights.width), original + 1)
  } by {
    laws.zero_and_one(system.at(original, column))
    laws.zero_and_one(column_sum(before, column))
  }
}
