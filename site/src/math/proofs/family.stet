// Why going along a family's directions, one after another, never leaves the solutions.
part of family

proof fn solves_at_each_stage(
  system: Matrix,
  point: [Fraction],
  directions: [Direction],
  amounts: [Rational],
  count: Int,
) {
  require is_family_of(system, point, directions), amounts.size == directions.size
  require 0 <= count <= directions.size

  spec values = member(point, directions, amounts, count)
  claim system.is_solved_by(values)
  claim every i, direction in directions {
    values[direction.free] == if i < count { amounts[i] } else { whole(0) }
  }

  if count == 0 { return }
  last = count - 1
  before = member(point, directions, amounts, last)
  solves_at_each_stage(system, point, directions, amounts, last)
  moving_keeps_a_solution(system, before, directions[last], amounts[last])
  laws.zero_and_one(amounts[last])
  prove every i, direction in directions {
    values[direction.free] == if i < count { amounts[i] } else { whole(0) }
  } by {
    laws.zero_and_one(before[direction.free])
  }
}

proof fn moving_keeps_a_solution(
  system: Matrix,
  from: [Rational],
  direction: Direction,
  amount: Rational,
) {
  require system.is_solved_by(from), keeps_left_sides(system, direction)

  spec to = moved(from, direction.changes, amount)
  claim system.is_solved_by(to)

  (last, along) = (system.unknowns(), values_of(direction.changes) + [whole(0)])
  laws.zero_and_one(amount)
  prove every row in 0..system.height() { system.total(row, to, last) == system.at(row, last) } by {
    totals_are_linear(system, row, from, along, amount, to, last)
    prove system.total(row, along, system.width) == whole(0)
    laws.zero_and_one(system.at(row, last))
    laws.zero_and_one(system.total(row, along, last))
  }
}

proof fn totals_are_linear(
  system: Matrix,
  row: Int,
  from: [Rational],
  along: [Rational],
  amount: Rational,
  to: [Rational],
  count: Int,
) {
  require 0 <= row < system.height(), 0 <= count <= system.width
  require count <= from.size, count <= along.size, count <= to.size
  require every i in 0..count { to[i] == from[i].plus(amount.times(along[i])) }
  claim system.total(row, to, count)
    == system.total(row, from, count).plus(amount.times(system.total(row, along, count)))

  if count == 0 {
    laws.zero_and_one(amount)
  } else {
    last = count - 1
    totals_are_linear(system, row, from, along, amount, to, last)
    (s, t) = (system.total(row, from, last), system.total(row, along, last))
    laws.term_is_linear(s, t, amount, system.at(row, last), from[last], along[last])
  }
}
