// A family's members are just the solutions of its system. None of this runs.
import ./fraction { Fraction, values_of }
import ./laws
import ./matrix { Matrix }
import ./outcome { Direction, agree_where_free, is_family_of, keeps_left_sides }
import ./rational { Rational, whole }

part proofs/family

// Each direction has a change for each of these unknowns, and its free variable is one of them.
pub spec fn have_size(directions: [Direction], unknowns: Int) -> Bool {
  every direction in directions {
    direction.free < unknowns and direction.changes.size == unknowns
  }
}

// Starts at the point, and goes along each of the first `count` directions by its amount.
pub spec fn member(
  point: [Fraction],
  directions: [Direction],
  amounts: [Rational],
  count: Int,
) -> List<Rational> {
  require have_size(directions, point.size),
    0 <= count <= directions.size,
    amounts.size == directions.size
  claim result.size == point.size

  if count == 0 { return values_of(point) }
  last = count - 1
  moved(member(point, directions, amounts, last), directions[last].changes, amounts[last])
}

pub spec fn moved(from: [Rational], changes: [Fraction], amount: Rational) -> List<Rational> {
  require changes.size == from.size
  claim result.size == from.size
  claim every i in 0..from.size { result[i] == from[i].plus(amount.times(changes[i].value())) }

  range_list(0, from.size).map(i => from[i].plus(amount.times(changes[i].value())))
}

// What these values for all of the unknowns give to the free ones.
pub spec fn free_part(values: [Rational], directions: [Direction]) -> List<Rational> {
  directions.map(direction => values.get(direction.free) else whole(0))
}

pub proof fn every_member_is_a_solution(
  system: Matrix,
  point: [Fraction],
  directions: [Direction],
  amounts: [Rational],
) {
  require is_family_of(system, point, directions), amounts.size == directions.size

  spec values = member(point, directions, amounts, directions.size)
  claim system.is_solved_by(values)
  claim every i, direction in directions { values[direction.free] == amounts[i] }

  solves_at_each_stage(system, point, directions, amounts, directions.size)
}

pub proof fn members_are_just_the_solutions(
  system: Matrix,
  point: [Fraction],
  directions: [Direction],
  values: [Rational],
) {
  require is_family_of(system, point, directions)

  spec amounts = free_part(values, directions)
  claim system.is_solved_by(values)
    == (values == member(point, directions, amounts, directions.size))

  every_member_is_a_solution(system, point, directions, amounts)
  if system.is_solved_by(values) {
    prove agree_where_free(values, member(point, directions, amounts, directions.size), directions)
  }
}
