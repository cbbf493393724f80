// Reads what's been written the way a student would, knowing only the text.
import ../math/fraction { Fraction }
import ../math/matrix { Matrix }
import ../math/numerals { parse }
import ./notation { row_name, unknown_names }

// The coefficient of each name in a sum such as "2 − (1/3)z", and last its constant.
pub fn read_sum(text: Str, names: [Text]) -> List<Fraction> {
  plain = text.replace(" ", "").replace("(", "").replace(")", "").replace("−", "+-")
  var found = List.filled(names.size + 1, Fraction(0))
  for term in (plain.strip_prefix("+") else plain).split('+') {
    place = names.find_where(name => term.ends_with(name)) else names.size
    number = if names.get(place) is some(name) { term[..term.size - name.size] } else { term }
    expect found[place].is_zero()
    found[place] = if place < names.size and number is "" | "-" {
      parse("{number}1")
    } else {
      parse(number)
    }
  }

  found
}

// Puts a sum in for each unknown. Every equation should then hold, whatever the names stand for.
pub fn expect_to_solve(sums: [List<Fraction>], system: Matrix) {
  last = system.unknowns()
  expect sums.size == last
  for row in system.rows {
    for place in 0..=last {
      var total = Fraction(0)
      for unknown, sum in sums { total = total.plus(row[unknown].times(sum[place])) }
      expect total == if place == last { row[last] } else { Fraction(0) }
    }
  }
}

// The row that an equation such as "2x − y = 1/2" stands for.
pub fn read_equation(text: Str, names: [Text]) -> List<Fraction> {
  (left, right) = text.cut('=')
  sum = read_sum(left, names)
  expect sum[names.size].is_zero()
  sum[..names.size] + [parse(right else "")]
}

// Each equation but the last should be what its label says, such as "−2R₃". The last should be
// their sum, and say that zero equals something else.
pub fn expect_to_refute(labels: [Text], equations: [Text], system: Matrix) {
  rows = equations.map(text => read_equation(text, unknown_names(system.unknowns())))
  row_names = List.filled_by(system.height(), row => row_name(row))
  var total = List.filled(system.width, Fraction(0))
  for i, row in rows[..rows.size - 1] {
    weights = read_sum(labels[i], row_names)
    named = weights.find_where(weight => not weight.is_zero()) else panic("the label names no row")
    expect row == system.rows[named].map(entry => entry.times(weights[named]))
    for column, entry in row { total[column] = total[column].plus(entry) }
  }

  expect rows.last() == total
  expect total.find_where(entry => not entry.is_zero()) == system.unknowns()
}
