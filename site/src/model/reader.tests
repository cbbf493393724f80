// Reads what's been written the way a student would, knowing only the text.
import ../math/fraction { Fraction }
import ../math/matrix { Matrix }
import ../math/numerals { parse }

// The coefficient of each name in a sum such as "2 − (1/3)z", and last its constant.
pub fn read_sum(text: Str, names: [Text]) -> List<Fraction> {
  plain = text.replace(" ", "").replace("(", "").replace(")", "").replace("−", "+-")
  var found = List.filled(names.size + 1, Fraction(0))
  for term in (plain.strip_prefix("+") else plain).split('+') {
    place = names.find_where(name => term.ends_with(name)) else names.size
    number = if names.get(place) is some(name) { term[..term.size - name.size] } else { term }
    expect found[place].is_zero()
    found[place] = if place < names.size and number is "" | "-" {
      parse("{number}1")
    } else {
      parse(number)
    }
  }

  found
}

// Puts a sum in for each unknown. Every equation should then hold, whatever the names stand for.
pub fn expect_to_solve(sums: [List<Fraction>], system: Matrix) {
  last = system.unknowns()
  expect sums.size == last
  for row in system.rows {
    for place in 0..=last {
      var total = Fraction(0)
      for unknown, sum in sums { total = total.plus(row[unknown].times(sum[place])) }
      expect total == if place == last { row[last] } else { Fraction(0) }
    }
  }
}
