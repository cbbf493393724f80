// The factors that are suggested for making a row lead with 1, or for clearing one of its unknowns
// by using another row.
import ../math/fraction { Fraction }
import ../math/laws
import ../math/rational { Rational, whole }
import ./notation { unknown_names }

part proofs/suggestion

// Factors that would get something done.
pub data Suggestion { key label: Text, own_factor: Fraction = Fraction(1), factor: Fraction }

// Its own factor and then the other, as a student would type them.
pub fn Suggestion.as_typed(self) -> (Text, Text) { ("{@own_factor}", "{@factor}") }

pub fn ways_to_lead_with_one(row: [Fraction]) -> List<Suggestion> {
  first = row.first_where(entry => not entry.is_zero()) else return []
  if first.is_one() { return [] }
  [Suggestion { label: "Lead with 1", factor: first.reciprocal() }]
}

pub fn ways_to_clear(source: [Fraction], target: [Fraction]) -> List<Suggestion> {
  proved require source.size == target.size and source.size > 0
  spec names = unknown_names(source.size - 1)
  claim every way in result { way.clears_by_adding(source, target, names) }
  claim cover_shared_unknowns(result, source, target, names)

  var ways = List<Suggestion>()
  for column, name in unknown_names(source.size - 1) {
    (own, other) = (target[column], source[column])
    if own.is_zero() or other.is_zero() { continue }
    ways.push(Suggestion { label: "Clear {name}", factor: own.factor_to_clear(other) })
  }

  ways
}

// Where R₂ − (3/2)R₁ clears an unknown, so does 2R₂ − 3R₁. A fraction is in its lowest terms, so no
// smaller whole factors would do.
pub fn whole_ways_to_clear(source: [Fraction], target: [Fraction]) -> List<Suggestion> {
  proved require source.size == target.size and source.size > 0
  spec names = unknown_names(source.size - 1)
  claim are_whole_ways_to_clear(result, source, target, names)

  adding = ways_to_clear(source, target)
  ways = adding.map(way => Suggestion {
    ..way,
    own_factor: way.factor.denominator(),
    factor: way.factor.numerator(),
  })

  prove every i in 0..ways.size {
    ways[i].keeps_numbers_whole() and ways[i].clears_its_unknown(source, target, names)
  } by {
    whole_factors_keep_numbers_whole(ways[i])
    lowest_terms_clear(adding[i], ways[i], source, target, names)
  }

  ways
}

pub spec fn are_whole_ways_to_clear(
  ways: [Suggestion],
  source: [Fraction],
  target: [Fraction],
  names: [Text],
) -> Bool {
  require names.size <= source.size, names.size <= target.size

  cover_shared_unknowns(ways, source, target, names) and every way in ways {
    way.keeps_numbers_whole() and way.clears_its_unknown(source, target, names)
  }
}

// There's one for each unknown that both rows have.
pub spec fn cover_shared_unknowns(
  ways: [Suggestion],
  source: [Fraction],
  target: [Fraction],
  names: [Text],
) -> Bool {
  require names.size <= source.size, names.size <= target.size

  every column, name in names {
    source[column].is_zero()
      or target[column].is_zero()
      or any way in ways { way.label == "Clear {name}" }
  }
}

pub spec fn Suggestion.clears_its_unknown(
  self,
  source: [Fraction],
  target: [Fraction],
  names: [Text],
) -> Bool {
  require names.size <= source.size, names.size <= target.size

  any column, name in names {
    @label == "Clear {name}"
      and @is_smallest_to_clear(target[column].value(), source[column].value())
  }
}

// What these factors make of an entry of the row to change, and one of the row to use.
pub spec fn Suggestion.makes(self, own: Rational, other: Rational) -> Rational {
  @own_factor.value().times(own).plus(@factor.value().times(other))
}

pub spec fn Suggestion.keeps_numbers_whole(self) -> Bool {
  @own_factor.value().bottom == 1 and @factor.value().bottom == 1 and every own: Rational {
    every other: Rational {
      if own.bottom == 1 and other.bottom == 1 { @makes(own, other).bottom == 1 }
    }
  }
}

pub spec fn Suggestion.is_smallest_to_clear(self, own: Rational, other: Rational) -> Bool {
  @makes(own, other) == whole(0)
    and @own_factor.value().top > 0
    and every first in 1..@own_factor.value().top {
      every second: Rational {
        if second.bottom == 1 {
          whole(first).times(own).plus(second.times(other)) != whole(0)
        }
      }
    }
}
