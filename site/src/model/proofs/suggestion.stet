// Why a suggestion clears its unknown, and why no smaller whole factors would.
part of suggestion

spec fn Suggestion.clears_by_adding(
  self,
  source: [Fraction],
  target: [Fraction],
  names: [Text],
) -> Bool {
  require names.size <= source.size, names.size <= target.size

  any column, name in names {
    @label == "Clear {name}"
      and laws.cancels(@factor.value(), target[column].value(), source[column].value())
  }
}

proof fn whole_factors_keep_numbers_whole(way: Suggestion) {
  require way.own_factor.value().bottom == 1, way.factor.value().bottom == 1
  claim way.keeps_numbers_whole()

  (m, n) = (way.own_factor.value().top, way.factor.value().top)
  prove every own: Rational {
    every other: Rational {
      if own.bottom == 1 and other.bottom == 1 { way.makes(own, other).bottom == 1 }
    }
  } by {
    laws.whole_numbers(m, own.top)
    laws.whole_numbers(n, other.top)
    laws.whole_numbers(m * own.top, n * other.top)
  }
}

proof fn lowest_terms_clear(
  adding: Suggestion,
  way: Suggestion,
  source: [Fraction],
  target: [Fraction],
  names: [Text],
) {
  spec k = adding.factor.value()

  require names.size <= source.size, names.size <= target.size
  require adding.clears_by_adding(source, target, names), way.label == adding.label
  require way.own_factor.value() == whole(k.bottom), way.factor.value() == whole(k.top)

  claim way.clears_its_unknown(source, target, names)

  prove every column in 0..names.size {
    if laws.cancels(k, target[column].value(), source[column].value()) {
      way.is_smallest_to_clear(target[column].value(), source[column].value())
    }
  } by {
    (b, a) = (target[column].value(), source[column].value())
    laws.only_its_ratio_clears(k, b, a, k.bottom, k.top)
    prove every first in 1..k.bottom {
      every second: Rational {
        if second.bottom == 1 { whole(first).times(b).plus(second.times(a)) != whole(0) }
      }
    } by {
      laws.only_its_ratio_clears(k, b, a, first, second.top)
      if k.is_ratio(second.top, first) { rational.lowest_terms_are_smallest(k, second.top, first) }
    }
  }
}
