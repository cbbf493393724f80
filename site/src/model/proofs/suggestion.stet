// Why a suggestion clears its unknown, and why no smaller whole factors would.
part of suggestion

spec fn Suggestion.clears_by_adding(
  self,
  source: [Fraction],
  target: [Fraction],
  names: [Text],
) -> Bool {
  require names.size <= source.size, names.size <= target.size

  any column, name in names {
    @label == "Clear {name}"
      and cancels(@factor.value(), target[column].value(), source[column].value())
  }
}

// b + k a = 0, and no other k would do.
spec fn cancels(k: Rational, b: Rational, a: Rational) -> Bool {
  a != whole(0) and b.plus(k.times(a)) == whole(0)
}

proof fn quotient_clears(b: Rational, a: Rational, reciprocal: Rational) {
  require reciprocal.times(a) == whole(1)
  claim cancels(b.times(reciprocal).times(whole(-1)), b, a)

  laws.times_is_associative(b, reciprocal, a)
  laws.zero_and_one(b)
  multiple_cancels(whole(0), b.times(reciprocal), a)
}

proof fn whole_factors_keep_numbers_whole(way: Suggestion) {
  require way.own_factor.value().bottom == 1, way.factor.value().bottom == 1
  claim way.keeps_numbers_whole()

  (m, n) = (way.own_factor.value().top, way.factor.value().top)
  prove every own: Rational {
    every other: Rational {
      if own.bottom == 1 and other.bottom == 1 { way.makes(own, other).bottom == 1 }
    }
  } by {
    laws.whole_numbers(m, own.top)
    laws.whole_numbers(n, other.top)
    laws.whole_numbers(m * own.top, n * other.top)
  }
}

proof fn lowest_terms_clear(
  adding: Suggestion,
  way: Suggestion,
  source: [Fraction],
  target: [Fraction],
  names: [Text],
) {
  spec k = adding.factor.value()

  require names.size <= source.size, names.size <= target.size
  require adding.clears_by_adding(source, target, names), way.label == adding.label
  require way.own_factor.value() == whole(k.bottom), way.factor.value() == whole(k.top)

  claim way.clears_its_unknown(source, target, names)

  prove every column in 0..names.size {
    if cancels(k, target[column].value(), source[column].value()) {
      way.is_smallest_to_clear(target[column].value(), source[column].value())
    }
  } by {
    (b, a) = (target[column].value(), source[column].value())
    only_its_ratio_clears(k, b, a, k.bottom, k.top)
    prove every first in 1..k.bottom {
      every second: Rational {
        if second.bottom == 1 { whole(first).times(b).plus(second.times(a)) != whole(0) }
      }
    } by {
      only_its_ratio_clears(k, b, a, first, second.top)
      if k.is_ratio(second.top, first) { rational.lowest_terms_are_smallest(k, second.top, first) }
    }
  }
}

// m b + n a = 0 just when k = n / m
proof fn only_its_ratio_clears(k: Rational, b: Rational, a: Rational, m: Int, n: Int) {
  require cancels(k, b, a), m > 0
  claim (whole(m).times(b).plus(whole(n).times(a)) == whole(0)) == k.is_ratio(n, m)

  (mb, mk) = (whole(m).times(b), whole(m).times(k))
  prove mb.plus(mk.times(a)) == whole(0) by {
    laws.distributive(whole(m), b, k.times(a))
    laws.times_is_associative(whole(m), k, a)
    laws.zero_and_one(whole(m))
  }

  laws.plus_cancels(mk.times(a), whole(n).times(a), mb)
  laws.times_cancels(mk, whole(n), a)
  laws.ratio_times_bottom(k, n, m)
}
