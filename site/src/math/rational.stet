// The rational numbers as a mathematician means them, with no limit on their size. None of this
// runs. It's the language in which the other files say what their fractions are worth.

pub spec fn gcd(a: Int, b: Int) -> Int {
  require b >= 0
  decreases b
  claim if b > 0 { result > 0 }

  if b == 0 { a } else { gcd(b, a.floor_mod(b)) }
}

pub spec fn is_in_lowest_terms(top: Int, bottom: Int) -> Bool {
  bottom > 0 and gcd(top, bottom) == 1
}

pub spec data Rational { top: Int, bottom: Int } where is_in_lowest_terms(top, bottom)

// Whether this number equals top / bottom, which needn't be in lowest terms.
pub spec fn Rational.is_ratio(self, top: Int, bottom: Int) -> Bool {
  bottom > 0 and @top * bottom == top * @bottom
}

pub spec fn whole(n: Int) -> Rational { Rational { top: n, bottom: 1 } }

pub spec fn ratio(top: Int, bottom: Int) -> Rational {
  opaque

  require bottom > 0
  claim result.is_ratio(top, bottom)

  proof cancels_to_lowest_terms(top, bottom)

  common = gcd(top, bottom)
  Rational { top: top.floor_div(common), bottom: bottom.floor_div(common) }
}

pub spec fn Rational.plus(self, other: Rational) -> Rational {
  opaque
  ratio(@top * other.bottom + other.top * @bottom, @bottom * other.bottom)
}

pub spec fn Rational.times(self, other: Rational) -> Rational {
  opaque
  ratio(@top * other.top, @bottom * other.bottom)
}

pub spec fn reciprocal(a: Rational) -> Rational {
  require a != whole(0)
  claim result.times(a) == whole(1)

  inverse = ratio(if a.top < 0 { -a.bottom } else { a.bottom }, a.top.abs())
  proof are_reciprocals(inverse, a)
  inverse
}

proof fn gcd_divides(a: Int, b: Int) {
  require b > 0
  decreases b
  claim a.floor_div(gcd(a, b)) * gcd(a, b) == a
  claim b.floor_div(gcd(a, b)) * gcd(a, b) == b

  rest = a.floor_mod(b)
  if rest > 0 {
    gcd_divides(b, rest)
    common = gcd(a, b)
    divides_as(a, common, a.floor_div(b) * b.floor_div(common) + rest.floor_div(common), 0)
  }
}

proof fn divides_as(a: Int, b: Int, quotient: Int, rest: Int) {
  require 0 <= rest < b, a == quotient * b + rest
  claim a.floor_div(b) == quotient and a.floor_mod(b) == rest
}

proof fn gcd_scales(a: Int, b: Int, factor: Int) {
  require b >= 0, factor > 0
  decreases b
  claim gcd(a * factor, b * factor) == gcd(a, b) * factor

  if b > 0 { gcd_scales(b, a.floor_mod(b), factor) }
}

pub proof fn cancels_to_lowest_terms(top: Int, bottom: Int) {
  require bottom > 0

  spec common = gcd(top, bottom)
  claim top.floor_div(common) * common == top and bottom.floor_div(common) * common == bottom
  claim is_in_lowest_terms(top.floor_div(common), bottom.floor_div(common))

  gcd_divides(top, bottom)
  gcd_scales(top.floor_div(common), bottom.floor_div(common), common)
}

// A number has just one form in lowest terms, so `==` compares values.
pub proof fn lowest_terms_are_unique(a: Rational, b: Rational, top: Int, bottom: Int) {
  require a.is_ratio(top, bottom), b.is_ratio(top, bottom)
  claim a == b

  prove a.top * b.bottom == b.top * a.bottom

  gcd_scales(a.top, a.bottom, b.bottom)
  gcd_scales(b.top, b.bottom, a.bottom)
}

pub proof fn lowest_terms_are_smallest(a: Rational, top: Int, bottom: Int) {
  require a.is_ratio(top, bottom)
  claim a.bottom <= bottom

  lowest_terms_are_unique(a, ratio(top, bottom), top, bottom)
}

pub proof fn are_reciprocals(a: Rational, b: Rational) {
  require a.top * b.top == a.bottom * b.bottom
  claim a.times(b) == whole(1)
}
