// The laws of arithmetic that the proofs about rows rely on. Each is shown by writing both sides as
// the same ratio of integers.
import ./rational { Rational, lowest_terms_are_unique, reciprocal, whole }

proof fn ratios_add(
  a: Rational,
  a_top: Int,
  a_bottom: Int,
  b: Rational,
  b_top: Int,
  b_bottom: Int,
) {
  require a.is_ratio(a_top, a_bottom), b.is_ratio(b_top, b_bottom)
  claim a.plus(b).is_ratio(a_top * b_bottom + b_top * a_bottom, a_bottom * b_bottom)
}

proof fn ratios_multiply(a: Rational, b: Rational, b_top: Int, b_bottom: Int) {
  require b.is_ratio(b_top, b_bottom)
  claim a.times(b).is_ratio(a.top * b_top, a.bottom * b_bottom)
}

pub proof fn commutative(a: Rational, b: Rational) {
  claim a.plus(b) == b.plus(a) and a.times(b) == b.times(a)
}

pub proof fn zero_and_one(a: Rational) {
  claim a.plus(whole(0)) == a and whole(0).plus(a) == a
  claim a.times(whole(1)) == a and whole(1).times(a) == a
  claim a.times(whole(0)) == whole(0) and whole(0).times(a) == whole(0)
}

pub proof fn plus_is_associative(a: Rational, b: Rational, c: Rational) {
  claim a.plus(b).plus(c) == a.plus(b.plus(c))

  first_two = a.top * b.bottom + b.top * a.bottom
  last_two = b.top * c.bottom + c.top * b.bottom
  ratios_add(a.plus(b), first_two, a.bottom * b.bottom, c, c.top, c.bottom)
  ratios_add(a, a.top, a.bottom, b.plus(c), last_two, b.bottom * c.bottom)
  top = first_two * c.bottom + c.top * a.bottom * b.bottom
  lowest_terms_are_unique(a.plus(b).plus(c), a.plus(b.plus(c)), top, a.bottom * b.bottom * c.bottom)
}

pub proof fn times_is_associative(a: Rational, b: Rational, c: Rational) {
  claim a.times(b).times(c) == a.times(b.times(c))

  ratios_multiply(c, a.times(b), a.top * b.top, a.bottom * b.bottom)
  ratios_multiply(a, b.times(c), b.top * c.top, b.bottom * c.bottom)
  bottom = a.bottom * b.bottom * c.bottom
  lowest_terms_are_unique(a.times(b).times(c), a.times(b.times(c)), a.top * b.top * c.top, bottom)
}

pub proof fn distributive(a: Rational, b: Rational, c: Rational) {
  claim a.times(b.plus(c)) == a.times(b).plus(a.times(c))

  (left, right) = (a.times(b), a.times(c))
  sum = b.top * c.bottom + c.top * b.bottom
  bottom = a.bottom * b.bottom * c.bottom
  ratios_multiply(a, b.plus(c), sum, b.bottom * c.bottom)
  ratios_add(left, a.top * b.top, a.bottom * b.bottom, right, a.top * c.top, a.bottom * c.bottom)
  lowest_terms_are_unique(a.times(b.plus(c)), left.plus(right), a.top * sum, bottom)
}

pub proof fn zero_product(a: Rational, b: Rational) {
  claim (a.times(b) == whole(0)) == (a == whole(0) or b == whole(0))

  zero_and_one(a)
  zero_and_one(b)
}

pub proof fn zero_difference(a: Rational, b: Rational) {
  claim (a.plus(b.times(whole(-1))) == whole(0)) == (a == b)

  if a.is_ratio(b.top, b.bottom) { lowest_terms_are_unique(a, b, b.top, b.bottom) }
}

pub proof fn plus_cancels(a: Rational, b: Rational, c: Rational) {
  claim (a.plus(c) == b.plus(c)) == (a == b)

  zero_difference(c, c)
  plus_is_associative(a, c, c.times(whole(-1)))
  plus_is_associative(b, c, c.times(whole(-1)))
  zero_and_one(a)
  zero_and_one(b)
}

pub proof fn double_negation(a: Rational) {
  claim a.times(whole(-1)).times(whole(-1)) == a

  times_is_associative(a, whole(-1), whole(-1))
  zero_and_one(a)
}

pub proof fn times_cancels(a: Rational, b: Rational, c: Rational) {
  require c != whole(0)
  claim (a.times(c) == b.times(c)) == (a == b)

  times_is_associative(a, c, reciprocal(c))
  times_is_associative(b, c, reciprocal(c))
  zero_and_one(a)
  zero_and_one(b)
}

pub proof fn ratio_times_bottom(a: Rational, top: Int, bottom: Int) {
  require bottom > 0
  claim (whole(bottom).times(a) == whole(top)) == a.is_ratio(top, bottom)

  if a.is_ratio(top, bottom) {
    lowest_terms_are_unique(whole(bottom).times(a), whole(top), bottom * a.top, a.bottom)
  }
}

pub proof fn whole_numbers(a: Int, b: Int) {
  claim whole(a).plus(whole(b)) == whole(a + b) and whole(a).times(whole(b)) == whole(a * b)
}
