// The laws of arithmetic that the proofs about rows rely on. The first few are shown by writing
// both sides as the same ratio of integers, and the rest follow from those.
import ./rational { Rational, lowest_terms_are_unique, reciprocal, whole }

proof fn ratios_add(
  a: Rational,
  a_top: Int,
  a_bottom: Int,
  b: Rational,
  b_top: Int,
  b_bottom: Int,
) {
  require a.is_ratio(a_top, a_bottom), b.is_ratio(b_top, b_bottom)
  claim a.plus(b).is_ratio(a_top * b_bottom + b_top * a_bottom, a_bottom * b_bottom)
}

proof fn ratios_multiply(a: Rational, b: Rational, b_top: Int, b_bottom: Int) {
  require b.is_ratio(b_top, b_bottom)
  claim a.times(b).is_ratio(a.top * b_top, a.bottom * b_bottom)
}

pub proof fn commutative(a: Rational, b: Rational) {
  claim a.plus(b) == b.plus(a) and a.times(b) == b.times(a)
}

pub proof fn zero_and_one(a: Rational) {
  claim a.plus(whole(0)) == a and whole(0).plus(a) == a
  claim a.times(whole(1)) == a and whole(1).times(a) == a
  claim a.times(whole(0)) == whole(0) and whole(0).times(a) == whole(0)
}

pub proof fn plus_is_associative(a: Rational, b: Rational, c: Rational) {
  claim a.plus(b).plus(c) == a.plus(b.plus(c))

  first_two = a.top * b.bottom + b.top * a.bottom
  last_two = b.top * c.bottom + c.top * b.bottom
  ratios_add(a.plus(b), first_two, a.bottom * b.bottom, c, c.top, c.bottom)
  ratios_add(a, a.top, a.bottom, b.plus(c), last_two, b.bottom * c.bottom)
  top = first_two * c.bottom + c.top * a.bottom * b.bottom
  lowest_terms_are_unique(a.plus(b).plus(c), a.plus(b.plus(c)), top, a.bottom * b.bottom * c.bottom)
}

pub proof fn times_is_associative(a: Rational, b: Rational, c: Rational) {
  claim a.times(b).times(c) == a.times(b.times(c))

  ratios_multiply(c, a.times(b), a.top * b.top, a.bottom * b.bottom)
  ratios_multiply(a, b.times(c), b.top * c.top, b.bottom * c.bottom)
  bottom = a.bottom * b.bottom * c.bottom
  lowest_terms_are_unique(a.times(b).times(c), a.times(b.times(c)), a.top * b.top * c.top, bottom)
}

pub proof fn distributive(a: Rational, b: Rational, c: Rational) {
  claim a.times(b.plus(c)) == a.times(b).plus(a.times(c))

  (left, right) = (a.times(b), a.times(c))
  sum = b.top * c.bottom + c.top * b.bottom
  bottom = a.bottom * b.bottom * c.bottom
  ratios_multiply(a, b.plus(c), sum, b.bottom * c.bottom)
  ratios_add(left, a.top * b.top, a.bottom * b.bottom, right, a.top * c.top, a.bottom * c.bottom)
  lowest_terms_are_unique(a.times(b.plus(c)), left.plus(right), a.top * sum, bottom)
}

pub proof fn zero_product(a: Rational, b: Rational) {
  claim (a.times(b) == whole(0)) == (a == whole(0) or b == whole(0))

  zero_and_one(a)
  zero_and_one(b)
}

pub proof fn zero_difference(a: Rational, b: Rational) {
  claim (a.plus(b.times(whole(-1))) == whole(0)) == (a == b)

  if a.is_ratio(b.top, b.bottom) { lowest_terms_are_unique(a, b, b.top, b.bottom) }
}

pub proof fn plus_cancels(a: Rational, b: Rational, c: Rational) {
  claim (a.plus(c) == b.plus(c)) == (a == b)

  zero_difference(c, c)
  plus_is_associative(a, c, c.times(whole(-1)))
  plus_is_associative(b, c, c.times(whole(-1)))
  zero_and_one(a)
  zero_and_one(b)
}

pub proof fn double_negation(a: Rational) {
  claim a.times(whole(-1)).times(whole(-1)) == a

  times_is_associative(a, whole(-1), whole(-1))
  zero_and_one(a)
}

pub proof fn times_cancels(a: Rational, b: Rational, c: Rational) {
  require c != whole(0)
  claim (a.times(c) == b.times(c)) == (a == b)

  times_is_associative(a, c, reciprocal(c))
  times_is_associative(b, c, reciprocal(c))
  zero_and_one(a)
  zero_and_one(b)
}

pub proof fn ratio_times_bottom(a: Rational, top: Int, bottom: Int) {
  require bottom > 0
  claim (whole(bottom).times(a) == whole(top)) == a.is_ratio(top, bottom)

  if a.is_ratio(top, bottom) {
    lowest_terms_are_unique(whole(bottom).times(a), whole(top), bottom * a.top, a.bottom)
  }
}

pub proof fn whole_numbers(a: Int, b: Int) {
  claim whole(a).plus(whole(b)) == whole(a + b) and whole(a).times(whole(b)) == whole(a * b)
}

// (a + b) + c = a + (b + c) = (a + c) + b
pub proof fn regroups(a: Rational, b: Rational, c: Rational) {
  claim a.plus(b).plus(c) == a.plus(b.plus(c)) and a.plus(b).plus(c) == a.plus(c).plus(b)

  plus_is_associative(a, c, b)
}

// k (s + a x) = k s + (k a) x
pub proof fn term_scales(k: Rational, s: Rational, a: Rational, x: Rational) {
  claim k.times(s.plus(a.times(x))) == k.times(s).plus(k.times(a).times(x))

  distributive(k, s, a.times(x))
  times_is_associative(k, a, x)
}

// (s + a x) + (t + b x) = (s + t) + (a + b) x
pub proof fn terms_add(s: Rational, a: Rational, t: Rational, b: Rational, x: Rational) {
  claim s.plus(a.times(x)).plus(t.plus(b.times(x))) == s.plus(t).plus(a.plus(b).times(x))

  (ax, bx) = (a.times(x), b.times(x))
  prove a.plus(b).times(x) == ax.plus(bx) by { distributive(x, a, b) }

  plus_is_associative(s.plus(ax), t, bx)
  commutative(ax, t)
  plus_is_associative(s.plus(t), ax, bx)
}

// (s + k t) + a (x + k y) = (s + a x) + k (t + a y)
pub proof fn term_is_linear(
  s: Rational,
  t: Rational,
  k: Rational,
  a: Rational,
  x: Rational,
  y: Rational,
) {
  claim s.plus(k.times(t)).plus(a.times(x.plus(k.times(y))))
    == s.plus(a.times(x)).plus(k.times(t.plus(a.times(y))))

  (kt, ax, kay) = (k.times(t), a.times(x), k.times(a.times(y)))
  prove a.times(k.times(y)) == kay by {
    times_is_associative(a, k, y)
    commutative(a, k)
  }

  prove s.plus(kt).plus(ax.plus(kay)) == s.plus(ax).plus(kt.plus(kay)) by {
    plus_is_associative(s, kt, ax)
    commutative(kt, ax)
    plus_is_associative(s, ax, kt)
  }

  distributive(a, x, k.times(y))
  distributive(k, t, a.times(y))
}

// u a + v (b + k a) = (u + v k) a + v b
pub proof fn multiple_changes_hands(
  u: Rational,
  a: Rational,
  v: Rational,
  b: Rational,
  k: Rational,
) {
  claim u.times(a).plus(v.times(b.plus(k.times(a)))) == u.plus(v.times(k)).times(a).plus(v.times(b))

  extra = v.times(k).times(a)
  distributive(v, b, k.times(a))
  times_is_associative(v, k, a)
  prove u.plus(v.times(k)).times(a) == u.times(a).plus(extra) by { distributive(a, u, v.times(k)) }

  plus_is_associative(u.times(a), extra, v.times(b))
}

// (b + k a) + (−k) a = b
pub proof fn multiple_cancels(b: Rational, k: Rational, a: Rational) {
  claim b.plus(k.times(a)).plus(k.times(whole(-1)).times(a)) == b

  negated = k.times(whole(-1))
  terms_add(b, k, whole(0), negated, a)
  zero_difference(k, k)
  zero_and_one(negated.times(a))
  zero_and_one(a)
  zero_and_one(b)
}

// r (j b + k a) + (−r k) a = b, where r j = 1
pub proof fn combination_cancels(r: Rational, j: Rational, b: Rational, k: Rational, a: Rational) {
  require r.times(j) == whole(1)
  claim r.times(j.times(b).plus(k.times(a))).plus(r.times(k).times(whole(-1)).times(a)) == b

  term_scales(r, j.times(b), k, a)
  times_is_associative(r, j, b)
  zero_and_one(b)
  multiple_cancels(b, r.times(k), a)
}

// b + (−b) 1 = 0, and (−b) 0 adds nothing to any other number
pub proof fn negation_cancels(entry: Rational) {
  require entry != whole(0)

  spec factor = entry.times(whole(-1))
  claim factor != whole(0)
  claim entry.plus(factor.times(whole(1))) == whole(0)
  claim every other: Rational { other.plus(factor.times(whole(0))) == other } by {
    zero_and_one(other)
  }

  zero_difference(entry, entry)
  zero_and_one(factor)
}

// b + k a = 0, and no other k would do.
pub spec fn cancels(k: Rational, b: Rational, a: Rational) -> Bool {
  a != whole(0) and b.plus(k.times(a)) == whole(0)
}

// b + (−b / a) a = 0
pub proof fn quotient_clears(b: Rational, a: Rational, inverse: Rational) {
  require inverse.times(a) == whole(1)
  claim cancels(b.times(inverse).times(whole(-1)), b, a)

  times_is_associative(b, inverse, a)
  zero_and_one(b)
  multiple_cancels(whole(0), b.times(inverse), a)
}

// m b + n a = 0 just when k = n / m
pub proof fn only_its_ratio_clears(k: Rational, b: Rational, a: Rational, m: Int, n: Int) {
  require cancels(k, b, a), m > 0
  claim (whole(m).times(b).plus(whole(n).times(a)) == whole(0)) == k.is_ratio(n, m)

  (mb, mk) = (whole(m).times(b), whole(m).times(k))
  prove mb.plus(mk.times(a)) == whole(0) by {
    distributive(whole(m), b, k.times(a))
    times_is_associative(whole(m), k, a)
    zero_and_one(whole(m))
  }

  plus_cancels(mk.times(a), whole(n).times(a), mb)
  times_cancels(mk, whole(n), a)
  ratio_times_bottom(k, n, m)
}
