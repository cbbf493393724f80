// Exact fractions of any size.
import big { Integer }
import ./laws
import ./rational { Rational, gcd, is_in_lowest_terms, ratio, whole }

pub type Fraction { pub readonly top: Integer, pub readonly bottom: Integer }
  claim is_in_lowest_terms(@top.value(), @bottom.value())

pub Fraction is Shown {
  fn text(self) -> Text {
    if @is_whole() { @top.decimal() } else { "{@top.decimal()}/{@bottom.decimal()}" }
  }
}

pub spec fn Fraction.value(self) -> Rational {
  Rational { top: @top.value(), bottom: @bottom.value() }
}

pub proof fn Fraction.equals_by_value(self, other: Fraction) {
  claim (self == other) == (@value() == other.value())

  @top.equals_by_value(other.top)
  @bottom.equals_by_value(other.bottom)
}

pub fn Fraction.new(n: Int) -> Fraction {
  claim result.value() == whole(n)

  Fraction { top: Integer.from_int(n), bottom: Integer.from_int(1) }
}

pub fn Fraction.from_ratio(top: Integer, bottom: Integer) -> Fraction {
  proved require bottom.value() > 0
  claim result.value() == ratio(top.value(), bottom.value())

  proof rational.cancels_to_lowest_terms(top.value(), bottom.value())
  common = common_divisor(top, bottom)
  Fraction { top: divide(top, common).quotient, bottom: divide(bottom, common).quotient }
}

pub fn Fraction.is_zero(self) -> Bool {
  claim result == (@value() == whole(0))

  @top.is_zero()
}

pub fn Fraction.is_one(self) -> Bool {
  claim result == (@value() == whole(1))

  @is_whole() and @top.to_int() == 1
}

pub fn Fraction.is_whole(self) -> Bool { @bottom.to_int() == 1 }

pub fn Fraction.is_negative(self) -> Bool {
  claim result == (@value().top < 0)

  @top.sign() < 0
}

pub fn Fraction.numerator(self) -> Fraction {
  claim result.value() == whole(@value().top)

  Fraction { top: @top, bottom: Integer.from_int(1) }
}

pub fn Fraction.denominator(self) -> Fraction {
  claim result.value() == whole(@value().bottom)

  Fraction { top: @bottom, bottom: Integer.from_int(1) }
}

// The length of the top or the bottom, whichever is longer.
pub fn Fraction.digits(self) -> Int { max(@top.abs().decimal().size, @bottom.decimal().size) }

pub fn Fraction.plus(self, other: Fraction) -> Fraction {
  claim result.value() == @value().plus(other.value())

  Fraction.from_ratio(@top.mul(other.bottom).add(other.top.mul(@bottom)), @bottom.mul(other.bottom))
}

pub fn Fraction.times(self, other: Fraction) -> Fraction {
  claim result.value() == @value().times(other.value())

  Fraction.from_ratio(@top.mul(other.top), @bottom.mul(other.bottom))
}

pub fn Fraction.negated(self) -> Fraction {
  claim result.value() == @value().times(whole(-1))

  @times(Fraction(-1))
}

pub fn Fraction.abs(self) -> Fraction {
  claim result.value().top >= 0
  claim @value() == if @is_negative() { result.value().times(whole(-1)) } else { result.value() }

  proof laws.double_negation(@value())
  if @is_negative() { @negated() } else { self }
}

pub fn Fraction.reciprocal(self) -> Fraction {
  require not @is_zero()
  claim result.value().times(@value()) == whole(1)

  inverse = Fraction.from_ratio(if @is_negative() { @bottom.neg() } else { @bottom }, @top.abs())
  proof rational.are_reciprocals(inverse.value(), @value())
  inverse
}

// How many times `other` has to be added to this entry to make it zero.
pub fn Fraction.factor_to_clear(self, other: Fraction) -> Fraction {
  require not other.is_zero()
  claim laws.cancels(result.value(), @value(), other.value())

  inverse = other.reciprocal()
  proof laws.quotient_clears(@value(), other.value(), inverse.value())
  @times(inverse).negated()
}

// This is Euclid's algorithm. The one in `big` has no proof to build on.
fn common_divisor(top: Integer, bottom: Integer) -> Integer {
  proved require bottom.value() > 0
  claim result.value() == gcd(top.value(), bottom.value())

  var a = top, b = bottom
  while not b.is_zero() {
    invariant b.value() >= 0 and gcd(a.value(), b.value()) == gcd(top.value(), bottom.value())
    decreases b.value()

    rest = divide(a, b).remainder
    a = replace(edit b, rest)
  }

  a
}

fn divide(a: Integer, b: Integer) -> big.Division {
  proved require b.value() > 0
  claim result.quotient.value() == a.value().floor_div(b.value())
  claim result.remainder.value() == a.value().floor_mod(b.value())

  division = a.div_rem_floor(b) else panic("the divisor is positive")
  division
}

pub spec fn values_of(fractions: [Fraction]) -> List<Rational> {
  fractions.map(fraction => fraction.value())
}
