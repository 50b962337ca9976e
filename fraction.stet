// Exact fractions of any size. They hold probabilities, so they're never negative.
import big { Nat }

// A fraction in lowest terms, so `==` compares values.
pub type Fraction { pub readonly numerator: Nat, pub readonly denominator: Nat }
  claim @denominator.value() > 0

Fraction is Equal

pub fn Fraction.new(numerator: Int, denominator: Int = 1) -> Fraction {
  require numerator >= 0, denominator >= 1
  claim result.is_ratio(numerator, denominator)

  Fraction.of(Nat.from_u64(u64(numerator)), Nat.from_u64(u64(denominator)))
}

// Makes a fraction from numbers that may be too large for an Int.
pub fn Fraction.of(numerator: Nat, denominator: Nat) -> Fraction {
  require not denominator.is_zero()
  claim result.is_ratio(numerator.value(), denominator.value())

  common = numerator.gcd(denominator)
  Fraction {
    numerator: divide_exactly(numerator, common),
    denominator: divide_exactly(denominator, common),
  }
}

pub fn Fraction.is_zero(self) -> Bool {
  claim result == @is_ratio(0, 1)

  @numerator.is_zero()
}

pub fn Fraction.is_less_than(self, other: Fraction) -> Bool {
  claim result == @is_below(other)

  @numerator.mul(other.denominator).compare(other.numerator.mul(@denominator)) < 0
}

pub fn Fraction.add(self, other: Fraction) -> Fraction {
  claim result.is_sum(self, other)

  sum = @numerator.mul(other.denominator).add(other.numerator.mul(@denominator))
  Fraction.of(sum, @denominator.mul(other.denominator))
}

// Returns none if `other` is the larger.
pub fn Fraction.checked_sub(self, other: Fraction) -> Fraction? {
  claim (result is none) == @is_below(other)
  claim if result is some(rest) { @is_sum(other, rest) }

  difference = try @numerator.mul(other.denominator).checked_sub(other.numerator.mul(@denominator))
  Fraction.of(difference, @denominator.mul(other.denominator))
}

pub fn Fraction.mul(self, other: Fraction) -> Fraction {
  claim result.is_ratio(
    @numerator.value() * other.numerator.value(),
    @denominator.value() * other.denominator.value(),
  )

  // Reducing first is much quicker when one fraction is long and the other is short.
  left = Fraction.of(@numerator, other.denominator)
  right = Fraction.of(other.numerator, @denominator)
  Fraction {
    numerator: left.numerator.mul(right.numerator),
    denominator: left.denominator.mul(right.denominator),
  }
}

// Returns the nearest float, which is infinite if the fraction is too large for any other.
pub fn Fraction.to_float(self) -> F64 {
  @numerator.to_integer().divide_to_float(@denominator.to_integer()) else F64.infinity()
}

pub Fraction is Shown {
  fn text(self) -> Text {
    if @denominator.to_u64() == 1 { "{@numerator}" } else { "{@numerator}/{@denominator}" }
  }
}

// Divides a number by one of its divisors.
internal fn divide_exactly(multiple: Nat, divisor: Nat) -> Nat {
  claim divisor.value() > 0 and result.value() * divisor.value() == multiple.value()

  division = multiple.div_rem(divisor) else panic("zero isn't a divisor")
  if not division.remainder.is_zero() { panic("a divisor leaves no remainder") }
  division.quotient
}

// Whether the fraction's value is `part` divided by `whole`.
pub spec fn Fraction.is_ratio(self, part: Int, whole: Int) -> Bool {
  @numerator.value() * whole == part * @denominator.value()
}

pub spec fn Fraction.is_below(self, other: Fraction) -> Bool {
  @numerator.value() * other.denominator.value() < other.numerator.value() * @denominator.value()
}

// Whether the fraction's value is that of `first` plus that of `second`.
pub spec fn Fraction.is_sum(self, first: Fraction, second: Fraction) -> Bool {
  (a, b) = (first.numerator.value(), first.denominator.value())
  (c, d) = (second.numerator.value(), second.denominator.value())
  @is_ratio(a * d + c * b, b * d)
}

// Two fractions compare as any other ratios with the same values do.
internal proof fn ratios_compare(left: Fraction, a: Int, b: Int, right: Fraction, c: Int, d: Int) {
  require left.is_ratio(a, b), right.is_ratio(c, d), b > 0, d > 0
  claim left.is_below(right) == (a * d < c * b)
}
