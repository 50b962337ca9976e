type Positive = u16 where it >= 1

test "a fraction prints in lowest terms" {
  expect "{Fraction(6, 8)} {Fraction(0, 8)} {Fraction(8, 8)} {Fraction(3)}" == "3/4 0 1 3"
}

test "equal values are equal fractions" (top: u16, bottom: Positive, factor: Positive) {
  expect Fraction(Int(top) * factor, Int(bottom) * factor) == Fraction(top, bottom)
}

test "arithmetic agrees with Ints" (a: u16, b: Positive, c: u16, d: Positive) {
  (first, second) = (Fraction(a, b), Fraction(c, d))
  (left, right, bottom) = (Int(a) * d, Int(c) * b, Int(b) * d)
  expect first.add(second) == Fraction(left + right, bottom)
  expect first.mul(second) == Fraction(Int(a) * c, bottom)
  expect first.is_less_than(second) == (left < right)
  expect first.is_zero() == (a == 0)
  expect first.to_float() == F64(a) / F64(b)
  if left < right {
    expect first.checked_sub(second) is none
  } else {
    expect first.checked_sub(second) == Fraction(left - right, bottom)
  }
}

test "a difference that no float can hold is kept" {
  tiny = Fraction.of(Nat.from_u64(1), Nat.from_u64(2).pow(2000))
  third = Fraction(1, 3)
  expect third.is_less_than(third.add(tiny))
  expect third.add(tiny).checked_sub(third) == tiny
  expect third.add(tiny).to_float() == third.to_float()
}

test "a fraction that's too large for a float becomes infinity" {
  expect Fraction.of(Nat.from_u64(2).pow(2000), Nat.from_u64(3)).to_float() == F64.infinity()
}
