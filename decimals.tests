fn both_ways(numerator: Int, denominator: Int) -> Text {
  fraction = Fraction(numerator, denominator)
  "{decimal(fraction, 3, :down)} {decimal(fraction, 3, :up)}"
}

test both_ways {
  0, 1          => "0 0"
  1, 1          => "1 1"
  4, 3          => "1.33 1.34"
  1, 10         => "0.1 0.1"
  1, 16         => "0.0625 0.0625"
  1, 6          => "0.166 0.167"
  9_999, 10_000 => "0.999 1"
  1, 10_000     => "0.0001 0.0001"
  1, 10_001     => "9.99e-5 0.0001"
  1, 3_000_000  => "3.33e-7 3.34e-7"
  12_345, 1     => "1.23e4 1.24e4"
}

test "a number that's too small for a float isn't written as zero" {
  tiny = Fraction.of(Nat.from_u64(1), Nat.from_u64(2).pow(2000))
  expect decimal(tiny, 3, :up) == "8.71e-603" and not is_short(tiny)
}

type Positive = u32 where it >= 1

test "the two roundings enclose the fraction closely" (top: Positive, bottom: Positive) {
  fraction = Fraction(top, bottom)
  low = decimal(fraction, 4, :down).to_float() else panic("it's a number")
  high = decimal(fraction, 4, :up).to_float() else panic("it's a number")
  expect low <= F64(top) / F64(bottom) <= high and high - low <= low * 0.0010001
}

// Reads back what `decimal` wrote, with no rounding.
fn read_exactly(text: Str) -> Fraction {
  (mantissa, power) = text.cut('e')
  (units, tenths) = mantissa.cut('.')
  digits = Nat.parse_decimal("{units}{tenths else ""}") else panic("they're digits")
  exponent = ((power else "0").to_int() else panic("it's a number")) - (tenths else "").size
  ten = Nat.from_u64(10)
  Fraction.of(digits.mul(ten.pow(max(exponent, 0))), ten.pow(max(-exponent, 0)))
}

type Power = Size where it <= 400
type Nudge = Int where -1 <= it <= 1

// Floats can't judge these, which are far too small for one, or within a hair of a round number.
test "rounding is outward at any size" (top: Positive, above: Power, below: Power, nudge: Nudge) {
  digits = each(3, 12)
  ten = Nat.from_u64(10)
  numerator = Nat.from_u64(top).mul(ten.pow(above)).to_integer().add_int(nudge).magnitude
  fraction = Fraction.of(numerator, ten.pow(below))
  low = read_exactly(decimal(fraction, digits, :down))
  high = read_exactly(decimal(fraction, digits, :up))
  expect not fraction.is_less_than(low) and not high.is_less_than(fraction)

  // They're at most one apart in their last digit.
  step = low.mul(Fraction(1, 10.pow(digits - 1)))
  expect not low.add(step).is_less_than(high) and (low == high) == (low == fraction)
}
