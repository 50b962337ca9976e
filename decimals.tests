fn both_ways(numerator: Int, denominator: Int) -> Text {
  fraction = Fraction(numerator, denominator)
  "{decimal(fraction, 3, :down)} {decimal(fraction, 3, :up)}"
}

test both_ways {
  0, 1          => "0 0"
  1, 1          => "1 1"
  4, 3          => "1.33 1.34"
  1, 10         => "0.1 0.1"
  1, 16         => "0.0625 0.0625"
  1, 6          => "0.166 0.167"
  9_999, 10_000 => "0.999 1"
  1, 10_000     => "0.0001 0.0001"
  1, 10_001     => "9.99e-5 0.0001"
  1, 3_000_000  => "3.33e-7 3.34e-7"
  12_345, 1     => "1.23e4 1.24e4"
}

test "a number that's too small for a float isn't written as zero" {
  tiny = Fraction.of(Nat.from_u64(1), Nat.from_u64(2).pow(2000))
  expect decimal(tiny, 3, :up) == "8.71e-603" and not is_short(tiny)
}

type Positive = u32 where it >= 1

test "the two roundings enclose the fraction closely" (top: Positive, bottom: Positive) {
  fraction = Fraction(top, bottom)
  low = decimal(fraction, 4, :down).to_float() else panic("it's a number")
  high = decimal(fraction, 4, :up).to_float() else panic("it's a number")
  expect low <= F64(top) / F64(bottom) <= high and high - low <= low * 0.0010001
}
