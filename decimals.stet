// Writes fractions briefly for reports. Floats won't do, since a bound has to be rounded outward,
// and a remainder can be smaller than any float.
import big { Nat }
import ./fraction { Fraction }

internal type Digits = Int where it >= 1

// Returns true if a fraction is short enough to read.
internal fn is_short(fraction: Fraction) -> Bool { fraction.denominator.to_u64() is not none }

// Rounds a fraction to some significant digits, and writes it as in 0.0625 or 6.25e-11.
internal fn decimal(fraction: Fraction, digits: Digits, rounding: Round) -> Text {
  if fraction.is_zero() { return "0" }

  // The fraction is within a factor of ten of 10^guess.
  guess = fraction.numerator.decimal().size - fraction.denominator.decimal().size
  is_under_guess = rounded(fraction, -guess, :down).is_zero()
  places = digits - 1 - if is_under_guess { guess - 1 } else { guess }
  significand = rounded(fraction, places, rounding).decimal()

  // Rounding up may have carried into another digit.
  exponent = significand.size - 1 - places
  shown = significand.trim_chars("0")
  if -4 <= exponent < 0 { return "0.{"0".repeat(-exponent - 1)}{shown}" }
  mantissa = if shown.size == 1 { shown } else { "{shown[..1]}.{shown[1..]}" }
  if exponent == 0 { mantissa } else { "{mantissa}e{exponent}" }
}

// Returns the fraction times 10^places, rounded to a whole number.
fn rounded(fraction: Fraction, places: Int, rounding: Round) -> Nat {
  ten = Nat.from_u64(10)
  top = fraction.numerator.mul(ten.pow(max(places, 0))).to_integer()
  bottom = fraction.denominator.mul(ten.pow(max(-places, 0))).to_integer()
  (top.div_rounded(bottom, rounding) else panic("a denominator isn't zero")).magnitude
}
