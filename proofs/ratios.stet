// Lemmas about how fractions compare.
part of proved

// Moving two fractions outward doesn't shrink their difference.
proof fn widening(
  upper: Fraction,
  lower: Fraction,
  higher: Fraction,
  lesser: Fraction,
  margin: Fraction,
) {
  claim if not higher.is_below(upper) and not lower.is_below(lesser) {
    (if excess(upper, lower, margin) >= 0 { excess(higher, lesser, margin) >= 0 })
      and (if excess(upper, lower, margin) > 0 { excess(higher, lesser, margin) > 0 })
  }

  if not higher.is_below(upper) and not lower.is_below(lesser) {
    prove excess(higher, lower, margin) * upper.denominator.value()
      >= excess(upper, lower, margin) * higher.denominator.value()
    prove excess(higher, lesser, margin) * lower.denominator.value()
      >= excess(higher, lower, margin) * lesser.denominator.value()
    keeps_sign(
      excess(upper, lower, margin),
      higher.denominator.value(),
      excess(higher, lower, margin),
      upper.denominator.value(),
    )
  }
}

proof fn keeps_sign(a: Int, b: Int, c: Int, d: Int) {
  require b > 0, d > 0, a * b <= c * d
  claim (a < 0 or c >= 0) and (a <= 0 or c > 0)
}

// If `upper` isn't above `lower`, its upper bound is within both remainders of their lower bound.
proof fn within_remainders(
  upper: Odds<Int>,
  lower: Odds<Int>,
  outcome: Int,
  high: Fraction,
  low: Fraction,
  most: Fraction,
) {
  require not is_above(upper, lower, outcome), is_both_remainders(most, upper, lower)
  require high.is_ratio(upper.weight_of(outcome) + upper.remainder.value(), upper.whole.value())
  require low.is_ratio(lower.weight_of(outcome), lower.whole.value())
  claim excess(high, low, most) <= 0

  (mine, theirs) = (upper.whole.value(), lower.whole.value())
  a = (upper.weight_of(outcome) + upper.remainder.value()) * theirs
  b = lower.weight_of(outcome) * mine
  c = upper.remainder.value() * theirs + lower.remainder.value() * mine
  prove a - b - c <= 0
  excess_of_ratios(high, low, most, a, b, c, mine * theirs)
}

proof fn excess_of_ratios(
  upper: Fraction,
  lower: Fraction,
  margin: Fraction,
  a: Int,
  b: Int,
  c: Int,
  whole: Int,
) {
  require upper.is_ratio(a, whole), lower.is_ratio(b, whole), margin.is_ratio(c, whole), whole > 0
  claim if a - b - c <= 0 { excess(upper, lower, margin) <= 0 }

  denominators = upper.denominator.value() * lower.denominator.value() * margin.denominator.value()
  prove excess(upper, lower, margin) * whole == (a - b - c) * denominators
}
