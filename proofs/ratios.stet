// Lemmas about how fractions compare.
part of proved

// Moving two fractions outward doesn't shrink their difference.
proof fn widening(
  upper: Fraction,
  lower: Fraction,
  higher: Fraction,
  lesser: Fraction,
  margin: Fraction,
) {
  claim if not higher.is_below(upper) and not lower.is_below(lesser) {
    (if excess(upper, lower, margin) >= 0 { excess(higher, lesser, margin) >= 0 })
      and (if excess(upper, lower, margin) > 0 { excess(higher, lesser, margin) > 0 })
  }

  if not higher.is_below(upper) and not lower.is_below(lesser) {
    prove excess(higher, lower, margin) * upper.denominator.value()
      >= excess(upper, lower, margin) * higher.denominator.value()
    prove excess(higher, lesser, margin) * lower.denominator.value()
      >= excess(higher, lower, margin) * lesser.denominator.value()
    keeps_sign(
      excess(upper, lower, margin),
      higher.denominator.value(),
      excess(higher, lower, margin),
      upper.denominator.value(),
    )
  }
}

proof fn keeps_sign(a: Int, b: Int, c: Int, d: Int) {
  require b > 0, d > 0, a * b <= c * d
  claim (a < 0 or c >= 0) and (a <= 0 or c > 0)
}

// An outcome's upper bound in `upper` is within the limit of its lower bound in `lower`.
proof fn within_limit(
  upper: Odds<Int>,
  lower: Odds<Int>,
  outcome: Int,
  high: Fraction,
  low: Fraction,
  most: Fraction,
) {
  require is_furthest_apart(most, upper, lower) or is_furthest_apart(most, lower, upper)
  require high.is_ratio(upper.weight_of(outcome) + upper.remainder.value(), upper.whole.value())
  require low.is_ratio(lower.weight_of(outcome), lower.whole.value())
  claim excess(high, low, most) <= 0

  (mine, theirs) = (upper.whole.value(), lower.whole.value())
  a = (upper.weight_of(outcome) + upper.remainder.value()) * theirs
  b = lower.weight_of(outcome) * mine
  prove every c: Nat {
    if most.is_ratio(c.value(), mine * theirs) and lead(upper, lower, outcome) <= c.value() {
      excess(high, low, most) <= 0
    }
  } by {
    excess_of_ratios(high, low, most, a, b, c.value(), mine * theirs)
  }
}

// The limit is some outcome's lead, so it's at most 1.
proof fn limit_is_a_probability(first: Odds<Int>, second: Odds<Int>, most: Fraction) {
  require is_furthest_apart(most, first, second)
  claim most.numerator.value() <= most.denominator.value()

  leads_fit(first, second)
  leads_fit(second, first)
}

// No upper bound is above 1, so no lead is.
proof fn leads_fit(upper: Odds<Int>, lower: Odds<Int>) {
  claim covers_leads(upper.whole.value() * lower.whole.value(), upper, lower)

  prove upper.remainder.value() <= upper.whole.value()
  prove every outcome: Int {
    lead(upper, lower, outcome) <= upper.whole.value() * lower.whole.value()
  } by {
    prove upper.weight_of(outcome) + upper.remainder.value() <= upper.whole.value()
  }
}

proof fn excess_of_ratios(
  upper: Fraction,
  lower: Fraction,
  margin: Fraction,
  a: Int,
  b: Int,
  c: Int,
  whole: Int,
) {
  require upper.is_ratio(a, whole), lower.is_ratio(b, whole), margin.is_ratio(c, whole), whole > 0
  claim if a - b - c <= 0 { excess(upper, lower, margin) <= 0 }

  denominators = upper.denominator.value() * lower.denominator.value() * margin.denominator.value()
  prove excess(upper, lower, margin) * whole == (a - b - c) * denominators
}

// A smaller part of a larger group is a smaller share of it. The first three are out of one whole,
// and the rest out of another.
proof fn ratios_divide(part: Int, group: Int, whole: Int, larger: Int, fewer: Int, other: Int) {
  require part >= 0, group >= 0, whole > 0, larger >= 0, fewer >= 0, other > 0
  require part * other <= larger * whole, fewer * whole <= group * other
  claim part * fewer <= larger * group
}

// The smaller of two parts leaves the larger rest.
proof fn rests_compare(part: Int, rest: Int, whole: Int, larger: Int, left: Int, other: Int) {
  require part + rest == whole, larger + left == other, part * other <= larger * whole
  claim left * whole <= rest * other
}
