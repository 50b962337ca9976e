// What's known about the probability of each outcome, of a function or of a target.
part condition, drawing, verdict, proofs/groups

import big { Nat }
import sha256 { Sha256 }
import ./decimals { decimal, is_short }
import ./fraction { Fraction, divide_exactly }
import ./product { Product }

// An outcome's probability is at least `low` and at most `high`.
pub data Bounds { low: Fraction, high: Fraction }

pub fn Bounds.has(self, probability: Fraction) -> Bool {
  claim result == @allows(probability)

  not probability.is_less_than(@low) and not @high.is_less_than(probability)
}

// Inexact bounds are rounded outward, so that what's printed is still true.
pub Bounds is Shown {
  fn text(self) -> Text {
    if @low != @high {
      return "{decimal(@low, 12, :down)} to {decimal(@high, 12, :up)}"
    }

    if is_short(@low) { "{@low}" } else { "about {decimal(@low, 12, :half_even)}" }
  }
}

// Every probability is kept as a weight out of `whole`, so that adding them up needs no division.
// The whole may be far longer than any one denominator, so weights can share their long factors.
pub type Odds<T: Key + Copy + Owned> {
  weights: Map<T, Product>,
  internal readonly remainder: Nat,
  internal readonly whole: Nat,
  summary: Summary,
}
  claim @whole.value() > 0
  claim @summary.fits(@weights, @whole)

  // The outcomes' probabilities and the unexplored remainder add up to exactly one.
  claim total(@weights) + @remainder.value() == @whole.value()

internal fn Odds.of_weights(
  take weights: Map<T, Product>,
  take remainder: Nat,
  take whole: Nat,
) -> Odds<T> {
  proved require whole.value() > 0, total(weights) + remainder.value() == whole.value()

  summary = summarize(weights, whole)
  Odds { weights, remainder, whole, summary }
}

// Returns the outcomes that a search found, in the order it found them, or those that a target
// lists. A condition leaves those that pass it.
pub fn Odds.outcomes(self) -> List<T> {
  claim result.sum(outcome => @weight_of(outcome)) + @remainder.value() == @whole.value()

  @weights.keys()
}

// Returns the probability of the sequences of rolls that weren't followed to their end. Given a
// condition, it's the most that they can have.
pub fn Odds.unexplored(self) -> Fraction {
  claim result.is_ratio(@remainder.value(), @whole.value())

  Fraction.of(@remainder, @whole)
}

// Returns true if nothing is unexplored, so that every probability is known.
pub fn Odds.is_exact(self) -> Bool {
  claim result == (@remainder.value() == 0)

  @remainder.is_zero()
}

// Returns the bounds for any outcome, even one that was never seen. The upper bound allows for all
// of the unexplored sequences leading to it.
pub fn Odds.bounds(self, outcome: T) -> Bounds {
  claim @has_bounds(outcome, result)

  weight = @weight(outcome)
  low = weight.over(@whole)
  Bounds { low, high: if @is_exact() { low } else { Fraction.of(weight.plus(@remainder), @whole) } }
}

fn Odds.weight(self, outcome: T) -> Product {
  claim result.value() == @weight_of(outcome)

  @weights.get(outcome) else Product.of(Nat.zero())
}

// Returns an outcome's exact probability, or none if some sequences are unexplored.
pub fn Odds.probability(self, outcome: T) -> Fraction? {
  claim (result is not none) == @is_exact()
  claim if result is some(exact) { exact.is_ratio(@weight_of(outcome), @whole.value()) }

  if @is_exact() { @bounds(outcome).low } else { none }
}

// Why a target was refused. `negative_weight` and `repeated` have the position in its list.
pub type BadTarget = no_weight | negative_weight(Size) | repeated(Size) | wrong_total(Fraction)

pub BadTarget is Shown {
  fn text(self) -> Text {
    match self {
      :no_weight => "the target has no possible outcome"
      :negative_weight(at) => "the target's weight at position {at} is negative"
      :repeated(at) => "the target's outcome at position {at} is listed twice"
      :wrong_total(sum) => "the target's probabilities add up to {sum}, and not to 1"
    }
  }
}

// Returns a target in which each of these outcomes is equally likely.
pub fn Odds.uniform(outcomes: [T]) -> Odds<T> fails BadTarget {
  claim succeeds
    == (outcomes.size > 0 and every at, outcome in outcomes {
      every earlier in 0..at { outcomes[earlier] != outcome }
    })

  claim if succeeds { result.is_exact() and result.whole.value() == outcomes.size }
  claim if succeeds {
    every outcome in outcomes { result.weight_of(outcome) == 1 }
  }

  Odds.weighted(outcomes.map(outcome => (outcome, 1)))
}

// Returns a target in which each outcome's probability is in proportion to its weight.
pub fn Odds.weighted(weights: [(T, Int)]) -> Odds<T> fails BadTarget {
  claim succeeds
    == (has_no_repeats(weights)
      and weights.all(pair => pair.1 >= 0)
      and weights.sum(pair => pair.1) > 0)
  claim if succeeds {
    result.is_exact() and result.whole.value() == weights.sum(pair => pair.1)
  }

  claim if succeeds {
    every pair in weights { result.weight_of(pair.0) == pair.1 }
  }

  if weights.find_where(pair => pair.1 < 0) is some(at) { fail :negative_weight(at) }
  in_proportion(weights.map(((outcome, weight)) => (outcome, Nat.from_u64(u64(weight)))))
}

// Returns a target with these probabilities, which have to add up to exactly one.
pub fn Odds.exactly(probabilities: [(T, Fraction)]) -> Odds<T> fails BadTarget {
  claim if succeeds { result.is_exact() }
  claim if succeeds {
    every pair in probabilities {
      pair.1.is_ratio(result.weight_of(pair.0), result.whole.value())
    }
  }

  var whole = Nat.from_u64(1)
  for (_, probability) in probabilities {
    whole = whole.mul(divide_exactly(probability.denominator, whole.gcd(probability.denominator)))
  }

  target = in_proportion(probabilities.map(((outcome, probability)) => {
    (outcome, probability.numerator.mul(divide_exactly(whole, probability.denominator)))
  }))

  if target.whole != whole { fail :wrong_total(Fraction.of(target.whole, whole)) }
  target
}

fn in_proportion<T: Key + Copy + Owned>(listed: [(T, Nat)]) -> Odds<T> fails BadTarget {
  claim succeeds == (has_no_repeats(listed) and listed.sum(pair => pair.1.value()) > 0)
  claim if succeeds {
    result.is_exact() and result.whole.value() == listed.sum(pair => pair.1.value())
  }

  claim if succeeds {
    every pair in listed { result.weight_of(pair.0) == pair.1.value() }
  }

  var weights = Map<T, Product>(), whole = Nat.zero()
  for at, (outcome, weight) in listed {
    invariant total(weights) == whole.value()
    invariant whole.value() == listed[..at].sum(pair => pair.1.value())
    invariant every done in 0..at { weights.get(listed[done].0) == Product.of(listed[done].1) }
    invariant every key, _ in weights {
      any done in 0..at { listed[done].0 == key }
    }

    // A repeat could be a slip, or be meant to count twice, and a guess would change the verdict.
    if weights.has(outcome) { fail :repeated(at) }
    weights[outcome] = Product.of(weight)
    whole = whole.add(weight)
  }

  if whole.is_zero() { fail :no_weight }
  Odds.of_weights(weights, Nat.zero(), whole)
}

pub spec fn has_no_repeats<T: Key, W: Exact>(listed: [(T, W)]) -> Bool {
  every at, pair in listed {
    every earlier in 0..at { listed[earlier].0 != pair.0 }
  }
}

internal spec fn total<T: Key>(weights: Map<T, Product>) -> Int {
  weights.values().sum(weight => weight.value())
}

internal spec fn weight_in<T: Key>(weights: Map<T, Product>, outcome: T) -> Int {
  if weights.get(outcome) is some(weight) { weight.value() } else { 0 }
}

pub spec fn Odds.weight_of(self, outcome: T) -> Int { weight_in(@weights, outcome) }

// Whether the bounds run from an outcome's own weight to that plus all of the remainder.
pub spec fn Odds.has_bounds(self, outcome: T, bounds: Bounds) -> Bool {
  bounds.low.is_ratio(@weight_of(outcome), @whole.value())
    and bounds.high.is_ratio(@weight_of(outcome) + @remainder.value(), @whole.value())
}

pub spec fn Bounds.allows(self, probability: Fraction) -> Bool {
  not probability.is_below(@low) and not @high.is_below(probability)
}
