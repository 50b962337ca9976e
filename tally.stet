// Adds up the weight of each outcome, once a search has ended and its whole is known.
import big { Nat }
import ./distribution { Odds, total, weight_in }
import ./fraction { divide_exactly }
import ./long_numbers { plain_outcomes }
import ./product { Product }
import ./ratio { Ratio }
import ./whole { quotient, quotient_is }

// The first `plain_count` outcomes have their weights in one piece. A later one shares its unit,
// which is the weight of one way out of its denominator. `units` has just those that are shared.
internal type Tally<T: Key + Copy + Owned> {
  internal readonly whole: Nat,
  internal readonly weights: Map<T, Product> = Map(),
  plain_count: Int,
  units: Map<Product, Product> = Map(),
}
  claim every out_of, unit in @units { unit.value() * out_of.value() == @whole.value() }

internal fn Tally.new(take whole: Nat, plain_limbs: Size) -> Tally<T> {
  claim result.whole.value() == (old whole).value() and result.weights.is_empty()

  Tally { plain_count: plain_outcomes(whole, plain_limbs), whole }
}

// Adds some sequences, which are counted by outcome and each have this probability. Returns the
// weight of one of them.
internal fn Tally.add(edit self, settled: Map<T, Size>, probability: Ratio) -> Product {
  claim @whole.value() == (old @whole).value()
  claim result.value()
    == quotient(@whole.value(), probability.out_of.value()) * probability.ways.value()
  claim total(@weights) == total(old @weights) + result.value() * settled.values().sum()
  claim every outcome: T {
    weight_in(@weights, outcome)
      == weight_in(old @weights, outcome) + credit(settled, outcome, result.value())
  }

  unit = @unit_for(probability.out_of)
  each = unit.times(probability.ways)
  is_shared = add_settled(edit @weights, settled, each, @plain_count)
  if is_shared { _ = @units.get_or_insert(probability.out_of, unit) }
  each
}

internal fn Tally.into_odds(take self, take remainder: Nat) -> Odds<T> {
  proved require @whole.value() > 0, total(@weights) + remainder.value() == @whole.value()

  Odds.of_weights(take @weights, remainder, take @whole)
}

fn Tally.unit_for(self, out_of: Product) -> Product {
  proved require out_of.value() > 0
  claim result.value() * out_of.value() == @whole.value()
  claim result.value() == quotient(@whole.value(), out_of.value())

  unit = @units.get(out_of) else Product.of(divide_exactly(@whole, out_of.to_nat())).shareable()

  // `quotient` is opaque, and this is why an exact division gives it.
  proof quotient_is(@whole.value(), out_of.value(), unit.value())
  unit
}

// Returns true if some outcome's weight was left sharing the long factor of `each`.
fn add_settled<T: Key + Copy + Owned>(
  edit weights: Map<T, Product>,
  settled: Map<T, Size>,
  each: Product,
  plain_count: Int,
) -> Bool {
  claim total(weights) == total(old weights) + each.value() * settled.values().sum()
  claim every outcome: T {
    weight_in(weights, outcome)
      == weight_in(old weights, outcome) + credit(settled, outcome, each.value())
  }

  var is_shared = false
  for outcome, count in settled {
    gained = each.times_count(count)
    may_share = weights.size >= plain_count
    edit weight = weights.get_or_insert(outcome, Product.of(Nat.zero()))

    // Adding to a weight multiplies it out, so only a first weight can share.
    if may_share and weight.is_zero() {
      weight = gained
      is_shared = true
    } else {
      weight = Product.of(weight.plus(gained.to_nat()))
    }
  }

  is_shared
}

// The weight of those of some equal sequences that were settled with this outcome.
internal spec fn credit<T: Key + Copy + Owned>(
  settled: Map<T, Size>,
  outcome: T,
  each: Int,
) -> Int {
  each * (settled.get(outcome) else 0)
}
