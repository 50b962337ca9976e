import big { Nat }
import ./fraction { Fraction }
import ./product { Product }

// A frontier of positions in a list of fractions, and a list of them that's searched instead.
type Pair {
  fractions: List<Fraction> = [],
  frontier: Frontier<Size> = Frontier.new(),
  model: List<Size> = [],
  asked: Set<Size> = Set(),
}

// Each position has its own way of writing a fraction.
fn written(fraction: Fraction, at: Size) -> Ratio {
  factor = Product.of(Nat.from_u64(7).pow(at % 4 * 100))
  Ratio.of(fraction).times(Ratio(factor, factor))
}

fn Pair.add(edit self, fraction: Fraction) {
  at = @fractions.size
  @fractions.push(fraction)
  @frontier.add(written(fraction, at).rank(), at)
  @model.push(at)
}

fn Pair.check_pop(edit self) {
  popped = @frontier.pop(at => {
    expect @asked.add(at)
    written(@fractions[at], at)
  })

  if @model.is_empty() {
    expect popped is none
    return
  }

  best =
    @model.filter(at => not @model.any(other => @fractions[at].is_less_than(@fractions[other])))
  expect popped?.sorted() == best
  @model.retain(at => not best.has(at))
}

type Power = Int where 1 <= it <= 4
type Ways = Int where 1 <= it <= 3
type Step = add(Ways, Power) | pop

// Most of these are too long for one machine word.
fn probability(ways: Ways, power: Power) -> Fraction {
  Fraction.of(Nat.from_u64(u64(ways)), Nat.from_u64(3).pow(30 * power))
}

test "a frontier agrees with a list that's searched" (steps: List<Step>) {
  var pair = Pair {}
  for step in steps {
    match step {
      :add(ways, power) => pair.add(probability(ways, power))
      :pop => pair.check_pop()
    }
  }
}

type Nudge = Int where -2 <= it <= 2
type Bits = Size where 2 <= it <= 70

test "fractions come out in order, however close they are" (near: List<(Ways, Nudge, Bits)>) {
  // Each is a few parts in 2^bits from a half, a third or a quarter.
  fractions = near.first_items(30).map(((ways, nudge, bits)) => {
    one = Nat.from_u64(1).shl(bits)
    Fraction.of(one.to_integer().add_int(nudge).magnitude, one.mul(Nat.from_u64(u64(ways + 1))))
  })

  is_interleaved = each(false, true)
  var pair = Pair {}
  for at, fraction in fractions {
    pair.add(fraction)
    if is_interleaved and at % 3 == 2 { pair.check_pop() }
  }

  while not pair.model.is_empty() { pair.check_pop() }
}

test "probabilities that are far apart are never worked out" {
  var pair = Pair {}
  for parts in 1..20 { pair.add(Fraction(1, parts)) }
  while not pair.model.is_empty() { pair.check_pop() }
  expect pair.asked.is_empty()
}
