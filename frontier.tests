import big { Nat }

type Power = Int where 1 <= it <= 4
type Ways = Int where 1 <= it <= 3
type Step = add(Ways, Power) | pop

// Most of these are too long for one machine word.
fn probability(ways: Ways, power: Power) -> Fraction {
  Fraction.of(Nat.from_u64(u64(ways)), Nat.from_u64(3).pow(30 * power))
}

test "a frontier agrees with a list that's searched" (steps: List<Step>) {
  var frontier = Frontier<Int>.new(), model = List<((Power, Int), Int)>()
  for item, step in steps {
    match step {
      :add(ways, power) => {
        frontier.add(probability(ways, power), item)
        model.push(((power, -ways), item))
      }
      :pop => if model.map(entry => entry.0).min() is some(least) {
        items = model.filter(entry => entry.0 == least).map(entry => entry.1)
        expect frontier.pop() == Group { probability: probability(-least.1, least.0), items }
        model.retain(entry => entry.0 != least)
      } else {
        expect frontier.pop() is none
      }
    }
  }
}

type Nudge = Int where -2 <= it <= 2
type Bits = Size where 2 <= it <= 70

test "fractions come out in order, however close they are" (near: List<(Ways, Nudge, Bits)>) {
  // Each is a few parts in 2^bits from a half, a third or a quarter.
  fractions = near.first_items(30).map(((ways, nudge, bits)) => {
    one = Nat.from_u64(1).shl(bits)
    Fraction.of(one.to_integer().add_int(nudge).magnitude, one.mul(Nat.from_u64(u64(ways + 1))))
  })

  var frontier = Frontier<Int>.new(), expected = Set.of(fractions).keys()
  for fraction in fractions { frontier.add(fraction, 0) }
  expected.sort_with((first, second) => second.is_less_than(first))
  for fraction in expected { expect frontier.pop()?.probability == fraction }
}
