type Outcome = red | green | blue
type Sides = Int where 1 <= it <= 12

// A step's first number picks one of the open sequences.
type Step = settle(u8, Outcome) | split(u8, Sides) | carve(u8, Sides, Sides)

data Open { level: LevelId, probability: Fraction }

fn unreduced(ways: Int, out_of: Int) -> Ratio {
  require ways >= 0, out_of >= 1

  Ratio(Product.of(Nat.from_u64(u64(ways))), Product.of(Nat.from_u64(u64(out_of))))
}

// A new ledger, but with a whole of 3^size. A longer whole changes how it keeps its numbers.
fn with_whole(size: Size) -> Ledger<Outcome> {
  var ledger = Ledger<Outcome>.new()
  power = Product.of(Nat.from_u64(3).pow(size))
  _ = ledger.carve(first_level, Ratio(Product.of(Nat.from_u64(1)), power), 0)
  ledger
}

test "a ledger agrees with a list of fractions" (steps: List<Step>) {
  var ledger = with_whole(each(0, 50, 1_000))
  var settled = Map<Outcome, Fraction>(), untried = Fraction(0)
  var open: List<Open> = [Open { level: first_level, probability: Fraction(1) }]
  for step in steps {
    if open.is_empty() { break }
    match step {
      :settle(pick, outcome) => {
        sequence = open.remove(Int(pick) % open.size)
        ledger.settle(sequence.level, outcome)
        settled[outcome] = sequence.probability.add(settled.get(outcome) else Fraction(0))
      }
      :split(pick, sides) => {
        sequence = open.remove(Int(pick) % open.size)
        level = ledger.split(sequence.level, sides)
        open.grow_by(sides, Open {
          level,
          probability: sequence.probability.mul(Fraction(1, sides)),
        })
      }
      // Of a roll's faces, `count` have the weight `weight`, and one of weight 5 is never tried.
      :carve(pick, weight, count) => {
        sequence = open.remove(Int(pick) % open.size)
        whole = weight * count + 5
        level = ledger.carve(sequence.level, unreduced(weight, whole), count)
        open.grow_by(count, Open {
          level,
          probability: sequence.probability.mul(Fraction(weight, whole)),
        })

        untried = untried.add(sequence.probability.mul(Fraction(5, whole)))
      }
    }
  }

  var unexplored = untried
  for sequence in open { unexplored = unexplored.add(sequence.probability) }
  odds = ledger.odds(plain_limbs: each(0, max_plain_limbs))
  expect odds.unexplored() == unexplored
  for outcome in Outcome.all {
    expect odds.bounds(outcome).low == (settled.get(outcome) else Fraction(0))
  }
}

test "a level can have more open sequences than an Int can count" {
  var ledger = Ledger<Outcome>.new()
  halves = ledger.split(first_level, 2)
  level = ledger.split(halves, Int.max_value())
  expect ledger.split(halves, Int.max_value()) == level
  ledger.settle(level, :red)
  expect ledger.odds().bounds(:red).low == Fraction(1, 2).mul(Fraction(1, Int.max_value()))
}
