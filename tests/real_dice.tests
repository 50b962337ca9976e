// Checks the weighted rolls on sources that only have plain rolls. Their exact odds are found by
// passing those rolls on to a search.
import big { Nat }
import odds { Budget, Dice, Fraction, Odds }
import random

// A user's own source. It can't hold a search's dice, so it fails when it needs another roll.
type PlainSource { faces: List<Int>, used: Size = 0 }
type Needs { sides: Int }

PlainSource is Dice {
  fn below(edit self, sides: Int) -> Int fails Needs {
    face = @faces.get(@used) else fail Needs { sides }
    if not 0 <= face < sides { panic("the same dice are rolled each time") }
    @used += 1
    face
  }
}

// Explores a function on a plain source, each of whose rolls is one of the search's.
fn on_plain_source<E>(function: fn(edit PlainSource) -> Int fails Needs | E) -> Odds<Int> {
  found = odds.explore(
    (edit dice) => {
      var faces = List<Int>()
      loop {
        var source = PlainSource { faces }
        return function(edit source) catch Needs(next) {
          faces.push(dice.below(next.sides))
          continue
        }
      }
    },
    Budget { max_rolls: 10 },
  )

  found.odds
}

test "a pick on a plain source matches its weights exactly" {
  found = on_plain_source((edit source) => source.pick([1, 0, 2, 3]))
  expect found.compare_to(Odds.weighted([(0, 1), (1, 0), (2, 2), (3, 3)])) == :matches
}

test "every small chance on a plain source is exact" {
  tries = each(1..=6)
  wins = each(0..=tries)
  found = on_plain_source((edit source) => if source.chance_of(wins, tries) { 1 } else { 0 })
  expect found.probability(1) == Fraction(wins, tries)
}

type Weight = Int where it >= 0

fn total_of(weights: [Int]) -> Nat {
  var total = Nat.zero()
  for weight in weights { total = total.add(Nat.from_u64(u64(weight))) }
  total
}

// Only a roll that lands between two faces goes on, so next to nothing is left after ten bytes.
fn check_huge_pick(weights: [Int]) {
  found = on_plain_source((edit source) => source.pick(weights))
  expect found.unexplored().to_float() < 1e-23
  for face, weight in weights {
    expect found.bounds(face).has(Fraction.of(Nat.from_u64(u64(weight)), total_of(weights)))
  }

  expect found.outcomes().all(face => weights[face] > 0)
}

test "a total that's too large for a die keeps its smallest weight" {
  most = Int.max_value()
  check_huge_pick(each<List<Int>>([most, most - 1, 1], [0, 1, 0, most, 0], [most, most, most]))
}

test "any total that's too large for a die has its odds" (first: Weight, second: Weight) {
  check_huge_pick([first, 1, 0, Int.max_value(), second])
}

test "the largest total that fits is one die" {
  var source = PlainSource { faces: [Int.max_value() - 1] }
  expect source.pick([Int.max_value() - 1, 0, 1]) == 2
}

test "the ordinary generator never lands on a weight of 0" (seed: Int, weights: List<Weight>) {
  var rng = random.new(seed)
  listed: List<Int> = weights.flat_map(weight => [0, Int(weight)]) + [1, 0]
  expect listed[rng.pick(listed)] > 0
  expect not rng.chance_of(0, 5) and rng.chance_of(5, 5)
}
