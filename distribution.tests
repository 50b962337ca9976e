import random
import ./dice { Dice }
import ./exploration { Budget }
import ./search { explore }

test "a uniform target shares one equally" {
  target = Odds.uniform([4, 5, 6])
  expect target.outcomes() == [4, 5, 6] and target.is_exact()
  expect target.probability(5) == Fraction(1, 3) and target.probability(7) == Fraction(0)
}

test "a weighted target is in proportion to its weights" (weights: List<u8>) {
  listed = List.filled_by(weights.size, at => (at, Int(weights[at])))
  sum = weights.sum(weight => Int(weight))
  if sum == 0 {
    expect Odds.weighted(listed) fails :no_weight
    return
  }

  target = Odds.weighted(listed)
  stated = Odds.exactly(listed.map(((at, weight)) => (at, Fraction(weight, sum))))
  for at, weight in weights {
    expect target.probability(at) == Fraction(weight, sum)
    expect stated.probability(at) == Fraction(weight, sum)
  }
}

fn refusal(probabilities: [(Int, Fraction)]) -> Text {
  _ = Odds.exactly(probabilities) catch problem { return "{problem}" }
  "accepted"
}

test "a target that isn't a distribution is refused" {
  (half, third) = (Fraction(1, 2), Fraction(1, 3))
  expect refusal([]) == "the target has no possible outcome"
  expect refusal([(1, half), (1, half)]) == "the target's outcome at position 1 is listed twice"
  expect refusal([(1, half), (2, third)])
    == "the target's probabilities add up to 5/6, and not to 1"
  expect refusal([(1, Fraction(2))]) == "the target's probabilities add up to 2, and not to 1"
  expect Odds.uniform([1, 2, 1]) fails :repeated(2)
}

type Small = Int where 0 <= it <= 3
type Stated = List<(Small, Small)> where it.size <= 4

test "stated probabilities are accepted just when they're a distribution" (
  stated: Stated,
  parts: Small,
) {
  whole = parts + 1
  is_repeated = Set.of(stated.map(pair => pair.0)).size < stated.size
  listed = stated.map(((outcome, weight)) => (Int(outcome), Fraction(weight, whole)))
  expect (refusal(listed) == "accepted")
    == (not is_repeated and stated.sum(pair => Int(pair.1)) == whole)
}

test "any outcome may get all of the remainder" {
  weights = Map.of_pairs([(1, Product.of(Nat.from_u64(2))), (2, Product.of(Nat.from_u64(3)))])
  partial = Odds.of_weights(weights, Nat.from_u64(1), Nat.from_u64(6))
  expect partial.unexplored() == Fraction(1, 6) and partial.probability(1) is none
  expect partial.bounds(1) == Bounds { low: Fraction(1, 3), high: Fraction(1, 2) }
  expect partial.bounds(9) == Bounds { low: Fraction(0), high: Fraction(1, 6) }
}

test "bounds include both of their ends" {
  bounds = Bounds { low: Fraction(2, 6), high: Fraction(4, 6) }
  sixths = each(0..=6)
  expect bounds.has(Fraction(sixths, 6)) == (2 <= sixths <= 4)
}

test "an exact probability is printed as a fraction while its denominator fits in 64 bits" {
  (out_of, printed) = each(
    (Nat.from_u64(u64.max_value()), "1/18446744073709551615"),
    (Nat.from_u64(1).shl(64), "about 5.42101086243e-20"),
  )

  rare = Fraction.of(Nat.from_u64(1), out_of)
  target = Odds.exactly([(0, rare), (1, try Fraction(1).checked_sub(rare))])
  expect "{target.bounds(0)}" == printed
}

// Returns odds for the outcomes 0, 1 and so on, leaving out those that have no weight.
fn partial_odds(weights: [u64], remainder: u64) -> Odds<Int> {
  require remainder > 0 or weights.any(weight => weight > 0)

  var found = Map<Int, Product>()
  for outcome, weight in weights {
    if weight > 0 { found[outcome] = Product.of(Nat.from_u64(weight)) }
  }

  Odds.of_weights(found, Nat.from_u64(remainder), Nat.from_u64(weights.sum() + remainder))
}

test "the order and scale of a target don't matter" {
  expect Odds.uniform([1, 2]).compare_to(Odds.weighted([(2, 7), (9, 0), (1, 7)])) == :matches
}

test "a target on the edge of the bounds isn't ruled out" {
  found = partial_odds([1, 2], 1)
  expect found.compare_to(Odds.weighted([(0, 1), (1, 1)])) == :undecided(Fraction(1, 4))
  expect found.compare_to(Odds.weighted([(0, 1), (1, 3)])) == :undecided(Fraction(1, 4))
  expect found.compare_to(Odds.weighted([(0, 1), (1, 2), (2, 1)])) == :undecided(Fraction(1, 4))
  expect found.compare_to(Odds.weighted([(0, 1_000_001), (1, 1_000_000)])) is :biased(_)
}

test "an outcome that only one side has is a bias, and the widest gap comes first" {
  :biased(differences) = Odds.uniform([1, 2]).compare_to(Odds.weighted([(1, 2), (3, 1)])) else {
    panic("the bias was missed")
  }

  expect differences.map(listed => (listed.outcome, "{listed.gap}"))
    == [(2, "1/2"), (3, "1/3"), (1, "1/6")]
}

// The model tries both ends of each side's bounds, for every outcome and for one that's never seen.
fn furthest_apart(first: Odds<Int>, second: Odds<Int>) -> Fraction {
  var furthest = Fraction(0)
  for outcome in first.outcomes() + second.outcomes() + [-1] {
    (left, right) = (first.bounds(outcome), second.bounds(outcome))
    for mine in [left.low, left.high] {
      for theirs in [right.low, right.high] {
        distance =
          mine.checked_sub(theirs) else theirs.checked_sub(mine) else panic("one is larger")
        if furthest.is_less_than(distance) { furthest = distance }
      }
    }
  }

  furthest
}

test "an undecided limit is the furthest apart that any outcome can be" (
  mine: List<u8>,
  theirs: List<u8>,
  my_rest: u16,
  their_rest: u16,
) {
  found = partial_odds(mine.map(weight => u64(weight)), u64(my_rest) + 1)
  target = partial_odds(theirs.map(weight => u64(weight)) + [1], their_rest)
  if found.compare_to(target) is :undecided(most) {
    expect most == furthest_apart(found, target) and not Fraction(1).is_less_than(most)
    expect target.compare_to(found) == :undecided(most)
    if target.is_exact() { expect most == found.unexplored() }
  }
}

// Each side shares out sixths between two outcomes and its remainder. Any sixth that lies within
// both bounds shows that an outcome could have the same probability on both sides.
test "every small pair of odds gets the verdict that a search of the sixths gives" {
  var sides = List<(List<u64>, u64)>()
  for first in u64(0)..=6 {
    for second in 0..=6 - first { sides.push(([first, second], 6 - first - second)) }
  }

  for (mine, my_rest) in sides {
    for (theirs, their_rest) in sides {
      apart = [0, 1].filter(outcome => [0, 1, 2, 3, 4, 5, 6].all(sixths => {
        not (mine[outcome] <= sixths <= mine[outcome] + my_rest
          and theirs[outcome] <= sixths <= theirs[outcome] + their_rest)
      }))

      (found, target) = (partial_odds(mine, my_rest), partial_odds(theirs, their_rest))
      match found.compare_to(target) {
        :matches => expect mine == theirs and my_rest + their_rest == 0
        :undecided(most) => {
          expect apart.is_empty() and my_rest + their_rest > 0
          expect most == furthest_apart(found, target)
        }
        :biased(differences) => {
          expect not apart.is_empty() and differences.map(each => each.outcome).sorted() == apart
          for Difference { outcome, found: left, expected: right, gap } in differences {
            expect left == found.bounds(outcome) and right == target.bounds(outcome)
            expect left.high.add(gap) == right.low or right.high.add(gap) == left.low
          }
        }
      }
    }
  }
}

test "differences are listed once each, with the widest gap first" (
  mine: List<u8>,
  theirs: List<u8>,
  rest: u8,
) {
  found = partial_odds(mine.map(weight => u64(weight)) + [1], rest)
  target = partial_odds(theirs.map(weight => u64(weight)) + [1], 0)
  if found.compare_to(target) is :biased(differences) {
    expect Set.of(differences.map(listed => listed.outcome)).size == differences.size
    expect differences.all(listed => not listed.gap.is_zero())
    for at in 1..differences.size {
      expect not differences[at - 1].gap.is_less_than(differences[at].gap)
    }
  }
}

test "a weight can be any Int that isn't negative" {
  largest = Odds.weighted([(1, Int.max_value()), (2, Int.max_value())])
  expect largest.compare_to(Odds.uniform([1, 2])) == :matches
  _ = Odds.weighted([(1, 5), (2, -1)]) catch problem {
    expect "{problem}" == "the target's weight at position 1 is negative"
    return
  }

  panic("a negative weight was accepted")
}

// Odds in which each weight is a number times one of two long factors, which it shares or not.
fn with_long_factors(weights: [(u8, Bool)], is_shared: Bool) -> Odds<Int> {
  factors = [3, 5].map(base => Product.of(Nat.from_u64(u64(base)).pow(400)).shareable())
  var found = Map<Int, Product>(), whole = Nat.zero()
  for outcome, (count, is_second) in weights + [(1, false)] {
    weight = factors[Int(is_second)].times_count(count)
    found[outcome] = if is_shared { weight } else { Product.of(weight.to_nat()) }
    whole = weight.plus(whole)
  }

  Odds.of_weights(found, Nat.zero(), whole)
}

test "weights that share their factors act like any others" (weights: List<(u8, Bool)>, seed: Int) {
  (shared, plain) = (with_long_factors(weights, true), with_long_factors(weights, false))
  expect plain.outcomes().all(outcome => shared.bounds(outcome) == plain.bounds(outcome))
  expect shared.compare_to(plain) == :matches

  passes = plain.outcomes().filter(outcome => outcome % 2 == weights.size % 2)
  narrowed = [shared, plain].map(source => source.given(outcome => passes.has(outcome)))
  expect narrowed[0].compare_to(narrowed[1]) == :matches

  drawn = [shared, plain].map(source => {
    var rng = random.new(seed)
    (rng.draw(source), "{explore((edit dice) => dice.draw(source), Budget {})}")
  })

  expect drawn[0] == drawn[1]
}

test "a digest tells apart weights that only differ in their shared factors" {
  choices: List<List<(u8, Bool)>> = [
    [(1, false), (1, true), (1, true), (1, false)],
    [(1, false), (1, true), (1, false), (1, true)],
    [(1, true), (1, false), (1, false), (1, true)],
  ]

  expect Set.of(choices.map(weights => with_long_factors(weights, true).digest())).size == 3
}
