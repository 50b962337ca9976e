test "a uniform target shares one equally" {
  target = Odds.uniform([4, 5, 6])
  expect target.outcomes() == [4, 5, 6] and target.is_exact()
  expect target.probability(5) == Fraction(1, 3) and target.probability(7) == Fraction(0)
}

test "a weighted target is in proportion to its weights" (weights: List<u8>) {
  listed = List.filled_by(weights.size, at => (at, Size(weights[at])))
  sum = weights.sum(weight => Int(weight))
  if sum == 0 {
    expect Odds.weighted(listed) fails :no_weight
    return
  }

  target = Odds.weighted(listed)
  stated = Odds.exactly(listed.map(((at, weight)) => (at, Fraction(weight, sum))))
  for at, weight in weights {
    expect target.probability(at) == Fraction(weight, sum)
    expect stated.probability(at) == Fraction(weight, sum)
  }
}

fn refusal(probabilities: [(Int, Fraction)]) -> Text {
  _ = Odds.exactly(probabilities) catch problem { return "{problem}" }
  "accepted"
}

test "a target that isn't a distribution is refused" {
  (half, third) = (Fraction(1, 2), Fraction(1, 3))
  expect refusal([]) == "the target has no possible outcome"
  expect refusal([(1, half), (1, half)]) == "the target's outcome at position 1 is listed twice"
  expect refusal([(1, half), (2, third)])
    == "the target's probabilities add up to 5/6, and not to 1"
  expect refusal([(1, Fraction(2))]) == "the target's probabilities add up to 2, and not to 1"
  expect Odds.uniform([1, 2, 1]) fails :repeated(2)
}

test "any outcome may get all of the remainder" {
  weights = Map.of_pairs([(1, Nat.from_u64(2)), (2, Nat.from_u64(3))])
  partial = Odds.of_weights(weights, Nat.from_u64(1), Nat.from_u64(6))
  expect partial.unexplored() == Fraction(1, 6) and partial.probability(1) is none
  expect partial.bounds(1) == Bounds { low: Fraction(1, 3), high: Fraction(1, 2) }
  expect partial.bounds(9) == Bounds { low: Fraction(0), high: Fraction(1, 6) }
}

test "bounds include both of their ends" {
  bounds = Bounds { low: Fraction(2, 6), high: Fraction(4, 6) }
  sixths = each(0..=6)
  expect bounds.has(Fraction(sixths, 6)) == (2 <= sixths <= 4)
}
