// The source of rolls that a randomized function is written against.
import big { Integer, Nat }
import random
import ./distribution { Odds }

// A function that takes `edit dice: any Dice` can be explored, replayed, and shipped with a
// `random.Rng`, so the code that's measured is the code that runs. A source of your own only needs
// `below`, and its other rolls are made from that.
pub trait Dice {
  type Failure

  // Returns a number from 0 to `sides - 1`, each equally likely.
  below(edit self, sides: Int) -> Int fails Self.Failure
    require sides >= 1
    claim if succeeds { 0 <= result < sides }

  // These two answer `pick` and `draw`. A source may already have methods with those names, and
  // couldn't then leave out a member that had one.
  face_of_pick(edit self, weights: [Int]) -> Int fails Self.Failure {
    require are_weights(weights)
    claim if succeeds { 0 <= result < weights.size and weights[result] > 0 }

    by_plain_rolls(edit self, total_of(weights), point => face_at(weights, point))
  }

  face_of_draw<T: Key + Copy + Owned>(edit self, odds: Odds<T>) -> Int
      fails Self.Failure | UnfinishedOdds {
    claim if succeeds { odds.face_weight(result) > 0 }

    if not odds.is_exact() { fail UnfinishedOdds {} }
    by_plain_rolls(edit self, odds.whole, point => odds.face_at(point))
  }
}

// Real dice were asked to draw from odds that leave something unexplored. They'd have to share that
// out among the known outcomes, which would change their probabilities.
pub data UnfinishedOdds {}

pub UnfinishedOdds is Shown {
  fn text(self) -> Text { "the odds are unfinished, so real dice can't draw from them" }
}

random.Rng is Dice {
  fn below(edit self, sides: Int) -> Int fails nothing { random.Rng.below(edit self, sides) }
}

// Returns a number from `low` to `high`, including both, each equally likely.
pub fn Dice.between(edit self, low: Int, high: Int) -> Int fails Self.Failure {
  require low <= high, i128(high) - low < Int.max_value()
  claim if succeeds { low <= result <= high }

  low + @below(high - low + 1)
}

// Returns true with a probability of `wins` in `tries`. Its face 0 is false, and 1 is true. It
// isn't named `chance`, since a `random.Rng` has a method of that name which takes a float.
pub fn Dice.chance_of(edit self, wins: Int, tries: Int) -> Bool fails Self.Failure {
  require tries >= 1, 0 <= wins <= tries
  claim if succeeds {
    if result { wins > 0 } else { wins < tries }
  }

  @face_of_pick([tries - wins, wins]) == 1
}

// Returns a position in `weights`, from 0, in proportion to its weight.
// allow(slow-guard): A pick goes through all of its weights anyway.
pub fn Dice.pick(edit self, weights: [Int]) -> Int fails Self.Failure {
  require are_weights(weights)
  claim if succeeds { 0 <= result < weights.size and weights[result] > 0 }

  @face_of_pick(weights)
}

// Returns an outcome with its probability in `odds`. Its face is its position in `odds.outcomes()`.
pub fn Dice.draw<T: Key + Copy + Owned>(edit self, odds: Odds<T>) -> T
    fails Self.Failure | UnfinishedOdds {
  claim if succeeds { odds.weight_of(result) > 0 }

  odds.outcome_at(@face_of_draw(odds))
}

pub fn are_weights(weights: [Int]) -> Bool {
  weights.all(weight => weight >= 0) and weights.any(weight => weight > 0)
}

// Returns the face under a random point below `total`.
internal fn by_plain_rolls<Source: Dice>(
  edit dice: Source,
  total: Nat,
  face_under: fn(Nat) -> Int,
) -> Int fails Source.Failure {
  if total.to_u64() is some(sides) and sides <= Int.max_value() {
    return face_under(Nat.from_u64(u64(dice.below(Int(sides)))))
  }

  // No die is that large, so this rolls the bytes of an endless fraction of the total, until the
  // rest can't change the face. The point is at least `low`, and below `low + total`, over 2^bits.
  last = total.checked_sub(Nat.from_u64(1)) else panic("the total is too large to be zero")
  var low = Nat.zero(), bits = 0
  loop {
    low = low.shl(8).add(total.mul(Nat.from_u64(u64(dice.below(256)))))
    bits += 8
    face = face_under(low.shr(bits))
    if face == face_under(low.add(last).shr(bits)) { return face }
  }
}

internal fn total_of(weights: [Int]) -> Nat {
  proved require are_weights(weights)
  claim result.value() == weights.sum()

  Integer.from_i128(weights.sum(weight => i128(weight))).magnitude
}

// Lays the weights end to end, and returns the face that covers this point.
fn face_at(weights: [Int], point: Nat) -> Int {
  claim 0 <= result < weights.size
    and 0 <= point.value() - weights[..result].sum() < weights[result]

  var left = point.to_integer().to_i128() else panic("the point is below the total")
  for face, weight in weights {
    if left < weight { return face }
    left -= weight
  }

  panic("the point is below the total")
}
