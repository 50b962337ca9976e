// The source of rolls that a randomized function is written against.
import big { Nat }
import random
import ./distribution { Odds }
import ./weights { Weights }

// A function that takes `edit dice: any Dice` can be explored, replayed, and shipped with a
// `random.Rng`, so the code that's measured is the code that runs.
pub trait Dice {
  type Failure

  // Returns a number from 0 to `sides - 1`, each equally likely.
  below(edit self, sides: Int) -> Int fails Self.Failure
    require sides >= 1
    claim if succeeds { 0 <= result < sides }

  // Returns a face in proportion to its weight. A source of your own can leave this out, and then
  // it's made from plain rolls.
  roll_weighted(edit self, weights: Weights) -> Int fails Self.Failure {
    claim if succeeds { weights.weight_of(result) > 0 }

    by_plain_rolls(edit self, weights)
  }

  // The same for the faces of unfinished odds, which real dice refuse.
  roll_unfinished(edit self, weights: Weights) -> Int fails Self.Failure | UnfinishedOdds {
    claim if succeeds { weights.weight_of(result) > 0 }

    fail UnfinishedOdds {}
  }
}

// Real dice were asked to draw from odds that leave something unexplored. They'd have to share that
// out among the known outcomes, which would change their probabilities.
pub data UnfinishedOdds {}

pub UnfinishedOdds is Shown {
  fn text(self) -> Text { "the odds are unfinished, so real dice can't draw from them" }
}

random.Rng is Dice {
  fn below(edit self, sides: Int) -> Int fails nothing { random.Rng.below(edit self, sides) }
}

// Returns a number from `low` to `high`, including both, each equally likely.
pub fn Dice.between(edit self, low: Int, high: Int) -> Int fails Self.Failure {
  require low <= high, i128(high) - low < Int.max_value()
  claim if succeeds { low <= result <= high }

  low + @below(high - low + 1)
}

// Returns true with a probability of `wins` in `tries`. Its face 0 is false, and 1 is true. It
// isn't named `chance`, since a `random.Rng` has a method of that name which takes a float.
pub fn Dice.chance_of(edit self, wins: Int, tries: Int) -> Bool fails Self.Failure {
  require tries >= 1, 0 <= wins <= tries
  claim if succeeds {
    if result { wins > 0 } else { wins < tries }
  }

  @pick([tries - wins, wins]) == 1
}

// Returns a position in `weights`, from 0, in proportion to its weight.
pub fn Dice.pick(edit self, weights: [Int]) -> Int fails Self.Failure {
  require weights.all(weight => weight >= 0), weights.any(weight => weight > 0)
  claim if succeeds { 0 <= result < weights.size and weights[result] > 0 }

  @roll_weighted(Weights.of_list(weights))
}

// Returns an outcome with its probability in `odds`. Its face is its position in `odds.outcomes()`.
pub fn Dice.draw<T: Key + Copy + Owned>(edit self, odds: Odds<T>) -> T
    fails Self.Failure | UnfinishedOdds {
  claim if succeeds { odds.weight_of(result) > 0 }

  face = if odds.is_exact() { @roll_weighted(odds.faces) } else { @roll_unfinished(odds.faces) }
  odds.outcome_at(face)
}

// Lays the weights end to end, and returns the face under a random point.
internal fn by_plain_rolls<Source: Dice>(edit dice: Source, weights: Weights) -> Int
    fails Source.Failure {
  claim if succeeds { weights.weight_of(result) > 0 }

  total = weights.total()
  if total.to_u64() is some(sides) and sides <= Int.max_value() {
    return weights.face_at(Nat.from_u64(u64(dice.below(Int(sides)))))
  }

  // No die is that large, so this rolls the bytes of an endless fraction of the total, until the
  // rest can't change the face. The point is at least `low`, and below `low + total`, over 2^bits.
  last = total.checked_sub(Nat.from_u64(1)) else panic("the total is too large to be zero")
  var low = Nat.zero(), bits = 0
  loop {
    low = low.shl(8).add(total.mul(Nat.from_u64(u64(dice.below(256)))))
    bits += 8
    face = weights.face_at(low.shr(bits))
    if face == weights.face_at(low.add(last).shr(bits)) { return face }
  }
}
