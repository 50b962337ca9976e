// The source of rolls that a randomized function is written against.
import random

// A function that takes `edit dice: any Dice` can be explored, replayed, and shipped with a
// `random.Rng`, so the code that's measured is the code that runs.
pub trait Dice {
  type Failure

  // Returns a number from 0 to `sides - 1`, each equally likely.
  below(edit self, sides: Int) -> Int fails Self.Failure
    require sides >= 1
    claim if succeeds { 0 <= result < sides }
}

random.Rng is Dice {
  fn below(edit self, sides: Int) -> Int fails nothing { random.Rng.below(edit self, sides) }
}

// Returns a number from `low` to `high`, including both, each equally likely.
pub fn Dice.between(edit self, low: Int, high: Int) -> Int fails Self.Failure {
  require low <= high, i128(high) - low < Int.max_value()
  claim if succeeds { low <= result <= high }

  low + @below(high - low + 1)
}
