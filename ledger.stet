// Accounts for all of the probability while a search runs.
//
// A sequence of rolls starts out open. It's then either settled with an outcome, or split into one
// open sequence for each face of the next die. Sequences that are equally probable share a level,
// so settling one only changes two counts, and big numbers are needed just once for each split.
import big { Integer, Nat }
import ./distribution { Odds, total }

// Each of a level's sequences has the probability `weight` out of the ledger's whole.
type Level<T: Key + Copy + Owned> { weight: Nat, open: i128, settled: Map<T, Size> = Map() }
  where open >= 0

internal type LevelId = Size

// The level of the empty sequence, which is the only one that's open in a new ledger.
internal const first_level: LevelId = 0

internal type Ledger<T: Key + Copy + Owned> { whole: Nat, levels: List<Level<T>> }
  claim @whole.value() > 0

  // No probability is ever lost or counted twice.
  claim weight_of_all(@levels) == @whole.value()

internal fn Ledger.new() -> Ledger<T> {
  one = Nat.from_u64(1)
  Ledger { whole: one, levels: [Level { weight: one, open: 1 }] }
}

// Records that one of a level's open sequences ends with this outcome.
internal fn Ledger.settle(edit self, id: LevelId, outcome: T) {
  edit level = @levels[id]
  level.open -= 1
  level.settled.get_or_insert(outcome, 0) += 1
}

// Replaces one of a level's open sequences with one for each side of a die, and returns their
// level.
internal fn Ledger.split(edit self, id: LevelId, sides: Int) -> LevelId {
  require sides >= 1

  weight = @divide_weight(id, Nat.from_u64(u64(sides)))
  @levels[id].open -= 1

  // A search goes in order of probability, so only the last level is worth trying to share.
  if @levels[@levels.size - 1].weight != weight { @levels.push(Level { weight, open: 0 }) }
  @levels[@levels.size - 1].open += sides
  @levels.size - 1
}

// Returns a level's weight divided by `sides`, and first scales all of the weights up if that
// wouldn't be a whole number.
fn Ledger.divide_weight(edit self, id: LevelId, sides: Nat) -> Nat {
  require not sides.is_zero()
  claim @levels.size == old @levels.size
  claim id < @levels.size and result.value() * sides.value() == @levels[id].weight.value()

  weight = @levels[id].weight
  if weight.div_rem(sides) is some(division) and division.remainder.is_zero() {
    return division.quotient
  }

  scale(edit @levels, sides)
  @whole = @whole.mul(sides)
  weight
}

fn scale<T: Key + Copy + Owned>(edit levels: List<Level<T>>, factor: Nat) {
  claim levels.size == old levels.size
  claim every at, level in levels {
    level.weight.value() == (old levels)[at].weight.value() * factor.value()
  }

  claim weight_of_all(levels) == weight_of_all(old levels) * factor.value()

  for at in 0..levels.size {
    invariant weight_of_all(levels[..at]) == weight_of_all((old levels)[..at]) * factor.value()

    levels[at].weight = levels[at].weight.mul(factor)
    prove level_weight(levels[at]) == level_weight((old levels)[at]) * factor.value()
  }
}

// Adds up the settled sequences by outcome. Those that are still open are the unexplored remainder.
internal fn Ledger.odds(self) -> Odds<T> {
  var weights = Map<T, Nat>(), remainder = Nat.zero()
  for at, level in @levels {
    invariant total(weights) + remainder.value() == weight_of_all(@levels[..at])

    add_settled(edit weights, level)
    remainder = remainder.add(level.weight.mul(Integer.from_i128(level.open).magnitude))
  }

  Odds.of_weights(weights, remainder, @whole)
}

fn add_settled<T: Key + Copy + Owned>(edit weights: Map<T, Nat>, level: Level<T>) {
  claim total(weights) == total(old weights) + level.weight.value() * level.settled.values().sum()

  for outcome, count in level.settled {
    edit weight = weights.get_or_insert(outcome, Nat.zero())
    weight = weight.add(level.weight.mul(Nat.from_u64(u64(count))))
  }
}

// The weight of all of a level's sequences together.
spec fn level_weight<T: Key + Copy + Owned>(level: Level<T>) -> Int {
  level.weight.value() * (level.open + level.settled.values().sum())
}

spec fn weight_of_all<T: Key + Copy + Owned>(levels: [Level<T>]) -> Int {
  levels.sum(level => level_weight(level))
}
