// Accounts for all of the probability while a search runs.
//
// A sequence of rolls starts out open. It's then either settled with an outcome, or split into one
// open sequence for each face of the next die. Sequences that are equally probable share a level,
// so settling one only changes two counts, and big numbers are needed just once for each split.
import big { Integer, Nat }
import ./distribution { Odds, total, weight_in }

// Each of a level's sequences has the probability `weight` out of the ledger's whole.
type Level<T: Key + Copy + Owned> { weight: Nat, open: i128, settled: Map<T, Size> = Map() }
  where open >= 0

internal type LevelId = Size

// The level of the empty sequence, which is the only one that's open in a new ledger.
internal const first_level: LevelId = 0

internal type Ledger<T: Key + Copy + Owned> { internal readonly whole: Nat, levels: List<Level<T>> }
  claim @whole.value() > 0

  // No probability is ever lost or counted twice.
  claim weight_of_all(@levels) == @whole.value()

internal fn Ledger.new() -> Ledger<T> {
  claim result.is_one_in(first_level, 1)
  claim every outcome: T { result.weight_of(outcome) == 0 }
  claim result.open_weight() == result.whole.value()

  one = Nat.from_u64(1)
  Ledger { whole: one, levels: [Level { weight: one, open: 1 }] }
}

// Records that one of a level's open sequences ends with this outcome.
internal fn Ledger.settle(edit self, id: LevelId, outcome: T) {
  // That outcome gains the probability of one sequence, and no other outcome gains or loses any.
  claim every other: T {
    @weight_of(other)
      == (old self).weight_of(other) + if other == outcome { @weight_at(id) } else { 0 }
  }

  claim @open_weight() == (old self).open_weight() - @weight_at(id)
  claim @whole == old @whole and @is_scaled(old self, 1)

  edit level = @levels[id]
  level.open -= 1
  level.settled.get_or_insert(outcome, 0) += 1
}

// Replaces one of a level's open sequences with one for each side of a die, and returns their
// level.
internal fn Ledger.split(edit self, id: LevelId, sides: Int) -> LevelId {
  require sides >= 1

  // The new sequences share the old one's probability equally, and no other probability changes.
  claim @weight_at(result) * sides == @weight_at(id)
  claim @is_scaled(old self, @growth(old self))
  claim @open_weight() == (old self).open_weight() * @growth(old self)
  claim every outcome: T {
    @weight_of(outcome) == (old self).weight_of(outcome) * @growth(old self)
  }

  weight = @divide_weight(id, Nat.from_u64(u64(sides)))
  @levels[id].open -= 1

  // A search goes in order of probability, so only the last level is worth trying to share.
  if @levels[@levels.size - 1].weight != weight { @levels.push(Level { weight, open: 0 }) }
  @levels[@levels.size - 1].open += sides
  @levels.size - 1
}

// Returns a level's weight divided by `sides`, and first scales all of the weights up if that
// wouldn't be a whole number.
fn Ledger.divide_weight(edit self, id: LevelId, sides: Nat) -> Nat {
  require not sides.is_zero()
  claim @levels.size == old @levels.size
  claim id < @levels.size and result.value() * sides.value() == @levels[id].weight.value()
  claim @is_scaled(old self, @growth(old self))
  claim @open_weight() == (old self).open_weight() * @growth(old self)
  claim every outcome: T {
    @weight_of(outcome) == (old self).weight_of(outcome) * @growth(old self)
  }

  weight = @levels[id].weight
  if weight.div_rem(sides) is some(division) and division.remainder.is_zero() {
    return division.quotient
  }

  scale(edit @levels, sides)
  @whole = @whole.mul(sides)
  weight
}

fn scale<T: Key + Copy + Owned>(edit levels: List<Level<T>>, factor: Nat) {
  claim levels.size == old levels.size
  claim every at, level in levels {
    level.weight.value() == (old levels)[at].weight.value() * factor.value()
  }

  claim weight_of_all(levels) == weight_of_all(old levels) * factor.value()
  claim open_weight_of_all(levels) == open_weight_of_all(old levels) * factor.value()
  claim every outcome: T {
    credit_of_all(levels, outcome) == credit_of_all(old levels, outcome) * factor.value()
  }

  for at in 0..levels.size {
    invariant every outcome: T {
      credit_of_all(levels[..at], outcome)
        == credit_of_all((old levels)[..at], outcome) * factor.value()
    }

    invariant open_weight_of_all(levels[..at])
      == open_weight_of_all((old levels)[..at]) * factor.value()
    invariant weight_of_all(levels[..at]) == weight_of_all((old levels)[..at]) * factor.value()

    levels[at].weight = levels[at].weight.mul(factor)
    prove level_weight(levels[at]) == level_weight((old levels)[at]) * factor.value()
  }
}

// Adds up the settled sequences by outcome. Those that are still open are the unexplored remainder.
internal fn Ledger.odds(self) -> Odds<T> {
  claim result.whole == @whole and result.remainder.value() == @open_weight()
  claim every outcome: T { result.weight_of(outcome) == @weight_of(outcome) }

  var weights = Map<T, Nat>(), remainder = Nat.zero()
  for at, level in @levels {
    invariant remainder.value() == open_weight_of_all(@levels[..at])
    invariant total(weights) + remainder.value() == weight_of_all(@levels[..at])
    invariant every outcome: T {
      weight_in(weights, outcome) == credit_of_all(@levels[..at], outcome)
    }

    add_settled(edit weights, level)
    remainder = remainder.add(level.weight.mul(Integer.from_i128(level.open).magnitude))
  }

  Odds.of_weights(weights, remainder, @whole)
}

fn add_settled<T: Key + Copy + Owned>(edit weights: Map<T, Nat>, level: Level<T>) {
  claim total(weights) == total(old weights) + level.weight.value() * level.settled.values().sum()
  claim every outcome: T {
    weight_in(weights, outcome) == weight_in(old weights, outcome) + credit(level, outcome)
  }

  for outcome, count in level.settled {
    invariant every other: T {
      weight_in(weights, other)
        == weight_in(old weights, other) + if _rest.has(other) { 0 } else { credit(level, other) }
    }

    edit weight = weights.get_or_insert(outcome, Nat.zero())
    weight = weight.add(level.weight.mul(Nat.from_u64(u64(count))))
  }
}

// The weight of all of a level's sequences together.
spec fn level_weight<T: Key + Copy + Owned>(level: Level<T>) -> Int {
  level.weight.value() * (level.open + level.settled.values().sum())
}

spec fn weight_of_all<T: Key + Copy + Owned>(levels: [Level<T>]) -> Int {
  levels.sum(level => level_weight(level))
}

// The weight of the sequences that were settled with this outcome.
internal spec fn Ledger.weight_of(self, outcome: T) -> Int { credit_of_all(@levels, outcome) }

// The weight of the sequences that are still open.
internal spec fn Ledger.open_weight(self) -> Int { open_weight_of_all(@levels) }

// The weight of each of a level's sequences, or 0 if there's no such level.
internal spec fn Ledger.weight_at(self, id: Int) -> Int {
  if 0 <= id < @levels.size { @levels[id].weight.value() } else { 0 }
}

// Whether each of a level's sequences has a probability of one in `count`.
internal spec fn Ledger.is_one_in(self, id: Int, count: Int) -> Bool {
  @weight_at(id) * count == @whole.value()
}

// How many times larger the whole is than it was.
internal spec fn Ledger.growth(self, earlier: Ledger<T>) -> Int {
  @whole.value() / earlier.whole.value()
}

// Whether the whole and each earlier level have grown alike, so that their probabilities are the
// same.
internal spec fn Ledger.is_scaled(self, earlier: Ledger<T>, factor: Int) -> Bool {
  @whole.value() == earlier.whole.value() * factor
    and every id in 0..earlier.levels.size { @weight_at(id) == earlier.weight_at(id) * factor }
}

// The weight of those of a level's sequences that were settled with this outcome.
spec fn credit<T: Key + Copy + Owned>(level: Level<T>, outcome: T) -> Int {
  level.weight.value() * (level.settled.get(outcome) else 0)
}

spec fn credit_of_all<T: Key + Copy + Owned>(levels: [Level<T>], outcome: T) -> Int {
  levels.sum(level => credit(level, outcome))
}

spec fn open_weight_of_all<T: Key + Copy + Owned>(levels: [Level<T>]) -> Int {
  levels.sum(level => level.weight.value() * level.open)
}
