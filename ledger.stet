// Accounts for all of the probability while a search runs.
//
// A sequence of rolls starts out open. It's then either settled with an outcome, or split into one
// open sequence for each face of the next die. Sequences that are equally probable share a level,
// so settling one only changes two counts, and big numbers are needed just once for each split.
//
// A weighted roll may have far more faces than the search will try, so its sequence isn't split. It
// stays open, and the faces that are tried are carved out of it.
import big { Integer, Nat }
import ./distribution { Odds, total, weight_in }
import ./fraction { Fraction, divide_exactly }
import ./product { Product }

// Each of a level's sequences has a probability of `ways` in `out_of`. Its weight out of the
// ledger's whole is only worked out at the end, since the whole can grow thousands of times.
type Level<T: Key + Copy + Owned> {
  ways: Nat,
  out_of: Nat,
  open: i128,
  // How many of its sequences were carved out of those on other levels.
  carved: Size = 0,
  settled: Map<T, Size> = Map(),
} where open >= 0

internal type LevelId = Size

// The level of the empty sequence, which is the only one that's open in a new ledger.
internal const first_level: LevelId = 0

internal type Ledger<T: Key + Copy + Owned> { internal readonly whole: Nat, levels: List<Level<T>> }
  claim @whole.value() > 0
  claim all_divide(@levels, @whole.value())

  // No probability is ever lost or counted twice.
  claim weight_of_all(@levels, @whole.value()) == @whole.value()

internal fn Ledger.new() -> Ledger<T> {
  claim result.has_probability(first_level, 1, 1)
  claim every outcome: T { result.weight_of(outcome) == 0 }
  claim result.open_weight() == result.whole.value()

  one = Nat.from_u64(1)
  Ledger { whole: one, levels: [Level { ways: one, out_of: one, open: 1 }] }
}

// Records that one of a level's open sequences ends with this outcome.
internal fn Ledger.settle(edit self, id: LevelId, outcome: T) {
  // That outcome gains the probability of one sequence, and no other outcome gains or loses any.
  claim every other: T {
    @weight_of(other)
      == (old self).weight_of(other) + if other == outcome { @weight_at(id) } else { 0 }
  }

  claim @open_weight() == (old self).open_weight() - @weight_at(id)
  claim @whole == old @whole and @is_scaled(old self, 1)

  edit level = @levels[id]
  level.open -= 1
  level.settled.get_or_insert(outcome, 0) += 1
}

// Replaces `count` of a level's open sequences with one for each side of a die, and returns their
// level.
internal fn Ledger.split(edit self, id: LevelId, sides: Int, count: Size = 1) -> LevelId {
  require sides >= 1

  // The new sequences share the old one's probability equally, and no other probability changes.
  claim @weight_at(result) * sides == @weight_at(id)
  claim @is_scaled(old self, @growth(old self))
  claim @open_weight() == (old self).open_weight() * @growth(old self)
  claim every outcome: T {
    @weight_of(outcome) == (old self).weight_of(outcome) * @growth(old self)
  }

  level = @level_below(id, Fraction(1, sides))
  @move_open(id, level, sides, count)
  level
}

// Opens `count` sequences that each have this part of the probability of one that's open on a
// level, and returns their level. The rest of that sequence stays open.
internal fn Ledger.carve(edit self, id: LevelId, part: Fraction, count: Size) -> LevelId {
  claim part.is_ratio(@weight_at(result), @weight_at(id))
  claim @is_scaled(old self, @growth(old self))
  claim @open_weight() == (old self).open_weight() * @growth(old self)
  claim every outcome: T {
    @weight_of(outcome) == (old self).weight_of(outcome) * @growth(old self)
  }

  level = @level_below(id, part)
  @add_carved(level, count)
  level
}

// Returns a level whose sequences have this part of the probability of those of `parent`.
fn Ledger.level_below(edit self, parent: LevelId, part: Fraction) -> LevelId {
  claim parent < @levels.size and result < @levels.size
  claim part.is_ratio(@weight_at(result), @weight_at(parent))
  claim @is_scaled(old self, @growth(old self))
  claim @open_weight() == (old self).open_weight() * @growth(old self)
  claim every outcome: T {
    @weight_of(outcome) == (old self).weight_of(outcome) * @growth(old self)
  }

  ways = @levels[parent].ways.mul(part.numerator)
  out_of = @levels[parent].out_of.mul(part.denominator)
  spec before = self
  spec (above, below) = (@levels[parent].ways.value(), @levels[parent].out_of.value())
  proof level_is(self, parent)

  // A search goes in order of probability, so only the last level is worth trying to share.
  last = @levels.size - 1
  if @levels[last].out_of == out_of and @levels[last].ways == ways {
    proof level_is(self, last)
    proof weights_divide(@whole.value(), @weight_at(parent), @weight_at(last), above, below, part)
    prove @growth(before) == 1
    return last
  }

  if is_multiple(@whole, out_of) {
    prove @growth(before) == 1
  } else {
    @scale(part.denominator)
    prove @growth(before) == part.denominator.value()
    proof quotient_is(@whole.value(), out_of.value(), quotient(before.whole.value(), below))
  }

  @add_level(ways, out_of)

  // The parent's probability is what it was, even if the whole has grown.
  prove @has_probability(parent, above, below)
  proof weights_divide(@whole.value(), @weight_at(parent), @weight_at(last + 1), above, below, part)
  last + 1
}

// Multiplies the whole, which changes no probability.
fn Ledger.scale(edit self, factor: Nat) {
  proved require factor.value() > 0
  claim identical(@levels, old @levels) and @is_scaled(old self, factor.value())
  claim @open_weight() == (old self).open_weight() * factor.value()
  claim every outcome: T {
    @weight_of(outcome) == (old self).weight_of(outcome) * factor.value()
  }

  proof weights_scale(@levels, @whole.value(), factor.value())
  @whole = @whole.mul(factor)
}

// Adds a level that has no sequences yet.
fn Ledger.add_level(edit self, take ways: Nat, take out_of: Nat) {
  proved require out_of.value() > 0 and @whole.value() % out_of.value() == 0
  claim @levels.size == old @levels.size + 1
    and @has_probability(old @levels.size, ways.value(), out_of.value())
  claim @whole == old @whole and @is_scaled(old self, 1)
  claim @open_weight() == (old self).open_weight()
  claim every outcome: T { @weight_of(outcome) == (old self).weight_of(outcome) }

  @levels.push(Level { ways, out_of, open: 0 })
}

// Replaces each of `count` open sequences with `sides` that weigh the same in all.
fn Ledger.move_open(edit self, from: LevelId, to: LevelId, sides: Int, count: Size) {
  proved require sides >= 1 and @weight_at(to) * sides == @weight_at(from)
  claim @whole == old @whole and @is_scaled(old self, 1)
  claim @open_weight() == (old self).open_weight()
  claim every outcome: T { @weight_of(outcome) == (old self).weight_of(outcome) }

  @levels[from].open -= count
  @levels[to].open += i128(sides) * count
}

fn Ledger.add_carved(edit self, id: LevelId, count: Size) {
  claim @whole == old @whole and @is_scaled(old self, 1)
  claim @open_weight() == (old self).open_weight()
  claim every outcome: T { @weight_of(outcome) == (old self).weight_of(outcome) }

  edit level = @levels[id]
  level.open += count
  level.carved += count
}

fn is_multiple(number: Nat, divisor: Nat) -> Bool {
  number.div_rem(divisor) is some(division) and division.remainder.is_zero()
}

// Adds up the settled sequences by outcome. Those that are still open, less what was carved out of
// them, are the unexplored remainder.
internal fn Ledger.odds(self) -> Odds<T> {
  claim result.whole == @whole and result.remainder.value() == @open_weight()
  claim every outcome: T { result.weight_of(outcome) == @weight_of(outcome) }

  spec whole = @whole.value()
  var weights = Map<T, Product>(), open = Nat.zero(), carved = Nat.zero()
  for at, level in @levels {
    invariant open.value() - carved.value() == open_weight_of_all(@levels[..at], whole)
    invariant total(weights) + open.value() - carved.value() == weight_of_all(@levels[..at], whole)
    invariant every outcome: T {
      weight_in(weights, outcome) == credit_of_all(@levels[..at], outcome, whole)
    }

    unit = divide_exactly(@whole, level.out_of)
    proof quotient_is(whole, level.out_of.value(), unit.value())
    weight = unit.mul(level.ways)
    prove weight.value() == level.weight(whole)
    add_settled(edit weights, level.settled, weight)
    open = open.add(weight.mul(Integer.from_i128(level.open).magnitude))
    if level.carved > 0 {
      carved = carved.add(weight.mul(Nat.from_u64(u64(level.carved))))
    }
  }

  remainder = open.checked_sub(carved) else panic("no more is carved out than was open")
  Odds.of_weights(weights, remainder, @whole)
}

fn add_settled<T: Key + Copy + Owned>(
  edit weights: Map<T, Product>,
  settled: Map<T, Size>,
  each: Nat,
) {
  claim total(weights) == total(old weights) + each.value() * settled.values().sum()
  claim every outcome: T {
    weight_in(weights, outcome)
      == weight_in(old weights, outcome) + credit(settled, outcome, each.value())
  }

  for outcome, count in settled {
    edit weight = weights.get_or_insert(outcome, Product.of(Nat.zero()))
    weight = Product.of(
      if count == 1 { weight.plus(each) } else { weight.plus(each.mul(Nat.from_u64(u64(count)))) }
    )
  }
}

// The weight of each of a level's sequences, out of `whole`.
spec fn Level.weight(self, whole: Int) -> Int { quotient(whole, @out_of.value()) * @ways.value() }

spec fn quotient(whole: Int, parts: Int) -> Int {
  opaque

  claim if parts > 0 and whole % parts == 0 { result * parts == whole }

  whole / max(parts, 1)
}

// Whether each level's weight is a whole number.
spec fn all_divide<T: Key + Copy + Owned>(levels: [Level<T>], whole: Int) -> Bool {
  every level in levels {
    quotient(whole, level.out_of.value()) * level.out_of.value() == whole
  }
}

// The weight of all of a level's sequences together.
spec fn level_weight<T: Key + Copy + Owned>(level: Level<T>, whole: Int) -> Int {
  level.weight(whole) * (level.open - level.carved + level.settled.values().sum())
}

spec fn weight_of_all<T: Key + Copy + Owned>(levels: [Level<T>], whole: Int) -> Int {
  levels.sum(level => level_weight(level, whole))
}

// The weight of the sequences that were settled with this outcome.
internal spec fn Ledger.weight_of(self, outcome: T) -> Int {
  credit_of_all(@levels, outcome, @whole.value())
}

// The weight of the sequences that are still open.
internal spec fn Ledger.open_weight(self) -> Int { open_weight_of_all(@levels, @whole.value()) }

// The weight of each of a level's sequences, or 0 if there's no such level.
internal spec fn Ledger.weight_at(self, id: Int) -> Int {
  if 0 <= id < @levels.size { @levels[id].weight(@whole.value()) } else { 0 }
}

// Whether each of a level's sequences has a probability of `ways` in `out_of`.
internal spec fn Ledger.has_probability(self, id: Int, ways: Int, out_of: Int) -> Bool {
  @weight_at(id) * out_of == @whole.value() * ways
}

// How many times larger the whole is than it was.
internal spec fn Ledger.growth(self, earlier: Ledger<T>) -> Int {
  @whole.value() / earlier.whole.value()
}

// Whether the whole and each earlier level have grown alike, so that their probabilities are the
// same.
internal spec fn Ledger.is_scaled(self, earlier: Ledger<T>, factor: Int) -> Bool {
  @whole.value() == earlier.whole.value() * factor
    and every id in 0..earlier.levels.size { @weight_at(id) == earlier.weight_at(id) * factor }
}

// The weight of those of a level's sequences that were settled with this outcome.
spec fn credit<T: Key + Copy + Owned>(settled: Map<T, Size>, outcome: T, each: Int) -> Int {
  each * (settled.get(outcome) else 0)
}

spec fn credit_of_all<T: Key + Copy + Owned>(levels: [Level<T>], outcome: T, whole: Int) -> Int {
  levels.sum(level => credit(level.settled, outcome, level.weight(whole)))
}

spec fn open_weight_of_all<T: Key + Copy + Owned>(levels: [Level<T>], whole: Int) -> Int {
  levels.sum(level => level.weight(whole) * (level.open - level.carved))
}

// When the whole grows, every weight grows with it.
proof fn weights_scale<T: Key + Copy + Owned>(levels: [Level<T>], whole: Int, factor: Int) {
  require whole > 0, factor > 0, all_divide(levels, whole)

  spec grown = whole * factor
  claim every level in levels { level.weight(grown) == level.weight(whole) * factor }
  claim all_divide(levels, grown)
  claim weight_of_all(levels, grown) == weight_of_all(levels, whole) * factor
  claim open_weight_of_all(levels, grown) == open_weight_of_all(levels, whole) * factor
  claim every outcome: T {
    credit_of_all(levels, outcome, grown) == credit_of_all(levels, outcome, whole) * factor
  }

  prove every level in levels { level.weight(grown) == level.weight(whole) * factor }

  sum_scaled(
    levels,
    factor,
    level => level_weight(level, whole),
    level => level_weight(level, grown),
  )
  sum_scaled(
    levels,
    factor,
    level => level.weight(whole) * (level.open - level.carved),
    level => level.weight(grown) * (level.open - level.carved),
  )
  prove every outcome: T {
    credit_of_all(levels, outcome, grown) == credit_of_all(levels, outcome, whole) * factor
  } by {
    sum_scaled(
      levels,
      factor,
      level => credit(level.settled, outcome, level.weight(whole)),
      level => credit(level.settled, outcome, level.weight(grown)),
    )
  }
}

proof fn quotient_is(whole: Int, parts: Int, each: Int) {
  require parts > 0, each * parts == whole
  claim whole % parts == 0 and quotient(whole, parts) == each
}

// Two weights are in the same ratio as their probabilities.
proof fn weights_divide(
  whole: Int,
  upper: Int,
  lower: Int,
  ways: Int,
  out_of: Int,
  part: Fraction,
) {
  require out_of > 0, upper * out_of == whole * ways
  require lower * (out_of * part.denominator.value()) == whole * (ways * part.numerator.value())
  claim part.is_ratio(lower, upper)
}

// When the whole grows, a level keeps its probability.
internal proof fn keeps_probability<T: Key + Copy + Owned>(
  ledger: Ledger<T>,
  earlier: Ledger<T>,
  id: Int,
  ways: Int,
  out_of: Int,
) {
  require ways > 0, earlier.has_probability(id, ways, out_of)
  require ledger.is_scaled(earlier, ledger.growth(earlier))
  claim ledger.has_probability(id, ways, out_of)
}

proof fn level_is<T: Key + Copy + Owned>(ledger: Ledger<T>, id: Int) {
  require 0 <= id < ledger.levels.size
  claim ledger.levels[id].out_of.value() > 0
  claim ledger.has_probability(id, ledger.levels[id].ways.value(), ledger.levels[id].out_of.value())
}
