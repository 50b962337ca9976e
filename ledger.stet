// Accounts for all of the probability while a search runs.
//
// A sequence of rolls starts out open. It's then either settled with an outcome, or split into one
// open sequence for each face of the next die. Sequences that are equally probable share a level,
// so settling one only changes two counts, and big numbers are needed just once for each split.
//
// A weighted roll may have far more faces than the search will try, so its sequence isn't split. It
// stays open, and the faces that are tried are carved out of it.
part proofs/ledger_weights

import big { Nat }
import ./distribution { Odds, total, weight_in }
import ./fraction { Fraction }
import ./long_numbers { max_plain_limbs, should_reduce }
import ./product { Product }
import ./ratio { Ratio }
import ./tally { Tally, credit }
import ./whole { Whole, is_multiple, quotient }

// Each of a level's sequences has this probability. Its weight out of the ledger's whole is only
// worked out at the end, since the whole can grow thousands of times.
type Level<T: Key + Copy + Owned> {
  probability: Ratio,
  open: i128,
  // How many of its sequences were carved out of those on other levels.
  carved: Size = 0,
  settled: Map<T, Size> = Map(),
} where open >= 0

internal type LevelId = Size

// The level of the empty sequence, which is the only one that's open in a new ledger.
internal const first_level: LevelId = 0

internal type Ledger<T: Key + Copy + Owned> {
  internal readonly whole: Whole,
  levels: List<Level<T>>,
}
  claim all_divide(@levels, @whole.value())

  // No probability is ever lost or counted twice.
  claim weight_of_all(@levels, @whole.value()) == @whole.value()

internal fn Ledger.new() -> Ledger<T> {
  claim result.has_probability(first_level, 1, 1)
  claim every outcome: T { result.weight_of(outcome) == 0 }
  claim result.open_weight() == result.whole.value()

  Ledger { whole: Whole.new(), levels: [Level { probability: Ratio.of(Fraction(1)), open: 1 }] }
}

// Returns the probability of each of a level's sequences.
internal fn Ledger.probability(self, id: LevelId) -> read Ratio { @levels[id].probability }

// Records that one of a level's open sequences ends with this outcome.
internal fn Ledger.settle(edit self, id: LevelId, outcome: T) {
  // That outcome gains the probability of one sequence, and no other outcome gains or loses any.
  claim every other: T {
    @weight_of(other)
      == (old self).weight_of(other) + if other == outcome { @weight_at(id) } else { 0 }
  }

  claim @open_weight() == (old self).open_weight() - @weight_at(id)
  claim @whole.value() == (old @whole).value() and @is_scaled(old self, 1)

  edit level = @levels[id]
  level.open -= 1
  level.settled.get_or_insert(outcome, 0) += 1
}

// Replaces `count` of a level's open sequences with one for each side of a die, and returns their
// level.
internal fn Ledger.split(edit self, id: LevelId, sides: Int, count: Size = 1) -> LevelId {
  require sides >= 1

  // The new sequences share the old one's probability equally, and no other probability changes.
  claim @weight_at(result) * sides == @weight_at(id)
  claim @has_same_probabilities(old self)

  level = @level_below(id, Ratio.of(Fraction(1, sides)))
  @move_open(id, level, sides, count)
  level
}

// Opens `count` sequences that each have this part of the probability of one that's open on a
// level, and returns their level. The rest of that sequence stays open.
internal fn Ledger.carve(edit self, id: LevelId, part: Ratio, count: Size) -> LevelId {
  claim part.is_ratio(@weight_at(result), @weight_at(id))
  claim @has_same_probabilities(old self)

  is_reduced = should_reduce(part, @probability(id), @whole.number)
  level = @level_below(id, if is_reduced { Ratio.of(part.reduced()) } else { part })
  @add_carved(level, count)
  level
}

// Returns a level whose sequences have this part of the probability of those of `parent`.
fn Ledger.level_below(edit self, parent: LevelId, part: Ratio) -> LevelId {
  claim parent < @levels.size and result < @levels.size
  claim part.is_ratio(@weight_at(result), @weight_at(parent))
  claim @has_same_probabilities(old self)

  ways = @levels[parent].probability.ways.times(part.ways)
  spec (above, below) = (@levels[parent].ways(), @levels[parent].out_of())
  proof level_is(self, parent)
  probability = Ratio(ways, @extend(parent, part.out_of))

  // A search goes in order of probability, so only the last level is worth trying to share.
  var level = @levels.size - 1
  if not @levels[level].probability.has_terms_of(probability) {
    @add_level(probability)
    level += 1
  }

  // The parent's probability is what it was, even if the whole has grown.
  prove @has_probability(parent, above, below)
  proof level_is(self, level)
  proof weights_divide(@whole.value(), @weight_at(parent), @weight_at(level), above, below, part)
  level
}

// Returns a level's denominator times `factor`. The whole may grow, which changes no probability.
fn Ledger.extend(edit self, id: LevelId, factor: Product) -> Product {
  proved require factor.value() > 0
  claim result.value() == @levels[id].out_of() * factor.value()
  claim is_multiple(@whole.value(), result.value())
  claim identical(@levels, old @levels) and @has_same_probabilities(old self)

  spec before = @whole.value()
  out_of = @whole.extend(@levels[id].probability.out_of, factor)
  proof weights_scale(@levels, before, @whole.value() / before)
  out_of
}

// Adds a level that has no sequences yet.
fn Ledger.add_level(edit self, take probability: Ratio) {
  proved require is_multiple(@whole.value(), probability.out_of.value())
  claim @levels.size == old @levels.size + 1
    and @levels[old @levels.size].probability == old probability
  claim @has_same_weights(old self)

  @levels.push(Level { probability, open: 0 })
}

// Replaces each of `count` open sequences with `sides` that weigh the same in all.
fn Ledger.move_open(edit self, from: LevelId, to: LevelId, sides: Int, count: Size) {
  proved require sides >= 1 and @weight_at(to) * sides == @weight_at(from)
  claim @has_same_weights(old self)

  @levels[from].open -= count
  @levels[to].open += i128(sides) * count
}

fn Ledger.add_carved(edit self, id: LevelId, count: Size) {
  claim @has_same_weights(old self)

  edit level = @levels[id]
  level.open += count
  level.carved += count
}

// Adds up the settled sequences by outcome. Those that are still open, less what was carved out of
// them, are the unexplored remainder.
internal fn Ledger.odds(self, plain_limbs: Size = max_plain_limbs) -> Odds<T> {
  claim result.whole.value() == @whole.value() and result.remainder.value() == @open_weight()
  claim every outcome: T { result.weight_of(outcome) == @weight_of(outcome) }

  spec whole = @whole.value()
  var tally = Tally<T>.new(@whole.number, plain_limbs), open = Nat.zero(), carved = Nat.zero()
  for at, level in @levels {
    invariant tally.whole.value() == whole
    invariant open.value() - carved.value() == open_weight_of_all(@levels[..at], whole)
    invariant total(tally.weights) + open.value() - carved.value()
      == weight_of_all(@levels[..at], whole)
    invariant every outcome: T {
      weight_in(tally.weights, outcome) == credit_of_all(@levels[..at], outcome, whole)
    }

    // Its sequences all went on to other levels.
    if level.settled.is_empty() and level.open == level.carved { continue }

    each = tally.add(level.settled, level.probability)
    prove each.value() == level.weight(whole)
    if level.open > 0 { open = each.times_count(level.open).plus(open) }
    if level.carved > 0 { carved = each.times_count(level.carved).plus(carved) }
  }

  remainder = open.checked_sub(carved) else panic("no more is carved out than was open")
  tally.into_odds(remainder)
}
