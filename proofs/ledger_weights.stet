// The terms that the ledger's claims are stated in, and the lemmas that prove them.
part of ledger

spec fn Level.ways(self) -> Int { @probability.ways.value() }
spec fn Level.out_of(self) -> Int { @probability.out_of.value() }

// The weight of each of a level's sequences, out of `whole`.
spec fn Level.weight(self, whole: Int) -> Int { quotient(whole, @out_of()) * @ways() }

// Whether each level's weight is a whole number.
spec fn all_divide<T: Key + Copy + Owned>(levels: [Level<T>], whole: Int) -> Bool {
  every level in levels { is_multiple(whole, level.out_of()) }
}

// The weight of all of a level's sequences together.
spec fn level_weight<T: Key + Copy + Owned>(level: Level<T>, whole: Int) -> Int {
  level.weight(whole) * (level.open - level.carved + level.settled.values().sum())
}

spec fn weight_of_all<T: Key + Copy + Owned>(levels: [Level<T>], whole: Int) -> Int {
  levels.sum(level => level_weight(level, whole))
}

// The weight of the sequences that were settled with this outcome.
internal spec fn Ledger.weight_of(self, outcome: T) -> Int {
  credit_of_all(@levels, outcome, @whole.value())
}

// The weight of the sequences that are still open.
internal spec fn Ledger.open_weight(self) -> Int { open_weight_of_all(@levels, @whole.value()) }

// The weight of each of a level's sequences, or 0 if there's no such level.
internal spec fn Ledger.weight_at(self, id: Int) -> Int {
  if 0 <= id < @levels.size { @levels[id].weight(@whole.value()) } else { 0 }
}

// Whether each of a level's sequences has a probability of `ways` in `out_of`.
internal spec fn Ledger.has_probability(self, id: Int, ways: Int, out_of: Int) -> Bool {
  @weight_at(id) * out_of == @whole.value() * ways
}

// How many times larger the whole is than it was.
internal spec fn Ledger.growth(self, earlier: Ledger<T>) -> Int {
  @whole.value() / earlier.whole.value()
}

// Whether the whole and each earlier level have grown alike, so that their probabilities are the
// same.
internal spec fn Ledger.is_scaled(self, earlier: Ledger<T>, factor: Int) -> Bool {
  @whole.value() == earlier.whole.value() * factor
    and every id in 0..earlier.levels.size { @weight_at(id) == earlier.weight_at(id) * factor }
}

// Whether no probability has changed, though the whole may have grown.
internal spec fn Ledger.has_same_probabilities(self, earlier: Ledger<T>) -> Bool {
  factor = @growth(earlier)
  @is_scaled(earlier, factor)
    and @open_weight() == earlier.open_weight() * factor
    and every outcome: T { @weight_of(outcome) == earlier.weight_of(outcome) * factor }
}

// Whether no probability has changed, and nor has the whole.
spec fn Ledger.has_same_weights(self, earlier: Ledger<T>) -> Bool {
  @is_scaled(earlier, 1)
    and @open_weight() == earlier.open_weight()
    and every outcome: T { @weight_of(outcome) == earlier.weight_of(outcome) }
}

spec fn credit_of_all<T: Key + Copy + Owned>(levels: [Level<T>], outcome: T, whole: Int) -> Int {
  levels.sum(level => credit(level.settled, outcome, level.weight(whole)))
}

spec fn open_weight_of_all<T: Key + Copy + Owned>(levels: [Level<T>], whole: Int) -> Int {
  levels.sum(level => level.weight(whole) * (level.open - level.carved))
}

// When the whole grows, every weight grows with it.
proof fn weights_scale<T: Key + Copy + Owned>(levels: [Level<T>], whole: Int, factor: Int) {
  require whole > 0, factor > 0, all_divide(levels, whole)

  spec grown = whole * factor
  claim every level in levels { level.weight(grown) == level.weight(whole) * factor }
  claim all_divide(levels, grown)
  claim weight_of_all(levels, grown) == weight_of_all(levels, whole) * factor
  claim open_weight_of_all(levels, grown) == open_weight_of_all(levels, whole) * factor
  claim every outcome: T {
    credit_of_all(levels, outcome, grown) == credit_of_all(levels, outcome, whole) * factor
  }

  prove every level in levels { level.weight(grown) == level.weight(whole) * factor }

  sum_scaled(
    levels,
    factor,
    level => level_weight(level, whole),
    level => level_weight(level, grown),
  )
  sum_scaled(
    levels,
    factor,
    level => level.weight(whole) * (level.open - level.carved),
    level => level.weight(grown) * (level.open - level.carved),
  )
  prove every outcome: T {
    credit_of_all(levels, outcome, grown) == credit_of_all(levels, outcome, whole) * factor
  } by {
    sum_scaled(
      levels,
      factor,
      level => credit(level.settled, outcome, level.weight(whole)),
      level => credit(level.settled, outcome, level.weight(grown)),
    )
  }
}

// Two weights are in the same ratio as their probabilities.
proof fn weights_divide(whole: Int, upper: Int, lower: Int, ways: Int, out_of: Int, part: Ratio) {
  require out_of > 0, upper * out_of == whole * ways
  require lower * (out_of * part.out_of.value()) == whole * (ways * part.ways.value())
  claim part.is_ratio(lower, upper)
}

// When the whole grows, a level keeps its probability.
internal proof fn keeps_probability<T: Key + Copy + Owned>(
  ledger: Ledger<T>,
  earlier: Ledger<T>,
  id: Int,
  ways: Int,
  out_of: Int,
) {
  require ways > 0, earlier.has_probability(id, ways, out_of)
  require ledger.is_scaled(earlier, ledger.growth(earlier))
  claim ledger.has_probability(id, ways, out_of)
}

proof fn level_is<T: Key + Copy + Owned>(ledger: Ledger<T>, id: Int) {
  require 0 <= id < ledger.levels.size
  claim ledger.has_probability(id, ledger.levels[id].ways(), ledger.levels[id].out_of())
}
