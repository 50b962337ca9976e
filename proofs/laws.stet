// Proves what a caller sees through several calls: of a search, of real dice and of a verdict.
part of proved

// A generic function is proved for the types and closures that it's given, so this gives the search
// one, and follows its answer out to the caller.
pub fn explore_retry_loop(budget: Budget) -> Odds<Int> {
  found = odds.explore((edit dice) => {
    loop {
      face = dice.below(8)
      if face < 6 { return face }
    }
  }, budget)

  found.odds
}

// The same for a stage that makes every kind of roll.
pub fn explore_stage(earlier: Odds<Int>, budget: Budget) -> Odds<Int> {
  found = odds.explore((edit dice) => {
    if dice.chance_of(6, 1_000) { return dice.pick([1, 0, 6, 3]) }
    if dice.below(2) == 0 { dice.draw(earlier) } else { 0 }
  }, budget)

  found.odds
}

// Dice that always land on one face, and remember how many sides each die had.
type LoadedDice { face: Int, rolled: List<Int> = [] } where face >= 0

LoadedDice is Dice {
  fn below(edit self, sides: Int) -> Int fails nothing {
    @rolled.push(sides)
    @face % sides
  }
}

pub fn roll_between(low: Int, high: Int, face: Int) -> (Int, List<Int>) {
  require 0 <= face <= i128(high) - low < Int.max_value()

  // One die is rolled, with one face for each number in the range, so each is equally likely.
  claim result.0 == low + face and result.1 == [high - low + 1]

  var loaded = LoadedDice { face }
  number = loaded.between(low, high)
  (number, loaded.rolled)
}

// In each of these three, one die is rolled, with a side for each unit of weight. Each face gets a
// stretch of as many sides as its weight, so it has exactly its odds.
pub fn roll_chance(wins: Int, tries: Int, side: Int) -> (Bool, List<Int>) {
  require 0 <= side < tries, 0 <= wins <= tries
  claim result.0 == (side >= tries - wins) and result.1 == [tries]

  var loaded = LoadedDice { face: side }
  is_won = loaded.chance_of(wins, tries)
  (is_won, loaded.rolled)
}

pub fn roll_pick(weights: [Int], side: Int) -> (Int, List<Int>) {
  proved require are_weights(weights), 0 <= side < weights.sum() <= Int.max_value()
  claim 0 <= result.0 < weights.size and result.1 == [weights.sum()]
  claim 0 <= side - weights[..result.0].sum() < weights[result.0]

  var loaded = LoadedDice { face: side }
  position = loaded.pick(weights)
  (position, loaded.rolled)
}

pub fn roll_draw(source: Odds<Int>, side: Int) -> (Int?, List<Int>) {
  proved require 0 <= side < source.whole.value() <= Int.max_value()

  // Unfinished odds are refused before anything is rolled, and no others are.
  claim (result.0 is none) == not source.is_exact()
  claim if result.0 is some(face) {
    0 <= side - source.face_start(face) < source.face_weight(face)
      and result.1 == [source.whole.value()]
  } else {
    result.1.is_empty()
  }

  var loaded = LoadedDice { face: side }
  face: Int? = loaded.face_of_draw(source) catch _ { none }
  (face, loaded.rolled)
}

// What a caller learns about one outcome: its bounds on each side, and if it's listed as biased.
pub data Finding { found: Bounds, expected: Bounds, is_listed: Bool }

pub fn examine(found: Odds<Int>, target: Odds<Int>, outcome: Int) -> Finding {
  // A fair function is never accused. An outcome isn't listed if any probability fits both sides.
  claim every truth: Fraction {
    if result.found.allows(truth) and result.expected.allows(truth) { not result.is_listed }
  }

  // No proven bias is kept quiet.
  claim if result.found.high.is_below(result.expected.low) { result.is_listed }
  claim if result.expected.high.is_below(result.found.low) { result.is_listed }

  (mine, theirs) = (found.bounds(outcome), target.bounds(outcome))
  spec (my_weight, my_whole) = (found.weight_of(outcome), found.whole.value())
  spec (their_weight, their_whole) = (target.weight_of(outcome), target.whole.value())
  spec my_most = my_weight + found.remainder.value()
  spec their_most = their_weight + target.remainder.value()
  proof ratios_compare(mine.high, my_most, my_whole, theirs.low, their_weight, their_whole)
  proof ratios_compare(theirs.high, their_most, their_whole, mine.low, my_weight, my_whole)

  is_listed = found.compare_to(target) is :biased(differences)
    and differences.any(listed => listed.outcome == outcome)

  // This step joins the verdict, which is stated in weights, to the fractions in the bounds.
  prove is_listed == are_apart(found, target, outcome)
  prove is_listed == (mine.high.is_below(theirs.low) or theirs.high.is_below(mine.low))

  Finding { found: mine, expected: theirs, is_listed }
}

// A gap is never overstated. Whichever probabilities within the bounds are the true ones, they're
// at least that far apart.
pub proof fn gap_is_safe(found: Odds<Int>, target: Odds<Int>, mine: Fraction, theirs: Fraction) {
  claim if found.compare_to(target) is :biased(differences) {
    every listed in differences {
      if listed.found.allows(mine) and listed.expected.allows(theirs) {
        excess(mine, theirs, listed.gap) >= 0 or excess(theirs, mine, listed.gap) >= 0
      }
    }
  }

  if found.compare_to(target) is :biased(differences) {
    prove every listed in differences {
      if listed.found.allows(mine) and listed.expected.allows(theirs) {
        excess(mine, theirs, listed.gap) >= 0 or excess(theirs, mine, listed.gap) >= 0
      }
    } by {
      widening(listed.found.low, listed.expected.high, mine, theirs, listed.gap)
      widening(listed.expected.low, listed.found.high, theirs, mine, listed.gap)
    }
  }
}

// An outcome's bounds on each side, and the limit in an undecided verdict.
pub data Doubt { found: Bounds, expected: Bounds, most: Fraction }

pub fn doubt(found: Odds<Int>, target: Odds<Int>, outcome: Int) -> Doubt? {
  // A limit is never understated. Whichever probabilities within the bounds are the true ones,
  // they're at most that far apart.
  claim if result is some(seen) {
    every mine: Fraction {
      every theirs: Fraction {
        if seen.found.allows(mine) and seen.expected.allows(theirs) {
          excess(mine, theirs, seen.most) <= 0 and excess(theirs, mine, seen.most) <= 0
        }
      }
    }
  }

  // No probability can be off by more than 1, so a larger limit would say nothing.
  claim if result is some(seen) { seen.most.numerator.value() <= seen.most.denominator.value() }

  :undecided(most) = found.compare_to(target) else return none
  (left, right) = (found.bounds(outcome), target.bounds(outcome))
  proof limit_is_a_probability(found, target, most)
  proof within_limit(found, target, outcome, left.high, right.low, most)
  proof within_limit(target, found, outcome, right.high, left.low, most)
  prove every mine: Fraction {
    every theirs: Fraction {
      if left.allows(mine) and right.allows(theirs) {
        excess(mine, theirs, most) <= 0 and excess(theirs, mine, most) <= 0
      }
    }
  } by {
    widening(mine, theirs, left.high, right.low, most)
    widening(theirs, mine, right.high, left.low, most)
  }

  Doubt { found: left, expected: right, most }
}

// Has the sign of `upper - lower - margin`.
pub spec fn excess(upper: Fraction, lower: Fraction, margin: Fraction) -> Int {
  (a, b) = (upper.numerator.value(), upper.denominator.value())
  (c, d) = (lower.numerator.value(), lower.denominator.value())
  (e, f) = (margin.numerator.value(), margin.denominator.value())
  a * d * f - c * b * f - e * b * d
}
