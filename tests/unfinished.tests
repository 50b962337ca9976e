// Unfinished odds that several tests start from.
import odds { Budget, Dice, Odds }

// The faces 0 to 3 of an eight-sided die, with the other half unexplored.
pub fn half_a_die() -> Odds<Int> {
  odds.explore((edit dice) => dice.below(8), Budget { max_sequences: 5 }).odds
}
