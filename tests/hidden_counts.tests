// Searches functions that keep a count between calls, and so have no odds of their own.
import odds { Budget, Dice, Effort, Fraction, Unrepeatable }

// Wins on a chance in 1,000, or else once it has missed `pity` times in a row.
fn pull(edit dice: any Dice, edit misses: Int, wins: Int, pity: Int) -> Bool {
  is_won = dice.chance_of(wins, 1_000) or misses >= pity
  misses = if is_won { 0 } else { misses + 1 }
  is_won
}

test "a pity counter that's kept between calls is unrepeatable" {
  (wins, pity) = each((6, 9), (6, 89), (6, 99), (600, 3))
  var misses = 0
  expect odds.explore((edit dice) => {
    pull(edit dice, edit misses, wins, pity)
  }) fails Unrepeatable { rolls: [0], first: :returned, second: :returned }
}

test "a pity counter that's kept inside the function has exact odds" {
  found = odds.explore(
    (edit dice) => {
      var misses = 0, tries = 1
      while not pull(edit dice, edit misses, 6, 9) { tries += 1 }
      tries
    },
    Budget { max_sequences: 21 },
  )

  expect found.odds.is_exact() and found.effort == Effort { sequences: 21 }
  expect found.odds.probability(1) == Fraction(3, 500)
  expect found.odds.probability(2) == Fraction(1_491, 250_000)
  expect "{found.odds.bounds(10)}" == "about 0.94727801832"
}
