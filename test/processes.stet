// Everyday processes whose odds have long fractions, for the tests and scripts that search them.
import odds { Budget, Dice, Exploration, Odds }

// Picks winners in order, by their tickets. Nobody wins twice.
pub fn raffle(tickets: [Int], prizes: Int) -> Exploration<List<Int>> {
  odds.explore((edit dice) => {
    var left = copy tickets, winners = List<Int>()
    for _ in 0..prizes {
      winner = dice.pick(left)
      left[winner] = 0
      winners.push(winner)
    }

    winners
  })
}

pub fn cubes(count: Size) -> List<Int> { List.filled_by(count, at => (at + 1).pow(3)) }

// Counts the parts that fail. `chance` has each one's chance of that, given how many already have.
pub fn failures(
  parts: Int,
  budget: Budget,
  chance: fn(Int, Int) -> (Int, Int),
) -> Exploration<Int> {
  odds.explore((edit dice) => {
    var failed = 0
    for part in 1..=parts {
      (wins, tries) = chance(part, failed)
      failed += Int(dice.chance_of(wins, tries))
    }

    failed
  }, budget)
}

// Counts the prizes in chests, with a stage for each.
pub fn prizes_in(chests: Int) -> Odds<Int> {
  var prizes = Odds.uniform([0])
  for _ in 0..chests {
    prizes = odds.explore((edit dice) => dice.draw(prizes) + Int(dice.chance_of(6, 1_000))).odds
  }

  prizes
}

// Finds the day on which the first of two parts fails, or `days` if both survive.
pub fn first_failure(days: Int) -> Exploration<Int> {
  life = odds.explore((edit dice) => {
    var day = 0
    while day < days and not dice.chance_of(300, 100_000 - 67 * day) { day += 1 }
    day
  })

  odds.explore((edit dice) => min(dice.draw(life.odds), dice.draw(life.odds)))
}
