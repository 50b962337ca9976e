// Everyday processes whose odds have long fractions, for the tests and scripts that search them.
import odds { Dice, Exploration }

// Picks winners in order, by their tickets. Nobody wins twice.
pub fn raffle(tickets: [Int], prizes: Int) -> Exploration<List<Int>> {
  odds.explore((edit dice) => {
    var left = copy tickets, winners = List<Int>()
    for _ in 0..prizes {
      winner = dice.pick(left)
      left[winner] = 0
      winners.push(winner)
    }

    winners
  })
}

pub fn cubes(count: Size) -> List<Int> { List.filled_by(count, at => (at + 1).pow(3)) }
