// Checks that a search's memory goes with the number of its sequences, however many different
// denominators they have, and however long those are.
import odds { Budget, Dice }
import random
import ./checks { check, check_peak_memory, peak_memory }
import ./processes { failures, raffle }

// How many times more a search may take than one of as many sequences whose fractions are short.
const most_growth = 3

// Each has about 200,000 outcomes, which are then put through a condition and another stage.
fn check_raffles(edit rng: random.Rng, megabytes: Int) {
  for (holders, prizes) in [(450, 2), (60, 3), (22, 4)] {
    most = 1 << (20 + rng.below(20))
    found = raffle(List.filled_by(holders, _ => 1 + rng.below(most)), prizes).odds
    others = found.given(winners => winners.first() == 0)
    drawn = odds.explore((edit dice) => dice.draw(others)[1])
    check(drawn.odds.is_exact(), "a draw from exact odds is exact")
    check_peak_memory("a raffle of {prizes} prizes for {holders} holders", megabytes)
  }
}

// Each has 200,000 sequences of hundreds of rolls, and nearly all of their probabilities differ.
fn check_failures(edit rng: random.Rng, megabytes: Int) {
  for wear in 0..=1 {
    parts = 300 + rng.below(200)
    chances = List.filled_by(parts + 1, _ => (1 + rng.below(1 << 28), (1 << 40) + rng.below(1_000)))
    _ = failures(parts, Budget { max_sequences: 200_000 }, (part, failed) => {
      (chances[part].0, chances[part].1 - wear * failed)
    })

    check_peak_memory("counting failures among {parts} parts", megabytes)
  }
}

fn main() {
  _ = raffle(List.filled_by(60, at => at + 1), 3)
  megabytes = peak_memory() * most_growth
  var rng = random.new(1)
  check_raffles(edit rng, megabytes)
  check_failures(edit rng, megabytes)
}
