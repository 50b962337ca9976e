// Checks that drawing from odds with long fractions costs about what their arithmetic has to. Each
// search is timed against the same one with short fractions, plus a plain loop over the long ones.
import big { Nat }
import odds { Dice, Fraction, Odds }
import random
import ./checks { check, check_time, timed }

// A search takes up to four times as long as both. The rest is room for a busy machine.
const most_slowdown = 10

// Random odds for the outcomes from 0, and the weights that they were made from.
data Table { odds: Odds<Int>, weights: List<Nat> }

fn table_of(edit rng: random.Rng, size: Size, bytes: Size) -> Table {
  weights = List.filled_by(size, _ => Nat.from_bytes(rng.bytes(bytes)))
  var whole = Nat.zero()
  for weight in weights { whole = whole.add(weight) }
  odds = Odds.exactly(List.filled_by(size, at => (at, Fraction.of(weights[at], whole))))
  Table { odds, weights }
}

// Adds up the weight of each sum of two faces.
fn plain_loop(first: [Nat], second: [Nat]) {
  var sums = List.filled(first.size + second.size, Nat.zero())
  for i, a in first {
    for j, b in second { sums[i + j] = sums[i + j].add(a.mul(b)) }
  }

  check(sums.any(sum => not sum.is_zero()), "some sum has weight")
}

fn limit_for(short: Duration, plain: Duration) -> Duration { (short + plain) * most_slowdown }

fn time_with_pick(table: Table, weights: [Int], is_pick_first: Bool) -> Duration {
  searches = timed(() => {
    for _ in 0..30 {
      _ = odds.explore((edit dice) => {
        if is_pick_first { return dice.pick(weights) + dice.draw(table.odds) }
        dice.draw(table.odds) + dice.pick(weights)
      })
    }
  })

  searches.time
}

// A stage of a long sum adds a plain die, a chance or a pick to a draw.
fn check_sums(edit rng: random.Rng) {
  for (faces, heaviest) in [(6, 1), (2, 1_000), (5, 1_000_000)] {
    (size, bytes) = (1_000 + rng.below(1_000), 1_000 + rng.below(1_500))
    (long, short) = (table_of(edit rng, size, bytes), table_of(edit rng, size, 4))
    weights = List.filled_by(faces, _ => 1 + rng.below(heaviest))
    plain = timed(() => {
      for _ in 0..30 {
        plain_loop(long.weights, weights.map(weight => Nat.from_u64(u64(weight))))
      }
    })

    for is_pick_first in [false, true] {
      check_time(
        "adding a pick from {weights} to a draw",
        time_with_pick(long, weights, is_pick_first),
        limit_for(time_with_pick(short, weights, is_pick_first), plain.time),
      )
    }
  }
}

fn time_of_pairs(first: Table, second: Table) -> Duration {
  search = timed(() => {
    _ = odds.explore((edit dice) => dice.draw(first.odds) + dice.draw(second.odds))
  })

  search.time
}

// Two draws from the same odds are tied with the same two in the other order.
fn check_pairs(edit rng: random.Rng) {
  (size, bytes) = (200 + rng.below(100), 1_000 + rng.below(500))
  long = [bytes, bytes, bytes * 2 / 3, bytes / 5].map(length => table_of(edit rng, size, length))
  short = List.filled_by(4, _ => table_of(edit rng, size, 4))
  for other, what in ["the same odds", "different odds", "shorter odds", "far shorter odds"] {
    plain = timed(() => plain_loop(long[0].weights, long[other].weights))
    check_time(
      "a second draw from {what}",
      time_of_pairs(long[0], long[other]),
      limit_for(time_of_pairs(short[0], short[other]), plain.time),
    )
  }
}

fn main() {
  var rng = random.new(1)
  check_pairs(edit rng)
  check_sums(edit rng)
}
