// Checks that a search spends its time on running the function, and not on adding up fractions.
// It's timed against the same rolls on a real generator, so the machine's speed doesn't matter.
import odds { Budget, Dice, Odds }
import random
import ./checks { check, check_time, timed }

// A search takes less time than its rolls would. The rest is room for a busy machine.
const most_slowdown = 3

// Picks a row, and then rolls its dice in turn until one doesn't land on 0.
fn streak(edit dice: any Dice, rows: [List<Int>], edit rolls: Int) -> Int {
  picked = dice.below(rows.size)
  loop {
    for sides in rows[picked] {
      rolls += 1
      if dice.below(sides) != 0 { return picked }
    }
  }
}

// Dice of many sizes give the sequences many different probabilities, with few factors in common.
fn mixed_rows(seed: Int) -> List<List<Int>> {
  var rng = random.new(seed)
  (count, sizes) = (1 + rng.below(40), 2 + rng.below(12))
  List.filled_by(count, _ => List.filled_by(1 + rng.below(20), _ => 2 + rng.below(sizes)))
}

fn check_speed(what: Str, rows: [List<Int>], budget: Budget) {
  var searched = 0, rolled = 0, rng = random.new(1)
  search = timed(() => odds.explore((edit dice) => streak(edit dice, rows, edit searched), budget))
  plain = timed(() => {
    while rolled < searched { _ = streak(edit rng, rows, edit rolled) }
  })

  check_time("the search of {what}", search.time, plain.time * most_slowdown)

  // Every row is equally likely, so each loop's tiny fractions have to add up to nearly the same.
  verdict = search.value.odds.compare_to(Odds.uniform(List.filled_by(rows.size, row => row)))
  check(
    verdict is :undecided(most) and most.to_float() < 1e-100,
    "the search of {what} is within 1e-100 of even (it's {verdict})",
  )
}

fn main() {
  check_speed("one of 30 dice", List.filled_by(30, at => [at + 2]), Budget {})
  check_speed("a long run of tails", [[2]], Budget { max_rolls: 12_000 })
  for seed in 0..4 {
    check_speed("the dice from seed {seed}", mixed_rows(seed), Budget { max_sequences: 200_000 })
  }
}
