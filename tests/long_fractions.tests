// Searches processes whose probabilities have many different denominators, or very long ones.
import odds { Budget, Dice, Effort, Fraction, Odds }
import ../test/processes { cubes, failures, first_failure, prizes_in, raffle }

test "a raffle of 40 holders is exact" {
  set_time_limit(120s)
  found = raffle(cubes(40), 3)
  expect found.effort == Effort { sequences: 60_881 } and found.odds.outcomes().size == 59_280
  expect found.odds.probability([39, 38, 37]) == Fraction(304, 327_795)
  expect found.odds.probability([0, 1, 2]) == Fraction(3, 4_222_252_086_284_050)
}

test "failures among 100 parts get narrow bounds" {
  set_time_limit(120s)
  found = failures(100, Budget { max_sequences: 100_000 }, (part, _) => (part, 1_000_000))
  expect found.odds.outcomes() == [0, 1, 2]
  expect [0, 1, 2].map(failed => "{found.odds.bounds(failed)}") == [
    "0.994962561481 to 0.994963026687",
    "0.00502489760643 to 0.00502536281181",
    "1.20757069911e-5 to 1.25409123578e-5",
  ]
}

test "the prizes in 500 chests are exact" {
  set_time_limit(120s)
  prizes = prizes_in(500)
  expect prizes.is_exact() and prizes.outcomes().size == 501
  expect "{prizes.bounds(0)}" == "about 0.0493392108179"
  expect "{prizes.bounds(3)}" == "about 0.224716746772"
}

test "two draws from a survival table of 200 days are exact" {
  set_time_limit(120s)
  found = first_failure(200)
  expect found.odds.is_exact() and found.effort == Effort { sequences: 40_603 }
  expect found.odds.probability(0) == Fraction(5_991, 1_000_000)
  expect "{found.odds.bounds(100)}" == "about 0.0034476901425"
  expect "{found.odds.bounds(200)}" == "about 0.275268362871"
}

// A constant can't hold weights that share their factors, so only very large odds may have those.
const waiting = odds_of_waiting()

fn odds_of_waiting() -> Odds<Int> {
  found = odds.explore(
    (edit dice) => {
      var tries = 1
      while not dice.chance_of(1, 1_000) { tries += 1 }
      tries
    },
    Budget { max_rolls: 120 },
  ) catch _ {
    panic("it's repeatable")
  }

  found.odds
}

test "odds with long fractions can be a constant" {
  expect waiting.bounds(2).low == Fraction(999, 1_000_000)
}
