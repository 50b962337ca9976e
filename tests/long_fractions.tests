// Searches processes whose probabilities have many different denominators, or very long ones.
import odds { Effort, Fraction }
import ../test/processes { cubes, raffle }

test "a raffle of 40 holders is exact" {
  set_time_limit(120s)
  found = raffle(cubes(40), 3)
  expect found.effort == Effort { sequences: 60_881 } and found.odds.outcomes().size == 59_280
  expect found.odds.probability([39, 38, 37]) == Fraction(304, 327_795)
  expect found.odds.probability([0, 1, 2]) == Fraction(3, 4_222_252_086_284_050)
}
