import random
import ./exploration { Budget }
import ./search { explore }

fn two_dice(edit dice: any Dice) -> (Int, Int) { (dice.between(1, 6), dice.below(4)) }

test "a function is given the rolls in order" {
  expect replay([5, 0], (edit dice) => two_dice(edit dice)) == (6, 0)
  expect replay([0, 3], (edit dice) => two_dice(edit dice)) == (1, 3)
}

fn misfit(rolls: [Int]) -> Text {
  _ = replay(rolls, (edit dice) => two_dice(edit dice)) catch problem { return "{problem}" }
  "they fit"
}

test misfit {
  [0]       => "after 1 roll, the function rolled again, and there were none left"
  [0, 0, 0] => "after 2 rolls, the function returned, and there were some left"
  [0, 4]    => "after 1 roll, the function rolled a die that doesn't have the next number"
  [-1, 0]   => "after 0 rolls, the function rolled a die that doesn't have the next number"
}

test "a function can't hide that the rolls ran out" {
  expect replay([], (edit dice) => dice.below(2) catch _ { 0 }) fails WrongRolls {
    used: 0,
    reason: :too_few,
  }
}

fn stubborn(edit dice: any Dice) -> Int {
  loop {
    return dice.below(2) catch _ { continue }
  }
}

test "a loop that retries every failure still ends" {
  expect replay([7], (edit dice) => stubborn(edit dice)) fails WrongRolls { used: 0, .. }
}

type Unlucky {}

fn picky(edit dice: any Dice) -> Int {
  face = dice.below(2) catch _ { fail Unlucky {} }
  if face == 0 { fail Unlucky {} }
  face
}

test "the function's own failure is passed on, unless wrong rolls caused it" {
  expect replay([0], (edit dice) => picky(edit dice)) fails Unlucky {}
  expect replay([2], (edit dice) => picky(edit dice)) fails WrongRolls { used: 0, .. }
}

fn second_flip(edit dice: any Dice) -> Int {
  if dice.below(2) == 0 { fail Unlucky {} }
  dice.below(2)
}

test "a roll that's left over is refused after an outcome, but doesn't hide a failure" {
  expect replay([0, 1], (edit dice) => second_flip(edit dice)) fails Unlucky {}
  expect replay([1, 1, 0], (edit dice) => second_flip(edit dice)) fails WrongRolls(problem)
    and "{problem}" == "after 2 rolls, the function returned, and there were some left"
}

test "the same function runs on a real generator" (seed: Int) {
  var rng = random.new(seed), twin = random.new(seed)
  expect two_dice(edit rng) == (1 + twin.below(6), twin.below(4))
}

fn weighted_rolls(edit dice: any Dice) -> (Bool, Int, Int) {
  target = Odds.weighted([(70, 0), (30, 5), (10, 1)])
  (dice.chance_of(6, 1_000), dice.pick([1, 0, 6, 3]), dice.draw(target))
}

test "a chance, a pick and a draw each take one face" {
  expect replay([0, 3, 1], (edit dice) => weighted_rolls(edit dice)) == (false, 3, 30)
  expect replay([1, 0, 2], (edit dice) => weighted_rolls(edit dice)) == (true, 0, 10)
}

test "a face of weight 0 isn't on its die" {
  (rolls, fitted) = each<(List<Int>, Int)>(
    ([2, 0, 1], 0),
    ([0, 1, 1], 1),
    ([0, -1, 1], 1),
    ([0, 0, 0], 2),
    ([0, 0, 3], 2),
  )

  expect replay(rolls, (edit dice) => weighted_rolls(edit dice)) fails WrongRolls {
    used,
    reason: :out_of_range,
  } and used == fitted
}

test "unfinished odds can be drawn from, and have just the faces that were found" {
  half = explore((edit dice) => 7 - dice.below(8), Budget { max_sequences: 5 }).odds
  expect replay([3], (edit dice) => dice.draw(half)) == 4
  expect replay([4], (edit dice) => dice.draw(half)) fails WrongRolls { reason: :out_of_range, .. }
  expect replay([], (edit dice) => dice.draw(half)) fails WrongRolls { reason: :too_few, .. }
}

test "a loop that retries every failure of a pick still ends" {
  expect replay([0], (edit dice) => {
    loop {
      return dice.pick([0, 1]) catch _ { continue }
    }
  }) fails WrongRolls { used: 0, reason: :out_of_range }
}
