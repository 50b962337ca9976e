import random

fn two_dice(edit dice: any Dice) -> (Int, Int) { (dice.between(1, 6), dice.below(4)) }

test "a function is given the rolls in order" {
  expect replay([5, 0], (edit dice) => two_dice(edit dice)) == (6, 0)
  expect replay([0, 3], (edit dice) => two_dice(edit dice)) == (1, 3)
}

fn misfit(rolls: [Int]) -> Text {
  _ = replay(rolls, (edit dice) => two_dice(edit dice)) catch problem { return "{problem}" }
  "they fit"
}

test misfit {
  [0]       => "after 1 roll, the function rolled again, and there were none left"
  [0, 0, 0] => "after 2 rolls, the function returned, and there were some left"
  [0, 4]    => "after 1 roll, the function rolled a die that doesn't have the next number"
  [-1, 0]   => "after 0 rolls, the function rolled a die that doesn't have the next number"
}

test "a function can't hide that the rolls ran out" {
  expect replay([], (edit dice) => dice.below(2) catch _ { 0 }) fails WrongRolls {
    used: 0,
    reason: :too_few,
  }
}

fn stubborn(edit dice: any Dice) -> Int {
  loop {
    return dice.below(2) catch _ { continue }
  }
}

test "a loop that retries every failure still ends" {
  expect replay([7], (edit dice) => stubborn(edit dice)) fails WrongRolls { used: 0, .. }
}

type Unlucky {}

fn picky(edit dice: any Dice) -> Int {
  face = dice.below(2) catch _ { fail Unlucky {} }
  if face == 0 { fail Unlucky {} }
  face
}

test "the function's own failure is passed on, unless wrong rolls caused it" {
  expect replay([0], (edit dice) => picky(edit dice)) fails Unlucky {}
  expect replay([2], (edit dice) => picky(edit dice)) fails WrongRolls { used: 0, .. }
}

test "the same function runs on a real generator" (seed: Int) {
  var rng = random.new(seed), twin = random.new(seed)
  expect two_dice(edit rng) == (1 + twin.below(6), twin.below(4))
}
