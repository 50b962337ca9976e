// Checks that a run still comes to an end, and changes nothing, if the function catches the failure
// that stops it.
import odds { Budget, Dice, Fraction, WrongRolls }

type Rejected {}

// Rolls a die, and fails the test instead of hanging it if the run goes on and on.
fn counted_roll(edit dice: any Dice, sides: Int, edit rolls: Int) -> Int {
  rolls += 1
  if rolls > 50_000 { panic("the run was never stopped") }
  dice.below(sides)
}

fn pick(edit dice: any Dice) -> Int {
  face = dice.below(3)
  if face == 0 { fail Rejected {} }
  face
}

// Falls back on 0 if the pick fails, and then waits for a rare face.
fn pick_then_wait(edit dice: any Dice) -> Int {
  picked = pick(edit dice) catch _ { 0 }
  var rolls = 0
  while counted_roll(edit dice, 1 << 40, edit rolls) != 1 {}
  picked
}

test "a long loop after a catch gets bounds" {
  found = odds.explore((edit dice) => pick_then_wait(edit dice), Budget { max_sequences: 10 })
  expect found.odds.bounds(0).low == Fraction(1, 3 << 40) and found.effort.hit_max_sequences
}

test "a long loop after a catch doesn't keep wrong rolls from being reported" {
  expect odds.replay([7], (edit dice) => pick_then_wait(edit dice)) fails WrongRolls {
    used: 0,
    reason: :out_of_range,
  }
}
