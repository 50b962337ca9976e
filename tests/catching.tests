// Checks that a run still comes to an end, and changes nothing, if the function catches the failure
// that stops it.
import odds { Budget, Dice, Fraction, WrongRolls }
import ./machines { Color, Machine, Shape, generated, sides_of, state_after }
import ./unfinished { half_a_die }

type Rejected {}

// Rolls a die, and fails the test instead of hanging it if the run goes on and on.
fn counted_roll(edit dice: any Dice, sides: Int, edit rolls: Int) -> Int {
  rolls += 1
  if rolls > 50_000 { panic("the run was never stopped") }
  dice.below(sides)
}

fn nonzero_face(edit dice: any Dice) -> Int {
  face = dice.below(3)
  if face == 0 { fail Rejected {} }
  face
}

// Falls back on 0 if the first roll fails, and then waits for a rare face.
fn fall_back_then_wait(edit dice: any Dice) -> Int {
  face = nonzero_face(edit dice) catch _ { 0 }
  var rolls = 0
  while counted_roll(edit dice, 1 << 40, edit rolls) != 1 {}
  face
}

test "a long loop after a catch gets bounds" {
  found = odds.explore((edit dice) => fall_back_then_wait(edit dice), Budget { max_sequences: 10 })
  expect found.odds.bounds(0).low == Fraction(1, 3 << 40) and found.effort.hit_max_sequences
}

test "a long loop after a catch doesn't keep wrong rolls from being reported" {
  expect odds.replay([7], (edit dice) => fall_back_then_wait(edit dice)) fails WrongRolls {
    used: 0,
    reason: :out_of_range,
  }
}

// Follows a machine, which may never end, and takes its first few failures for the face 0.
fn forgiving(machine: Machine, catches: Int, edit dice: any Dice) -> Color {
  var at: Size = 0, rolls = 0, caught = 0
  loop {
    match machine[at] {
      :give(color) => return color
      :roll(bands) => {
        face = counted_roll(edit dice, sides_of(bands), edit rolls) catch failure {
          if caught == catches { fail failure }
          caught += 1
          0
        }

        at = state_after(bands, face)
      }
    }
  }
}

test "any function that catches some failures is stopped by a later one" (
  shape: Shape,
  seed: Int,
  catches: u8,
) {
  (machine, budget) = (generated(shape, seed), Budget { max_sequences: 12 })
  plain = odds.explore((edit dice) => forgiving(machine, 0, edit dice), budget)
  catching = odds.explore((edit dice) => forgiving(machine, catches, edit dice), budget)
  expect "{catching}" == "{plain}"
  expect odds.replay([-1], (edit dice) => forgiving(machine, catches, edit dice)) fails WrongRolls {
    used: 0,
    reason: :out_of_range,
  }
}

// Returns the size of a random tree, which may be endless. A branch that fails can be left out.
fn grow(edit dice: any Dice, sides: Int, is_catching: Bool, edit rolls: Int) -> Int {
  var size = 1
  for _ in 0..counted_roll(edit dice, sides, edit rolls) {
    size += grow(edit dice, sides, is_catching, edit rolls) catch failure {
      if not is_catching { fail failure }
      0
    }
  }

  size
}

test "a recursion that catches at every level is stopped" {
  sides = each(2..=5)
  reports = [false, true].map(is_catching => {
    found = odds.explore(
      (edit dice) => {
        var rolls = 0
        grow(edit dice, sides, is_catching, edit rolls)
      },
      Budget { max_sequences: 30 },
    )

    "{found}"
  })

  expect reports[0] == reports[1]
}

// Starts again after any failure, so it can't be stopped, and needs `length` rolls in a row to end.
fn insist(edit dice: any Dice, length: Int) -> Int {
  var rolls = 0, left = length
  while left > 0 {
    left -= 1
    _ = counted_roll(edit dice, 2, edit rolls) catch _ { left = length }
  }

  length
}

test "a loop that retries every failure gets to its end, however long an attempt is" {
  length = each(1, 999, 1_000, 1_001, 2_001, 5_000)
  found = odds.explore((edit dice) => insist(edit dice, length), Budget { max_sequences: 3 })
  expect found.odds.is_exact() == (length == 1)
  expect odds.replay([], (edit dice) => insist(edit dice, length)) fails WrongRolls {
    used: 0,
    reason: :too_few,
  }
}

test "a loop that retries every failure of a weighted roll gets to its end" {
  half = half_a_die()
  found = odds.explore((edit dice) => {
    loop {
      return (dice.chance_of(1, 3), dice.pick([0, 2, 1]), dice.draw(half)) catch _ { continue }
    }
  })

  expect found.effort.sequences == 1 + 2 + 4 + 16 and found.odds.unexplored() == Fraction(1, 2)
}
