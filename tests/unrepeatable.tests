// Makes functions misbehave, and checks that the search objects exactly when two runs disagree.
import odds { Behavior, Budget, Dice, Unrepeatable }
import sim
import ./machines { Color, Machine, Shape, generated, sides_of, state_after }

type Broken { run: Int }

// One thing that a function can do after some rolls.
type Act = roll(Int) | give(Color) | break_down

fn behavior(act: Act) -> Behavior {
  match act {
    :roll(sides) => :rolled(sides)
    :give(_) => :returned
    :break_down => :failed
  }
}

// In the run numbered `run`, or in each from then on if it `lasts`, the function does `act` once it
// has made `depth` rolls.
data Glitch { run: Int, lasts: Bool, depth: Int, act: Act }

// Watches a function from the inside, and keeps the first time that it contradicted itself. The
// function always fails where it would have given the color `broken`.
type Witness {
  broken: Color?,
  failed_runs: List<(Int, List<Int>)> = [],
  depths: List<Int> = [],
  acts: Map<List<Int>, Act> = Map(),
  contradiction: (Int, Unrepeatable)? = none,
}

fn Witness.see(edit self, rolls: [Int], act: Act) {
  @depths[@depths.size - 1] = rolls.size
  earlier = @acts.get_or_insert(rolls, act)
  if earlier != act and @contradiction is none {
    @contradiction =
      (@depths.size, Unrepeatable { rolls, first: behavior(earlier), second: behavior(act) })
  }
}

fn Witness.run(edit self, machine: Machine, glitch: Glitch?, edit dice: any Dice) -> Color {
  run = @depths.size
  @depths.push(0)
  var at: Size = 0, rolls = List<Int>()
  loop {
    var act: Act = match machine[at] {
      :give(color) if color == @broken => :break_down
      :give(color) => :give(color)
      :roll(bands) => :roll(sides_of(bands))
    }

    if glitch is some(odd)
        and odd.depth == rolls.size
        and (run == odd.run or (odd.lasts and run > odd.run)) {
      act = odd.act
    }

    @see(rolls, act)
    match act {
      :give(color) => return color
      :break_down => {
        @failed_runs.push((run, rolls))
        fail Broken { run }
      }
      :roll(sides) => {
        face = dice.below(sides)
        rolls.push(face)
        if machine[at] is :roll(bands) { at = state_after(bands, face % sides_of(bands)) }
      }
    }
  }
}

// Explores the function, and checks that what the caller is told fits what the witness saw.
fn Witness.check_search(edit self, machine: Machine, glitch: Glitch?, budget: Budget) {
  var reported: (Int, Unrepeatable)? = none, passed_on: Int? = none
  _ = odds.explore((edit dice) => @run(machine, glitch, edit dice), budget) catch failure {
    match failure {
      Unrepeatable(problem) => reported = (@depths.size, problem)
      Broken(own) => passed_on = own.run
    }
  }

  expect reported == @contradiction

  // Otherwise a failure reaches the caller, once the next run has failed after the same rolls.
  if reported is none and @failed_runs.first() is some((run, rolls)) {
    expect passed_on == run and @failed_runs == [(run, rolls), (run + 1, rolls)]
    expect @depths.size == run + 2
  }
}

type Sides = Int where 1 <= it <= 3
type Mischief = roll(Sides) | give(Color) | break_down

fn check_mischief(machine: Machine, broken: Color?, most: u8, mischief: Mischief, lasts: Bool) {
  budget = Budget { max_sequences: Int(most) + 1 }
  var honest = Witness { broken }
  honest.check_search(machine, none, budget)
  expect honest.contradiction is none

  // The last runs and the last rolls are the easiest to overlook, so they're chosen more often.
  run = honest.depths.size - 1 - Sim.below(min(sim.one_of([3, 1_000]), honest.depths.size))
  depth = honest.depths[run] - Sim.below(min(sim.one_of([1, 1_000]), honest.depths[run] + 1))
  act: Act = match mischief {
    :roll(sides) => :roll(sides)
    :give(color) => :give(color)
    :break_down => :break_down
  }

  var witness = Witness { broken }
  witness.check_search(machine, Glitch { run, lasts, depth, act }, budget)
}

test "a search stops at the first contradiction, and says what it was" (
  shape: Shape,
  seed: Int,
  most: u8,
  mischief: Mischief,
  lasts: Bool,
) {
  check_mischief(generated(shape, seed), none, most, mischief, lasts)
}

test "a function that fails on some rolls is only accused if it contradicts itself" (
  shape: Shape,
  seed: Int,
  broken: Color,
  most: u8,
  mischief: Mischief,
  lasts: Bool,
) {
  check_mischief(generated(shape, seed), broken, most, mischief, lasts)
}

// Flips coins until one is heads or `most` are tails, and says whether all of them were tails.
fn all_tails(edit dice: any Dice, most: Int) -> Bool {
  for _ in 0..most {
    if dice.below(2) == 1 { return false }
  }

  true
}

test "an outcome that changes is noticed, however long its sequence is" {
  set_time_limit(120s)
  length = each(0, 1, 8, 9, 10, 64, 65, 300, Budget {}.max_rolls)

  // The run that changes is the one that finds the outcome, repeats it, or checks it as an example.
  changed = each(1..=3)
  var visits = 0
  expect odds.explore((edit dice) => {
    if not all_tails(edit dice, length) { return 0 }
    visits += 1
    if visits == changed { 2 } else { 1 }
  }) fails Unrepeatable { rolls, first: :returned, second: :returned }
    and rolls == List.filled(length, 0)
}

test "every example is checked at the end, however many outcomes there are" {
  changed = each(0, 1, 500, 998, 999)
  var visits = 0
  expect odds.explore((edit dice) => {
    face = dice.below(1_000)
    if face == changed { visits += 1 }
    if face == changed and visits == 3 { -1 } else { face }
  }) fails Unrepeatable { rolls, .. } and rolls == [changed]
}
