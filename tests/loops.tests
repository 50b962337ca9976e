// Compares the search with a plain one, and with the true probabilities, on functions that loop.
import odds { Budget, Dice, Effort, Fraction, Odds }
import ./agreement { Tried, check_agreement }
import ./machines {
  Band, Color, Machine, Shape, generated, run, sides_of, state_after, true_chance,
}

data Path { rolls: List<Int>, chance: Fraction, at: Size }

// Lists the sequences that a search should try, in order, and one more if the budget cuts it short.
fn plain_search(machine: Machine, budget: Budget) -> List<Path> {
  var paths: List<Path> = [Path { rolls: [], chance: Fraction(1), at: 0 }], waiting = copy paths
  loop {
    waiting.retain(path => machine[path.at] is :roll(_) and path.rolls.size < budget.max_rolls)
    if waiting.is_empty() or paths.size > budget.max_sequences { return paths }
    var best = 0
    for at, path in waiting {
      if face_chance(machine, waiting[best]).is_less_than(face_chance(machine, path)) { best = at }
    }

    parent = waiting.remove(best)
    :roll(bands) = machine[parent.at] else panic("it's waiting to roll")
    chance = face_chance(machine, parent)
    for face in 0..min(sides_of(bands), budget.max_sequences + 1 - paths.size) {
      path = Path { rolls: parent.rolls + [face], chance, at: state_after(bands, face) }
      paths.push(path)
      waiting.push(path)
    }
  }
}

fn face_chance(machine: Machine, path: Path) -> Fraction {
  :roll(bands) = machine[path.at] else panic("it's waiting to roll")
  path.chance.mul(Fraction(1, sides_of(bands)))
}

fn check_against_model(machine: Machine, budget: Budget) {
  var runs = List<List<Int>>(), seen = List<Int>()
  found = odds.explore((edit dice) => {
    runs.push([])
    run(machine, edit dice, edit runs[runs.size - 1])
  }, budget)

  paths = plain_search(machine, budget)
  tried = paths.first_items(budget.max_sequences).map(path => Tried {
    rolls: path.rolls,
    chance: path.chance,
    color: if machine[path.at] is :give(color) { color } else { none },
  })

  effort = Effort {
    sequences: tried.size,
    hit_max_sequences: tried.size < paths.size,
    hit_max_rolls: tried.any(path => path.rolls.size == budget.max_rolls and path.color is none),
  }

  check_agreement(found, runs, tried, effort, rolls => {
    odds.replay(rolls, (edit dice) => run(machine, edit dice, edit seen))
  })

  for color in Color.all {
    expect found.odds.bounds(color).has(true_chance(machine, color))
  }
}

test "the generated functions include long sequences, wide dice and retry loops" {
  var long = 0, wide = 0, retrying = 0
  for seed in 0..40 {
    ladder = plain_search(generated(:ladder, seed), Budget { max_sequences: 100 })
    if ladder.any(path => path.rolls.size >= 25) { long += 1 }
    tangle = plain_search(generated(:tangle, seed), Budget { max_sequences: 100 })
    if tangle.any(path => path.rolls.any(face => face >= 50)) { wide += 1 }
    if tangle.count(path => path.at == 0) > 1 { retrying += 1 }
  }

  expect long >= 20 and wide >= 4 and retrying >= 10
}

type Depth = Size where it <= 40

test "a search of loops agrees with the model" (shape: Shape, seed: Int, most: u8) {
  check_against_model(generated(shape, seed), Budget { max_sequences: most })
}

test "a search of loops with a limit on rolls agrees with the model" (
  shape: Shape,
  seed: Int,
  depth: Depth,
) {
  check_against_model(generated(shape, seed), Budget { max_sequences: 150, max_rolls: depth })
}

test "outcomes that lie hundreds of rolls deep agree with the model" {
  // Each coin either gives red or goes on to the next, and the last retries or gives blue.
  var machine: Machine = List.filled_by(300, at => :roll([
    Band { width: 1, next: at + 1 },
    Band { width: 1, next: 301 },
  ]))
  machine.append([
    :roll([Band { width: 1, next: 300 }, Band { width: 2, next: 302 }]),
    :give(:red),
    :give(:blue),
  ])
  check_against_model(machine, Budget { max_rolls: 310 })
}

// Neither side may be accused, when it's the same function that's been searched to two depths.
test "a function is never biased against itself or its true odds" (
  shape: Shape,
  seed: Int,
  first: u8,
  second: u8,
) {
  machine = generated(shape, seed)
  var seen = List<Int>()
  searched = [first, second].map(most => {
    odds.explore((edit dice) => run(machine, edit dice, edit seen), Budget {
      max_sequences: most,
    }).odds
  })

  expect searched[0].compare_to(searched[1]) is not :biased(_)

  // A function that may never return has no target, as its outcomes don't add up to one.
  truth = Odds.exactly(Color.all.map(color => (color, true_chance(machine, color)))) catch _ {
    return
  }

  expect searched[0].compare_to(truth) is not :biased(_)
  expect (searched[0].compare_to(truth) is :matches) == searched[0].is_exact()
}

type Failed {}

test "catching the end of a run changes nothing" (shape: Shape, seed: Int, most: u8) {
  (machine, budget) = (generated(shape, seed), Budget { max_sequences: most })
  is_failing = each(false, true)
  var seen = List<Int>()
  plain = odds.explore((edit dice) => run(machine, edit dice, edit seen), budget)
  catching = odds.explore((edit dice) => {
    run(machine, edit dice, edit seen) catch _ {
      if is_failing { fail Failed {} }
      Color.all[dice.below(3)]
    }
  }, budget)

  expect "{catching}" == "{plain}" and catching.odds.unexplored() == plain.odds.unexplored()
}
