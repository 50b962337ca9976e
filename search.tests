import random
import runtime
import sim
import tasks
import ./dice { Dice }
import ./fraction { Fraction }

// A generated function. It rolls a die with one side for each branch, and follows that branch.
type Color = red | green | blue
type Branches = List<Plan> where 1 <= it.size <= 4
type Plan = give(Color) | roll(Branches)

fn follow(plan: Plan, edit dice: any Dice, edit seen: List<Int>) -> Color {
  match plan {
    :give(color) => color
    :roll(branches) => {
      face = dice.below(branches.size)
      seen.push(face)
      follow(branches[face], edit dice, edit seen)
    }
  }
}

// The model reads a plan without running it, and lists every sequence, finished or not.
data Path { rolls: List<Int>, one_in: Int, color: Color? }

fn paths(plan: Plan, rolls: [Int] = [], one_in: Int = 1) -> List<Path> {
  match plan {
    :give(color) => [Path { rolls, one_in, color }]
    :roll(branches) => {
      var all: List<Path> = [Path { rolls, one_in, color: none }]
      for face, branch in branches {
        all.append(paths(branch, rolls + [face], one_in * branches.size))
      }

      all
    }
  }
}

fn probability_of(color: Color, among: [Path]) -> Fraction {
  var sum = Fraction(0)
  for path in among {
    if path.color == color { sum = sum.add(Fraction(1, path.one_in)) }
  }

  sum
}

fn check_against_model(plan: Plan, budget: Budget) {
  var runs = List<List<Int>>()
  found = explore((edit dice) => {
    runs.push([])
    follow(plan, edit dice, edit runs[runs.size - 1])
  }, budget)

  // The search tries as many sequences as it may, and none before one that's more probable.
  all = paths(plan)
  allowed = all.filter(path => path.rolls.size <= budget.max_rolls)
  tried = Set.of(runs).keys().map(rolls => allowed.filter(path => path.rolls == rolls)[0])
  best = allowed.map(path => path.one_in).sorted()
  expect tried.map(path => path.one_in) == best.first_items(budget.max_sequences)
  expect runs.size <= 3 * tried.size + 100 * found.odds.outcomes().size
  expect found.effort == Effort {
    sequences: tried.size,
    hit_max_sequences: tried.size < allowed.size,
    hit_max_rolls: tried.any(path => path.rolls.size == budget.max_rolls and path.color is none),
  }

  var sum = found.odds.unexplored()
  for color in Color.all {
    bounds = found.odds.bounds(color)
    expect bounds.has(probability_of(color, all))
    expect bounds.low == probability_of(color, tried)
    expect bounds.high == bounds.low.add(found.odds.unexplored())
    expect found.example(color) == tried.first_where(path => path.color == color)?.rolls
    sum = sum.add(bounds.low)
  }

  expect sum == Fraction(1)
  expect found.odds.is_exact() == (tried.size == all.size)
}

test "a full search agrees with the model" (plan: Plan) { check_against_model(plan, Budget {}) }

type Sequences = Size where it <= 40
type Depth = Size where it <= 5

test "a search that's cut short agrees with the model" (plan: Plan, most: Sequences, depth: Depth) {
  check_against_model(plan, Budget { max_sequences: most, max_rolls: depth })
}

// Generated plans are mostly shallow, so this makes one that's deep and uneven.
fn grown(edit rng: random.Rng, depth: Int) -> Plan {
  if depth == 0 or rng.below(4) == 0 { return :give(Color.all[rng.below(3)]) }
  :roll(List.filled_by(1 + rng.below(4), _ => grown(edit rng, depth - 1)))
}

test "a deep search agrees with the model" (seed: Int, most: u8) {
  var rng = random.new(seed)
  check_against_model(grown(edit rng, 6), Budget { max_sequences: most })
}

fn flip_twice(edit dice: any Dice) -> Int { dice.below(2) + dice.below(2) }

test "a function that counts its calls is unrepeatable, though it never rolls" {
  var calls = 0
  expect explore((edit _) => {
    calls += 1
    calls
  }, Budget {}) fails Unrepeatable { rolls: [], first: :returned, second: :returned }
}

test "a function that also uses a generator of its own is unrepeatable" (seed: Int) {
  var rng = random.new(seed)
  expect explore((edit dice) => {
    (flip_twice(edit dice), rng.next())
  }, Budget {}) fails Unrepeatable { rolls: [0, 0], .. }
}

// The search has 7 sequences, repeats the 4 that finish, and then repeats 3 examples.
test "outcomes that shift are noticed, whichever run is the first to show it" {
  first_shifted = each(5..=14)
  var calls = 0
  expect explore((edit dice) => {
    calls += 1
    flip_twice(edit dice) + if calls >= first_shifted { 10 } else { 0 }
  }, Budget {}) fails Unrepeatable { first: :returned, second: :returned, .. }
}

test "a die that changes is noticed, whichever run is the first to show it" {
  first_changed = each(2..=14)
  var calls = 0
  expect explore((edit dice) => {
    calls += 1
    dice.below(if calls >= first_changed { 3 } else { 2 }) + dice.below(2)
  }, Budget {}) fails Unrepeatable { rolls: [], first: :rolled(2), second: :rolled(3) }
}

test "a function may run a search of its own" {
  found = explore((edit dice) => {
    sides = 1 + dice.below(3)
    explore((edit inner) => inner.below(sides), Budget {}).odds.outcomes().size
  }, Budget {})

  expect found.odds.outcomes() == [1, 2, 3] and found.odds.probability(2) == Fraction(1, 3)
}

test "an inner search that rolls the outer dice panics" {
  sim.allow_panics(1)
  expect tasks.isolated(() => {
    _ = explore((edit outer) => {
      explore((edit inner) => inner.below(2) + outer.below(2), Budget {}).odds.outcomes().size
    }, Budget {})
  }) fails tasks.StopReport { .. }

  expect runtime.last_stop()?.message
    == "a function that's being explored rolled the dice of another search"
}

type Flaky {}

// Fails the first time that it gets past its roll. From then on it returns the face, or rolls
// again.
fn fail_once(edit dice: any Dice, edit visits: Int, is_rolling_again: Bool) -> Int {
  face = dice.below(2)
  visits += 1
  if visits == 1 { fail Flaky {} }
  if is_rolling_again { dice.below(3) } else { face }
}

test "a failure that doesn't happen again is unrepeatable" {
  (is_rolling_again, change) = each((false, "returned"), (true, "rolled a 3-sided die"))
  var visits = 0
  expect explore((edit dice) => {
    fail_once(edit dice, edit visits, is_rolling_again)
  }, Budget {}) fails Unrepeatable(problem)
    and "{problem}"
      == "unrepeatable: after the rolls [0], the function failed on one run, and {change} on another"
}

type Counted { failures: Int }

test "the first of two failures reaches the caller, and the second costs no budget" {
  budget = each(Budget {}, Budget { max_sequences: 3 })
  var failures = 0
  expect explore((edit dice) => {
    if dice.below(2) == 0 { return 0 }
    failures += 1
    fail Counted { failures }
  }, budget) fails Counted { failures: 1 }

  expect failures == 2
}
