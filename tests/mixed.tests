// Compares the search with a plain one, and with the true probabilities, on generated processes
// that mix every kind of roll. Each stage may loop, and may draw from the odds of the one before.
import big { Nat }
import odds {
  Budget, Dice, Effort, Exploration, Fraction, ImpossibleCondition, Odds, Unrepeatable, WrongRolls,
}
import random
import ./agreement { Tried, check_agreement }
import ./machines { Color, chance_of_goal }

type Move = give(Color) | below(Int) | chance(Int, Int) | pick(List<Int>) | draw

// `next` has the state that each face leads to, or for a draw, each color.
data State { move: Move, next: List<Size> }
type Stage = List<State>

// Small weights make many ties, between rolls of all kinds.
fn generated(edit rng: random.Rng) -> Stage {
  count = 1 + rng.below(4)
  var stage = List.filled_by(count, _ => {
    move: Move = match rng.below(5) {
      0 => :below(1 + rng.below(4))
      1 => {
        tries = 1 + rng.below(6)
        :chance(rng.below(tries + 1), tries)
      }
      2 => {
        var weights = List.filled_by(rng.below(4), _ => rng.below(4))
        most = if rng.below(6) == 0 { Int.max_value() } else { 1 + rng.below(3) }
        weights.insert(rng.below(weights.size + 1), most)
        :pick(weights)
      }
      else => :draw
    }

    State { move, next: List.filled_by(4, _ => rng.below(count + 3)) }
  })

  for color in Color.all { stage.push(State { move: :give(color), next: [] }) }
  stage
}

fn run(stage: Stage, earlier: Odds<Color>, edit dice: any Dice, edit seen: List<Int>) -> Color {
  var at: Size = 0
  loop {
    face = match stage[at].move {
      :give(color) => return color
      :below(sides) => dice.below(sides)
      :chance(wins, tries) => Int(dice.chance_of(wins, tries))
      :pick(weights) => dice.pick(weights)
      :draw => earlier.outcomes().find(dice.draw(earlier)) else panic("that isn't an outcome")
    }

    seen.push(face)
    at = faces_of(stage[at], earlier)[face].next
  }
}

data Face { chance: Fraction, next: Size }

fn faces_of(state: State, earlier: Odds<Color>) -> List<Face> {
  chances: List<Fraction> = match state.move {
    :give(_) => []
    :below(sides) => List.filled(sides, Fraction(1, sides))
    :chance(wins, tries) => [Fraction(tries - wins, tries), Fraction(wins, tries)]
    :pick(weights) => {
      var total = Nat.zero()
      for weight in weights { total = total.add(Nat.from_u64(u64(weight))) }
      weights.map(weight => Fraction.of(Nat.from_u64(u64(weight)), total))
    }
    :draw => return earlier.outcomes()
      .map(color => Face { chance: earlier.bounds(color).low, next: state.next[Int(color)] })
  }

  List.filled_by(chances.size, face => Face { chance: chances[face], next: state.next[face] })
}

// Each color's true probability, if a draw calls a function that has the probabilities `called`.
fn true_chances(stage: Stage, called: [Fraction]) -> List<Fraction> {
  Color.all.map(color => {
    var flow = List.filled(stage.size + 2, List.filled(stage.size + 2, Fraction(0)))
    flow[stage.size][0] = Fraction(1)
    for from, state in stage {
      if state.move == :give(color) { flow[from][stage.size + 1] = Fraction(1) }
      faces = if state.move is :draw {
        List.filled_by(3, at => Face { chance: called[at], next: state.next[at] })
      } else {
        faces_of(state, first_odds)
      }

      for Face { chance, next } in faces { flow[from][next] = flow[from][next].add(chance) }
    }

    chance_of_goal(flow)
  })
}

const first_odds = Odds.weighted([(Color.blue, 1), (Color.red, 0), (Color.green, 2)])

data Path { rolls: List<Int>, chance: Fraction, at: Size }

// Lists the sequences that a search should try, in order. `waiting` is in the order of ties.
fn plain_search(stage: Stage, earlier: Odds<Color>, budget: Budget) -> (List<Tried>, Effort) {
  var waiting: List<Path> = [Path { rolls: [], chance: Fraction(1), at: 0 }]
  var tried = List<Tried>(), effort = Effort {}
  while not waiting.is_empty() and tried.size < budget.max_sequences {
    var best = 0
    for at, path in waiting {
      if waiting[best].chance.is_less_than(path.chance) { best = at }
    }

    path = waiting.remove(best)
    state = stage[path.at]
    color: Color? = if state.move is :give(given) { given } else { none }
    tried.push(Tried { rolls: path.rolls, chance: path.chance, color })
    if color is not none { continue }
    if path.rolls.size == budget.max_rolls {
      effort.hit_max_rolls = true
      continue
    }

    if state.move is :draw and not earlier.is_exact() { effort.hit_unfinished_draw = true }
    for face, Face { chance, next } in faces_of(state, earlier) {
      if chance.is_zero() { continue }
      waiting.push(Path { rolls: path.rolls + [face], chance: path.chance.mul(chance), at: next })
    }
  }

  (tried, Effort { ..effort, sequences: tried.size, hit_max_sequences: not waiting.is_empty() })
}

fn search_and_check(stage: Stage, earlier: Odds<Color>, budget: Budget) -> Exploration<Color> {
  var runs = List<List<Int>>(), seen = List<Int>()
  found = odds.explore((edit dice) => {
    runs.push([])
    run(stage, earlier, edit dice, edit runs[runs.size - 1])
  }, budget)

  (tried, effort) = plain_search(stage, earlier, budget)
  check_agreement(found, runs, tried, effort, rolls => {
    odds.replay(rolls, (edit dice) => run(stage, earlier, edit dice, edit seen))
  })

  found
}

fn any_budget(edit rng: random.Rng) -> Budget {
  Budget { max_sequences: rng.below(50), max_rolls: rng.below(8) }
}

test "each stage agrees with the model, and has the true probabilities in its bounds" (seed: Int) {
  var rng = random.new(seed), earlier = copy first_odds
  var truth: List<Fraction> = [Fraction(0), Fraction(2, 3), Fraction(1, 3)]
  for _ in 0..3 {
    stage = generated(edit rng)
    earlier = search_and_check(stage, earlier, any_budget(edit rng)).odds
    truth = true_chances(stage, truth)
    expect Color.all.all(color => earlier.bounds(color).has(truth[Int(color)]))
  }
}

// Odds of over 1,000 bits, whose weights are far apart, tied, or differ only in their last bits.
fn long_odds(edit rng: random.Rng) -> Odds<Color> {
  base = Nat.from_bytes(rng.bytes(130)).add(Nat.from_u64(1).shl(1_040))
  weights = List.filled_by(3, _ => base.shl(rng.below(2)).add(Nat.from_u64(u64(rng.below(3)))))
  whole = weights[0].add(weights[1]).add(weights[2])
  Odds.exactly(Color.all.map(color => (color, Fraction.of(weights[Int(color)], whole))))
}

test "a stage that draws from long fractions agrees with the model" (seed: Int) {
  var rng = random.new(seed), stage = generated(edit rng)
  stage[0].move = :draw
  _ = search_and_check(stage, long_odds(edit rng), Budget { max_sequences: rng.below(30) })
}

// The true probabilities once only the allowed colors are left, or none if those can't happen.
fn true_chances_given(truth: [Fraction], allowed: [Color]) -> List<Fraction>? {
  var sum = Fraction(0)
  for color in allowed { sum = sum.add(truth[Int(color)]) }
  if sum.is_zero() { return none }

  scale = Fraction.of(sum.denominator, sum.numerator)
  Color.all.map(color => if allowed.has(color) {
    truth[Int(color)].mul(scale)
  } else {
    Fraction(0)
  })
}

test "the true probabilities stay in the bounds, with a condition after each stage" (seed: Int) {
  var rng = random.new(seed), earlier = copy first_odds
  var truth: List<Fraction> = [Fraction(0), Fraction(2, 3), Fraction(1, 3)]
  for _ in 0..3 {
    stage = generated(edit rng)
    found = search_and_check(stage, earlier, any_budget(edit rng)).odds
    allowed = Color.all.filter(_ => rng.below(3) > 0)
    truth = true_chances_given(true_chances(stage, truth), allowed) else {
      if found.is_exact() {
        expect found.given(color => allowed.has(color)) fails ImpossibleCondition {}
      } else {
        expect found.given(color => allowed.has(color)).unexplored() == Fraction(1)
      }

      return
    }

    earlier = found.given(color => allowed.has(color))
    expect earlier.outcomes() == found.outcomes().filter(color => allowed.has(color))
    expect earlier.is_exact() == found.is_exact()
    expect Color.all.all(color => earlier.bounds(color).has(truth[Int(color)]))
  }
}

// A stage, and the odds that it draws from, which are often unfinished.
fn second_stage(edit rng: random.Rng) -> (Stage, Odds<Color>) {
  first = generated(edit rng)
  var seen = List<Int>()
  earlier =
    odds.explore((edit dice) => run(first, first_odds, edit dice, edit seen), any_budget(edit rng))

  (generated(edit rng), earlier.odds)
}

test "the generated stages draw from exact, unfinished and empty odds" {
  var exact = 0, unfinished = 0, empty = 0
  for seed in 0..100 {
    var rng = random.new(seed)
    (stage, earlier) = second_stage(edit rng)
    if stage[0].move is not :draw { continue }
    if earlier.is_exact() {
      exact += 1
    } else if earlier.outcomes().is_empty() {
      empty += 1
    } else {
      unfinished += 1
    }
  }

  expect exact >= 5 and unfinished >= 5 and empty >= 5
}

// Starts again after each of its first few failures.
fn stubborn(stage: Stage, earlier: Odds<Color>, catches: Int, edit dice: any Dice) -> Color {
  var seen = List<Int>()
  for _ in 0..catches {
    return run(stage, earlier, edit dice, edit seen) catch _ { continue }
  }

  run(stage, earlier, edit dice, edit seen)
}

type Catches = Int where 1 <= it <= 3

test "catching the failure of any roll changes nothing" (seed: Int, catches: Catches) {
  var rng = random.new(seed)
  (stage, earlier) = second_stage(edit rng)
  budget = Budget { max_sequences: 4 }
  plain = odds.explore((edit dice) => stubborn(stage, earlier, 0, edit dice), budget)
  catching = odds.explore((edit dice) => stubborn(stage, earlier, catches, edit dice), budget)
  expect "{catching}" == "{plain}"
  expect odds.replay([-1], (edit dice) => {
    stubborn(stage, earlier, catches, edit dice)
  }) fails WrongRolls { used: 0, reason: :out_of_range }
}

test "a roll that changes is unrepeatable just when its faces or their probabilities do" (
  seed: Int,
) {
  var rng = random.new(seed), runs = 0, seen = List<Int>()
  (_, earlier) = second_stage(edit rng)
  ends = Color.all.map(color => State { move: :give(color), next: [] })
  states = List.filled_by(6, _ => State { ..generated(edit rng)[0], next: [1, 1, 1, 1] })
  for first in states {
    for later in states {
      chances = [first, later].map(state => faces_of(state, earlier).map(face => face.chance))
      var reported: Unrepeatable? = none
      runs = 0
      _ = odds.explore((edit dice) => {
        runs += 1
        run([if runs == 1 { first } else { later }] + ends, earlier, edit dice, edit seen)
      }) catch Unrepeatable(problem) {
        reported = problem
      }

      // A draw with no faces is never run again.
      if chances[0] == chances[1] or chances[0].is_empty() {
        expect reported is none
      } else {
        expect reported == Unrepeatable {
          rolls: [],
          first: :rolled(chances[0].size),
          second: :rolled(chances[1].size),
        }
      }
    }
  }
}
