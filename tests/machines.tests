// Generated functions that can loop, roll huge dice and make long sequences of rolls, and their
// true probabilities.
import odds { Dice, Fraction }
import random

pub type Color = red | green | blue

// `width` neighboring faces of a die, which all lead to the state `next`.
pub data Band { width: Int, next: Size }
pub type State = give(Color) | roll(List<Band>)

// A function starts in the first state, and moves as the dice say until a state gives a color.
pub type Machine = List<State>

pub fn sides_of(bands: [Band]) -> Int { bands.sum(band => band.width) }

pub fn state_after(bands: [Band], face: Int) -> Size {
  var left = face
  for band in bands {
    if left < band.width { return band.next }
    left -= band.width
  }

  panic("the face is on the die")
}

pub fn run(machine: Machine, edit dice: any Dice, edit seen: List<Int>) -> Color {
  var at: Size = 0
  loop {
    match machine[at] {
      :give(color) => return color
      :roll(bands) => {
        face = dice.below(sides_of(bands))
        seen.push(face)
        at = state_after(bands, face)
      }
    }
  }
}

// A tangle's faces lead anywhere, so it has loops, some with no way out. A ladder's dice have just
// one face that rolls again, so a small budget goes a long way down it.
pub type Shape = tangle | ladder

pub fn generated(shape: Shape, seed: Int) -> Machine {
  var rng = random.new(seed)
  count = 1 + rng.below(6)
  var machine = List.filled_by(count, _ => {
    var bands = List.filled_by(rng.below(3), _ => match shape {
      :tangle => Band { width: any_width(edit rng), next: rng.below(count + 3) }
      :ladder => Band { width: 1 + rng.below(2), next: count + rng.below(3) }
    })

    onward = rng.below(if shape is :tangle { count + 3 } else { count })
    bands.insert(rng.below(bands.size + 1), Band { width: 1, next: onward })
    State.roll(bands)
  })

  for color in Color.all { machine.push(:give(color)) }
  machine
}

fn any_width(edit rng: random.Rng) -> Int {
  most = match rng.below(12) {
    0 => 1 << 61
    1 => 1_000
    2..=4 => 12
    else => 2
  }

  1 + rng.below(most)
}

// Works out a color's probability without following any sequence.
pub fn true_chance(machine: Machine, color: Color) -> Fraction {
  (start, goal) = (machine.size, machine.size + 1)
  var flow = List.filled(goal + 1, List.filled(goal + 1, Fraction(0)))
  flow[start][0] = Fraction(1)
  for from, state in machine {
    match state {
      :give(given) => if given == color { flow[from][goal] = Fraction(1) }
      :roll(bands) => for Band { width, next } in bands {
        flow[from][next] = flow[from][next].add(Fraction(width, sides_of(bands)))
      }
    }
  }

  chance_of_goal(flow)
}

// Takes the states out one at a time, until just the start and the goal are left, which are the
// last two. `flow[from][to]` is the chance of going from one to the other through those that are
// out.
pub fn chance_of_goal(take flow: List<List<Fraction>>) -> Fraction {
  (start, goal) = (flow.size - 2, flow.size - 1)
  for out in 0..start {
    leaving = Fraction(1).checked_sub(flow[out][out]) else panic("a chance is at most one")
    if leaving.is_zero() { continue }
    visits = Fraction.of(leaving.denominator, leaving.numerator)
    for from in out + 1..=start {
      if flow[from][out].is_zero() { continue }
      for to in out + 1..=goal {
        flow[from][to] = flow[from][to].add(flow[from][out].mul(visits).mul(flow[out][to]))
      }
    }
  }

  flow[start][goal]
}

test "the true chances of a retry loop with a dead end are those found by hand" {
  // Of seven faces, one gives red, two give green, three retry and one rolls forever.
  machine: Machine = [
    :roll([(1, 2), (2, 3), (3, 0), (1, 1)].map(((width, next)) => Band { width, next })),
    :roll([Band { width: 2, next: 1 }]),
    :give(:red),
    :give(:green),
  ]

  expect Color.all.map(color => true_chance(machine, color))
    == [Fraction(1, 4), Fraction(1, 2), Fraction(0)]
}
