// Runs a function once, on rolls that the caller chooses.
import ./dice { Dice }
import ./distribution { Odds }
import ./spare { Spare }

// The rolls aren't a sequence that the function can make. The first `used` of them did fit.
pub data WrongRolls { used: Size, reason: Misfit }
pub type Misfit = too_few | too_many | out_of_range

pub WrongRolls is Shown {
  fn text(self) -> Text {
    after = "after {@used.with_noun("roll", "rolls")}"
    match @reason {
      :too_few => "{after}, the function rolled again, and there were none left"
      :too_many => "{after}, the function returned, and there were some left"
      :out_of_range => "{after}, the function rolled a die that doesn't have the next number"
    }
  }
}

pub unique type ReplayDice {
  rolls: List<Int>,
  used: Size = 0,
  problem: WrongRolls? = none,
  spare: Spare,
}

pub ReplayDice is Dice {
  fn below(edit self, sides: Int) -> Int fails WrongRolls {
    if @problem is some(caught) { return @spare.below(sides) else fail caught }
    @next(face => 0 <= face < sides)
  }

  fn face_of_pick(edit self, weights: [Int]) -> Int fails WrongRolls {
    if @problem is some(caught) { return @spare.pick(weights) else fail caught }
    @next(face => 0 <= face < weights.size and weights[face] > 0)
  }

  fn face_of_draw<T: Key + Copy + Owned>(edit self, odds: Odds<T>) -> Int fails WrongRolls {
    if @problem is some(caught) { return @spare.draw(odds) else fail caught }
    @next(face => odds.allows(face))
  }
}

fn ReplayDice.next(edit self, is_on_die: fn(Int) -> Bool) -> Int fails WrongRolls {
  face = @rolls.get(@used) else fail @refuse(:too_few)
  if not is_on_die(face) { fail @refuse(:out_of_range) }
  @used += 1
  face
}

// The problem is kept, since the function may catch it and return as if all were well.
fn ReplayDice.refuse(edit self, reason: Misfit) -> WrongRolls {
  problem = WrongRolls { used: @used, reason }
  @problem = problem
  problem
}

pub fn replay<T: Owned, E>(
  rolls: [Int],
  function: fn(edit ReplayDice) -> T fails WrongRolls | E,
) -> T fails WrongRolls | E {
  var dice = ReplayDice { rolls: copy rolls, spare: Spare.new() }
  outcome = function(edit dice) catch failure {
    if dice.problem is some(problem) { fail problem }
    fail failure
  }

  if dice.problem is some(problem) { fail problem }
  if dice.used < rolls.size { fail dice.refuse(:too_many) }
  outcome
}
