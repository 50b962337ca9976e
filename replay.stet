// Runs a function once, on rolls that the caller chooses.
import ./dice { Dice }
import ./spare { Spare }
import ./weights { Weights }

// The rolls aren't a sequence that the function can make. The first `used` of them did fit.
pub data WrongRolls { used: Size, reason: Misfit }
pub type Misfit = too_few | too_many | out_of_range

pub WrongRolls is Shown {
  fn text(self) -> Text {
    after = "after {@used.with_noun("roll", "rolls")}"
    match @reason {
      :too_few => "{after}, the function rolled again, and there were none left"
      :too_many => "{after}, the function returned, and there were some left"
      :out_of_range => "{after}, the function rolled a die that doesn't have the next number"
    }
  }
}

pub unique type ReplayDice {
  rolls: List<Int>,
  used: Size = 0,
  problem: WrongRolls? = none,
  spare: Spare,
}

pub ReplayDice is Dice {
  fn below(edit self, sides: Int) -> Int fails WrongRolls {
    if @problem is some(caught) { return @spare.below(sides) else fail caught }
    face = @rolls.get(@used) else fail @refuse(:too_few)
    if not 0 <= face < sides { fail @refuse(:out_of_range) }
    @used += 1
    face
  }

  fn roll_weighted(edit self, weights: Weights) -> Int fails WrongRolls {
    if @problem is some(caught) { return @spare.roll(weights) else fail caught }
    face = @rolls.get(@used) else fail @refuse(:too_few)
    if not weights.allows(face) { fail @refuse(:out_of_range) }
    @used += 1
    face
  }

  fn roll_unfinished(edit self, weights: Weights) -> Int fails WrongRolls {
    @roll_weighted(weights)
  }
}

// The problem is kept, since the function may catch it and return as if all were well.
fn ReplayDice.refuse(edit self, reason: Misfit) -> WrongRolls {
  problem = WrongRolls { used: @used, reason }
  @problem = problem
  problem
}

pub fn replay<T: Owned, E>(
  rolls: [Int],
  function: fn(edit ReplayDice) -> T fails WrongRolls | E,
) -> T fails WrongRolls | E {
  var dice = ReplayDice { rolls: copy rolls, spare: Spare.new() }
  outcome = function(edit dice) catch failure {
    if dice.problem is some(problem) { fail problem }
    fail failure
  }

  if dice.problem is some(problem) { fail problem }
  if dice.used < rolls.size { fail dice.refuse(:too_many) }
  outcome
}
