# Notes

## Rules that must always hold
1. The probabilities of my outcomes and the unexplored remainder add up to exactly one, with any mix of rolls.
2. An outcome's true probability is never outside the bounds that I'm given, whatever the budget, and through any number of stages and conditions.
3. My function is called biased only when the target lies outside those bounds, and is said to match only when every probability is known and is exactly the target's. In an undecided verdict, no outcome's true probabilities are further apart than the limit, and the limit is never above 1.
4. If my function is seen to behave differently on identical rolls, I'm told so and get no odds. That includes the 100 runs in a row that the example of each of its first ten outcomes gets before a search returns, at no cost to my budget. A repeatable function is never accused, even if it fails.
5. An outcome's example rolls really lead to that outcome.
6. More probable sequences are tried first, and the search keeps to my budget, unless my function catches every failure or never rolls.
7. A list of orders is either complete or refused, and it's refused only when it's over the limit.
8. On any fair source of plain rolls, a chance, a pick or a draw that's accepted has exactly the odds that a search gives it, and never lands on a face of weight 0.
9. An outcome that doesn't pass a condition is never listed in the new odds or drawn from them, and has the bounds of any other that isn't listed. Unfinished odds stay unfinished, and never refuse a condition. Two conditions, one after the other, give the same odds as one that asks for both.

## Other rules
**Searches**
- Equally probable sequences are tried in the order in which their last die was reached, from its lowest face, so a search always gives the same results.
- A chance, a pick or a draw is one roll, and each face that it can land on is one sequence, even if there's just one, as on a one-sided die. A face of weight 0 is never tried, and costs nothing.
- Faces count from 0, in examples and replays. A chance's face 0 is false and 1 is true, a pick's face is its position, and a draw's is its outcome's position in `outcomes()`.
- A chance panics if `n` is below 1 or `k` is outside 0 to `n`, and a pick if it has a negative weight or no positive one.
- In a search, a draw from unfinished odds gives each outcome its lower bound. A replay allows such a draw too, and real dice refuse it before they roll.
- Such a draw is recorded as a limit once the search reaches it, even if the budget runs out before its faces are tried. One that lies beyond `max_rolls` isn't made, so only `max_rolls` is named.
- A function that's being explored may run a search of its own, but that search mustn't roll the outer dice. That panics, unless the failure is caught, and then each of the inner runs uses up more of the outer rolls.

**Repeats and failures**
- Each outcome's example is run once more at the end of a search, before the streaks of 100 runs. `Unrepeatable` has the rolls after which two runs differed.
- A run that fails is repeated once, at no cost to the budget. If it fails again after the same rolls, the first failure reaches the caller, and the two aren't compared. Anything else is unrepeatable.
- Two rolls are the same if they have as many faces, and each face has the same probability. Faces of weight 0 count, and a draw's outcomes don't. If only the weights differed, both behaviors in `Unrepeatable` are `:rolled` with the same number.
- A function that catches the failure of its dice, in a search or a replay, gets 1,000 random rolls, then 1,000 failures, then 2,000 rolls, 4,000 failures and so on. Those don't count toward the budget, and the rest of that run is ignored. A draw from odds that have no outcome fails every time.
- `replay` fails with `WrongRolls` if there are too few rolls or too many, or if one isn't on its die, as a face of weight 0 isn't. If the function fails by itself first, that failure is passed on, even with rolls left over.

**Real dice**
- A source that only has plain rolls is real dice, even if it passes them on to a search. It gets one die with a side for each unit of weight, or 256-sided dice if that's more sides than an Int can count. The weights aren't reduced first, so 1, 2 and 2, 4 ask it for different dice.

**Targets, verdicts and conditions**
- A target is refused if it lists an outcome twice, has a negative weight or no weight at all, or has fractions that don't add up to one. An outcome that it leaves out has the probability 0.
- `orderings` fails, before it lists anything, if the number of different orders times the length of the list is more than `max_items`, which is 50,000,000 by default.
- A bound that's only touched counts as met. Outcomes are judged one at a time, so two unfinished searches can be undecided though they can't be equal. Against an exact target, an undecided limit is the unexplored remainder.
- A condition is asked once about each listed outcome, in order, including those of weight 0. Its first failure ends the call, and reaches the caller as it is. It's never asked about an outcome that isn't listed.
- An outcome of weight 0 that passes a condition stays listed. Any of the remainder may pass, so the new remainder is the most that it can be, and if nothing that was seen passes, every outcome gets the bounds 0 to 1.
- Printed bounds are rounded outward to 12 digits, a gap down to 3, and a remainder up to 3. An exact probability whose denominator needs more than 64 bits is printed as "about" a decimal.
