# odds
This Stet package finds the exact probability of every outcome of a randomized function. You write the function against a source of dice, and the package reruns it on each possible sequence of rolls. So it can show a bias that's too small for any number of trials to reveal.

## Check a shuffle
Make a program, and add this folder to it, with its path in place of DIR:

```sh
stet new shuffle tool empty
cd shuffle
stet add DIR me/odds
```

Put this in src/main.stet, and run `stet run src/main.stet`:

```stet
import me/odds { Dice, Odds }

fn shuffle(edit dice: any Dice, cards: [Int]) -> List<Int> {
  var deck = copy cards
  for at in 0..deck.size { deck.swap(at, dice.below(deck.size)) }
  deck
}

fn main() {
  cards = [1, 2, 3]
  found = odds.explore((edit dice) => shuffle(edit dice, cards))
  verdict = found.odds.compare_to(Odds.uniform(odds.orderings(cards)))
  Console.print("{verdict}")
}
```
```text
biased:
  [2, 3, 1]: 5/27, expected 1/6 (too high by at least 0.0185)
  [2, 1, 3]: 5/27, expected 1/6 (too high by at least 0.0185)
  [1, 3, 2]: 5/27, expected 1/6 (too high by at least 0.0185)
  [1, 2, 3]: 4/27, expected 1/6 (too low by at least 0.0185)
  [3, 1, 2]: 4/27, expected 1/6 (too low by at least 0.0185)
  [3, 2, 1]: 4/27, expected 1/6 (too low by at least 0.0185)
```
Change the roll to `at + dice.below(deck.size - at)`, and it prints `matches exactly`. A `random.Rng` is `Dice` too, and so is any source of yours that has `below`, so the function that you measured is the one that you ship. demo/main.stet shows more.

## Bounds and verdicts
A search tries the most probable sequences first, within a budget. The default is `Budget { max_sequences: 1_000_000, max_rolls: 1_000 }`, where `max_rolls` limits the length of each sequence. Unfinished sequences count, so two six-sided dice take 1 + 6 + 36. That's enough for a shuffle of 9 cards, but a full deck is out of reach.

Whatever lies beyond the budget is the *unexplored remainder*. If there is any, as with a retry loop, each outcome gets a lower and an upper bound in place of an exact probability. A comparison has one of three verdicts:
- `:matches` means that nothing is unexplored, and every probability is exactly the target's.
- `:biased(differences)` lists the outcomes whose target lies outside their bounds, with the widest gap first.
- `:undecided(most)` means that no bias was proven, and no outcome is off by more than `most`. That's the best that a retry loop can get, so check that `most` is small.

## Stages and conditions
A long process can be explored in stages, each of which draws from the odds of the last. Ten dice have over 60 million sequences, but their tenth stage has 323. `given` then narrows the odds to the outcomes that pass a test, without running your function again:

```stet
var sum = Odds.uniform([0])
for _ in 0..10 {
  sum = odds.explore((edit dice) => dice.draw(sum) + dice.between(1, 6)).odds
}

Console.print("{sum.bounds(35)}")  // 7631/104976
Console.print("{sum.given(total => total >= 59).bounds(60)}")  // 1/11
```

Stages help when many sequences lead to the same outcome. Each draw is independent, so a stage's outcome has to hold all that later stages depend on. If you draw from unfinished odds, their remainder stays unexplored in the new search, and real dice refuse them with `UnfinishedOdds`. A condition that can never hold fails with `ImpossibleCondition`, but only if nothing is unexplored.

## Calls
| Call | What it does |
|-|-|
| `dice.below(n)`, `dice.between(low, high)` | Rolls from 0 to `n - 1`, or from `low` to `high`. |
| `dice.chance_of(k, n)` | Returns true `k` times in `n`. It's one roll with two faces, however small the chance is. |
| `dice.pick(weights)` | Returns a position in a list of Ints, in proportion to its weight. |
| `dice.draw(odds)` | Returns an outcome of a target or a search, with its probability. For thousands of weights, it's quicker than a pick, if you make the odds once. |
| `odds.explore(function, budget)` | Runs a search. The budget is optional. Print the result for a report. |
| `found.odds.outcomes()` | Lists the outcomes that were seen, in the order found. |
| `found.odds.probability(outcome)` | Returns an exact `Fraction`, or none if something is unexplored. |
| `found.odds.bounds(outcome)` | Returns a `low` and a `high`, even for an outcome that wasn't seen. |
| `found.odds.unexplored()` | Returns the remainder. |
| `found.odds.given(condition)` | Returns the odds given that a condition holds. It works on a target too. |
| `found.odds.compare_to(target)` | Returns a verdict. To compare two functions, pass `other.odds`. |
| `found.effort` | Says how many sequences were tried, and which limits were hit. |
| `found.example(outcome)` | Returns the most probable rolls within `max_rolls` that lead to an outcome. |
| `odds.replay(rolls, function)` | Runs the function once on those rolls. |
| `Odds.uniform([a, b])`, `Odds.weighted([(a, 1), (b, 3)])`, `Odds.exactly([(a, Fraction(1, 4)), (b, Fraction(3, 4))])` | Makes a target. |
| `odds.orderings(items, max_items)` | Lists each order of the items once. By default it allows 10 different items, and fails with `TooManyItems` for 11. |

## What your function has to do
- **It must depend on nothing but its rolls.** Otherwise `explore` fails with `Unrepeatable`. To look for that, a search runs each finished sequence twice, and the example of each of its first ten outcomes 100 times in a row.
- **It must keep any count inside itself, since no search can notice all hidden state.** A change that takes more than those 100 runs, or a streak of a later outcome, can go unseen, and then the odds are wrong. For a pity counter, have the function try until it wins, and return the number of tries.
- **Its outcome has to work as a Map's key.** Turn a float into a number or a category first.
- **It should let `RunStopped` pass.** That failure is how a roll stops a run. A loop that catches every failure, or that never rolls, can't be stopped by any budget.
- **Its own failure ends the search,** and reaches you. To count a failure, catch it by its type, and return it as an outcome. A panic ends the search too, and an impossible roll such as `dice.below(0)` panics.

## Limits
**Very long fractions can take minutes or gigabytes.** Long sequences, many stages and many different dice make fractions with thousands of digits. A search copes with most of those. Drawing three winners from 99 holders, where number n has n³ tickets, takes 13 s and 800 MB with its report. But watch for these:
- Each run starts from the first roll. Counting the failures among 1,000 parts that each have their own chance takes about a minute and 500 MB.
- A report has to reduce each outcome's bounds, so ask for just the bounds that you need. Counting the tries until `dice.chance_of(1, 1_000)`, with `max_rolls: 10_000`, takes 9 s, and its report takes 3 minutes. With 120 holders, the raffle runs out of budget, and its 986,658 outcomes take 8 ms each, so a report would take hours.
- An outcome that adds up different denominators is as long as all of the search's put together. If the raffle of 99 holders returns its winners sorted, it takes 20 s and 1.5 GB, and larger weights take more.

**Very large odds can't be a constant.** A search's odds can be one only while their weights take at most 8 MB, when they're written out over one denominator. Work out larger ones when your program runs.

**Exploring a function that returns `()` can stop your own `stet prove`.** That happens in this package's lemma `weights_scale`, in a program that has its own `Dice` and explores `{ _ = dice.below(6) }`. Have the function return a number instead.

## What's proved
**A search**
- The outcomes' probabilities and the unexplored remainder add up to exactly one, with any mix of rolls.
- The true probability lies within the bounds, whatever the budget, for any function that does on the rolls that were tried what it was seen to do. Each further stage or condition is proved to keep that true. A loop is unrolled to any depth, and the step from there to its limit isn't part of the proof.
- A run is only counted once the function has been run again on the same rolls, and has returned the same outcome. An outcome's example is the rolls of such a run.

**A verdict**
- An outcome is listed as biased exactly when its bounds and the target's have no value in common, and its gap is the distance between them.
- The verdict is `:matches` exactly when nothing is unexplored on either side and all of the probabilities are equal.
- The limit in `:undecided` is the furthest apart that the bounds allow any one outcome's probabilities to be, and it's never above 1.

**A condition** that doesn't fail, and depends on nothing but the outcome
- The new odds list just the outcomes that pass, in their old order and proportions, and no other is ever drawn from them.
- It's refused exactly when nothing is unexplored and no outcome that passes can happen.
- Two conditions, one after the other, give the same odds as one that asks for both, or else both ways are refused.

**Rolls, targets and fractions**
- `dice.between` gives each number in its range one face of a die. A chance, a pick or a draw never lands on a face of weight 0.
- On real dice, each of those three rolls one die on which each face has as many sides as its weight, and a draw is refused just when its odds are unfinished. This only covers weights whose total fits in an Int, and that of a long search or a retry loop usually doesn't.
- A target that's accepted has the probabilities that it was given. `Odds.uniform` and `Odds.weighted` accept just the lists that have no repeat, no negative weight, and some weight.
- Adding, subtracting, multiplying and comparing fractions give the exact answers.

The proofs cover calls that return, and assume the claims of `big`, `random` and std. They're checked for the outcome types and functions that this package itself explores, and for real dice that can be set to any face. They also rely on a few rules that are checked on every call, and panic if they're broken: no sequence is counted twice, sequences that share their arithmetic are alike, a search's face for a draw has weight, and a fraction is reduced without a remainder.

## What's only tested
- Every rule about a draw rests on two tested things. `dice.draw` returns the outcome that belongs to its face, and a search tells different odds apart by the SHA-256 of their weights.
- The order of a search, its budget and how far it gets are compared run for run with a plain search, on generated functions that loop and draw from earlier stages. That also covers an example being the most probable one, and the few lines that call your function and pass on its outcome.
- Generated functions that misbehave, fail or catch failures show that a search notices an unrepeatable one, accuses no other, and can stop a run.
- Real dice are tested with totals that are too large for an Int, and their odds are found to within 1e-23.
- Other tests cover `replay`, `orderings`, which targets `Odds.exactly` refuses, how a condition is asked and fails, the order of differences, lowest terms, `Fraction.to_float` and all printed text.
- Scripts in test/ hold large searches to limits of time and memory.

To run the proofs and the tests, use `stet prove --thorough` and `stet test --thorough --scripts`. NOTES.md has the finer rules, and AGENTS.md has a map of the code.
