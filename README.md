# odds
A Stet package that runs a randomized function down each branch of its dice rolls, to get the exact probability of every outcome. It finds biases that are too small for any number of trials to reveal.

Add this folder to your program with `stet add DIR me/odds`. Then write your function against `Dice`, and explore it:

```stet
import me/odds { Dice, Odds }

fn shuffle(edit dice: any Dice, cards: [Int]) -> List<Int> {
  var deck = copy cards
  for at in 0..deck.size { deck.swap(at, dice.below(deck.size)) }
  deck
}

fn main() {
  cards = [1, 2, 3]
  found = odds.explore((edit dice) => shuffle(edit dice, cards))
  verdict = found.odds.compare_to(Odds.uniform(odds.orderings(cards)))
  Console.print("{verdict}")
}
```
```text
biased:
  [2, 3, 1]: 5/27, expected 1/6 (too high by at least 0.0185)
  [2, 1, 3]: 5/27, expected 1/6 (too high by at least 0.0185)
  [1, 3, 2]: 5/27, expected 1/6 (too high by at least 0.0185)
  [1, 2, 3]: 4/27, expected 1/6 (too low by at least 0.0185)
  [3, 1, 2]: 4/27, expected 1/6 (too low by at least 0.0185)
  [3, 2, 1]: 4/27, expected 1/6 (too low by at least 0.0185)
```
Change the roll to `at + dice.below(deck.size - at)`, and it prints `matches exactly`. A `random.Rng` is `Dice` too, so the function that you measured is the one that you ship. demo/main.stet shows more, and `stet build demo/main.stet -o tmp/demo` builds it.

## Weighted rolls and stages
A chance is one roll with two faces, however small it is. Three chests that each hold a prize 6 times in 1,000 take 15 sequences:

```stet
chests = odds.explore((edit dice) => {
  var prizes = 0
  for _ in 0..3 {
    if dice.chance_of(6, 1_000) { prizes += 1 }
  }

  prizes
})

Console.print("{chests.odds.bounds(3)}")  // 27/125000000
```

A long process can be explored in stages, each of which draws from the odds of the last. Ten dice have over 60 million sequences, but their tenth stage has 323:

```stet
var sum = Odds.uniform([0])
for _ in 0..10 {
  sum = odds.explore((edit dice) => dice.draw(sum) + dice.between(1, 6)).odds
}

Console.print("{sum.bounds(35)}")  // 7631/104976
```

- **Stages help when many sequences lead to the same outcome,** as with a sum, or a helper that retries, since the next stage tries each outcome just once. If every sequence has its own outcome, as in a shuffle of different cards, they save nothing.
- **A stage's outcome has to hold all that later stages depend on.** If a bonus depends on the last die, return the sum and that die together. Each draw is independent, like a new call of the function, so draw once to get both.
- **A draw from unfinished odds** gives each outcome its lower bound, and the rest stays unexplored in the new search too. A search or a replay allows that. Real dice fail with `UnfinishedOdds`, before they roll.

## Conditions
`given` keeps the outcomes that pass a test, and returns their odds once it's known to hold. It doesn't run your function again. Here is how often a player who wins anything from those chests wins twice:

```stet
winners = chests.odds.given(prizes => prizes >= 1)
Console.print("{winners.bounds(2)}")  // 1491/248503
```

- **The new odds are like any others,** so you can compare them, draw from them or put a further condition on them. They list the outcomes that pass in their old order, including any of weight 0.
- **A condition that can never hold** fails with `ImpossibleCondition`. A failure of the condition's own reaches you as it is.
- **Unfinished odds stay unfinished,** since any of the remainder may pass. It's a larger part of what's left, so a rare condition gets wide bounds. They never refuse a condition: if nothing that was seen passes, every outcome gets the bounds 0 to 1.

## Calls
| Call | What it does |
|-|-|
| `dice.below(n)`, `dice.between(low, high)` | Rolls from 0 to `n - 1`, or from `low` to `high`. |
| `dice.chance_of(k, n)` | Returns true with a probability of `k` in `n`. Its face 0 is false, and 1 is true. |
| `dice.pick(weights)` | Returns a position in a list of Ints, from 0, in proportion to its weight. That's also its face. |
| `dice.draw(odds)` | Returns an outcome of a target or a search, with its probability. Its face is its position in `odds.outcomes()`. |
| `odds.explore(function, budget)` | Tries each sequence of rolls, with the most probable first. The budget is optional. Print the result for a report. |
| `found.odds.outcomes()` | Lists the outcomes that were seen, in the order found. |
| `found.odds.probability(outcome)` | Returns an exact `Fraction`, or none if something is unexplored. |
| `found.odds.bounds(outcome)` | Returns a `low` and a `high`, even for an outcome that wasn't seen. |
| `found.odds.unexplored()` | Returns the probability of all that wasn't followed to its end. Given a condition, it's the most that this can be. |
| `found.odds.given(condition)` | Returns the odds given that a yes-or-no test of the outcome holds. It works on a target too. |
| `found.example(outcome)` | Returns the most probable sequence within `max_rolls` that leads to an outcome. Each roll counts from 0. |
| `found.effort` | Says how many sequences were tried, and which limits were hit, including an unfinished draw. |
| `odds.replay(rolls, function)` | Runs the function once on those rolls. |
| `Odds.uniform([a, b])`, `Odds.weighted([(a, 1), (b, 3)])`, `Odds.exactly([(a, Fraction(1, 4)), (b, Fraction(3, 4))])` | Makes a target. |
| `odds.orderings(items, max_items)` | Lists each order of the items once, for a shuffle's target. The limit is optional. |
| `found.odds.compare_to(target)` | Returns a verdict. To compare two functions, pass `other.odds`. |

A source of your own only needs `below` to be `Dice`, and the other rolls are made from that.

| Verdict | What it means |
|-|-|
| `:matches` | Nothing is unexplored, and every probability is exactly the target's. |
| `:biased(differences)` | For each of these outcomes, the target lies outside the bounds. The widest gap comes first. |
| `:undecided(most)` | No bias was proven, and no outcome is off by more than `most`. Against an exact target, that's the unexplored remainder. This is the best that a retry loop can get, so check that `most` is small. |

## Budgets
The default is `Budget { max_sequences: 1_000_000, max_rolls: 1_000 }`. Unfinished sequences count, so two six-sided dice take 1 + 6 + 36. A chance, a pick or a draw is one roll, and each face that it can land on is one sequence. `max_rolls` limits the length of each. Whatever lies beyond either limit is the unexplored remainder.

The default covers a shuffle of 9 cards, in about a second and 350 MB. With a larger budget, 10 cards take ten times both, and `dice.below(1 << 32) % 6` takes about 90 seconds and hardly any memory. A full deck is out of reach, and gets the bounds 0 to 1, so measure a shuffle on a few cards.

`orderings` fails with `TooManyItems`, before it lists anything, if the number of different orders times the length of the list is more than `max_items`. The default is 50,000,000, which allows 10 different cards and refuses 11.

Each run starts from the first roll, so a search's time grows with the length of its sequences too. Counting the failures among 1,000 parts that each have their own chance takes about a minute and 400 MB.

Long sequences, many stages and many different dice make fractions with thousands of digits. A search copes with most of those. The prizes in 2,000 chests take about 12 s in stages, and three winners from 99 holders, where number n has n³ tickets, take 13 s and 800 MB with the report. **But very long fractions can still take minutes or gigabytes:**
- **A report has to reduce each outcome's bounds.** Count the tries until `dice.chance_of(1, 1_000)`, with `max_rolls: 10_000`. The search takes 9 s, and its report 3 minutes. If that raffle has 120 holders, the budget runs out, and each of its 986,658 outcomes takes 8 ms, so a report would take hours. Ask for just the bounds that you need.
- **An outcome that adds up different denominators is as long as all of the search's put together.** If the raffle of 99 holders returns its winners sorted, it takes 20 s and 1.5 GB, and larger weights take more.

A pick reads its whole list in each run, and a draw doesn't, so for thousands of weights make `Odds` once, outside your function, and draw from them. A search keeps one copy of each different list of weights that it meets.

A search's odds can be a constant, unless their weights take more than 8 MB when they're written out over one denominator.

## Your function
- **Its outcome has to work as a Map's key.** Turn a float into a number or a category first.
- **It must depend on nothing but its rolls.** Otherwise `explore` fails with `Unrepeatable`, which has the rolls after which two runs differed. Each sequence that finishes or fails is run twice to look for that. Before a search returns, it also runs the example of each of its first ten outcomes 100 times in a row, at no cost to the budget.
- **No search can notice all hidden state.** A change that takes more than those 100 runs, or a streak of a later outcome, can go unseen, and then the odds are wrong. So keep a count such as a pity counter inside the function: have it try until it wins, and return the number of tries.
- **It's stopped by a failure.** A roll that the search hasn't chosen yet fails with `RunStopped`, so most runs end early. If your function catches that, the rest of its run is ignored, and gets random rolls and more failures until it ends. A loop that catches every failure can't be stopped, so it has to end by itself, whatever the budget.
- **Its own failure ends the search,** and reaches the caller of `explore` if the same rolls fail a second time. To count a failure, catch it by its type, as in `catch Rejected(_) { … }`, and return it as an outcome.
- **It can only be stopped when it rolls.** A loop that never rolls hangs the search, and a panic ends it. `dice.below(0)` panics. So does a chance with `n` below 1 or `k` outside 0 to `n`, and a pick with a negative weight or no positive one.

## What's proved
**The search,** with any mix of rolls
- The probabilities of the listed outcomes and the unexplored remainder add up to exactly one. The remainder is added up from the unfinished sequences, and not found by subtraction from one.
- An outcome's lower bound is the sum of the probabilities of the counted runs that ended with it, and its upper bound is that plus the remainder. No two of those runs have the same rolls.
- **The true probability lies within the bounds, whatever the budget,** for any function that does on those rolls what it was seen to do. proofs/truth.stet states this of a finite tree of rolls. A loop is unrolled to any depth, and the step from there to its limit isn't part of the proof.
- The bounds still hold when a function draws from an earlier search's odds, even unfinished ones, through any number of stages.
- A search gives each face of a pick the probability of its weight, and each face of a draw its outcome's lower bound.
- A run only follows a sequence while each roll is the same as the one that was recorded.
- A run is only counted once the function has been run again on the same rolls, has used them all, and has returned the same outcome.
- An outcome has an example exactly when a counted run ended with it, and the example is the rolls of such a run.

Wherever these rules involve a draw, they rest on two things that are only tested:
- `dice.draw` returns the outcome that belongs to the face it rolled. That goes for real dice too.
- A search doesn't mistake new odds for ones that it has already drawn from. It tells them apart by the SHA-256 of their weights.

**The verdict**
- An outcome is listed as biased exactly when its bounds and the target's have no value in common.
- A difference has its outcome's bounds on each side, and its gap is the distance between them. So any probabilities within those bounds are at least that far apart.
- The limit in `:undecided` is the furthest apart that the bounds allow any one outcome's probabilities to be, counting an outcome that neither side has seen. So any probabilities within an outcome's bounds are at most that far apart, and the limit is never above 1.
- The verdict is `:matches` exactly when nothing is unexplored on either side and all of the probabilities are equal.

**A condition** that doesn't fail, and whose answer depends on nothing but the outcome
- The new odds list just the outcomes that pass, in their old order, and no other is ever drawn from them.
- Each one's lower bound, and the remainder, are divided by the most that the condition's probability can be. That's the lower bounds of all that pass, plus the remainder. So they still add up to exactly one.
- It's refused exactly when nothing is unexplored and no outcome that passes can happen.
- Two conditions, one after the other, give the same odds as one that asks for both, or else both ways are refused.
- **The true probability, given the condition, lies within the new bounds,** through any number of conditions, and a later stage may draw from them. proofs/condition_laws.stet proves each step of that, for the same finite trees of rolls.

**The parts**
- A target that's accepted has the probabilities that it was given. `Odds.uniform` and `Odds.weighted` accept just the lists that have no repeat, no negative weight, and some weight.
- `dice.between` stays within its range. It rolls a single die with a face for each number, and returns `low` plus the face.
- A chance, a pick or a draw never lands on a face of weight 0. For a draw in a search, that's checked on every call.
- On real dice, if the weights' total fits in an Int, each of them rolls a single die on which each face gets as many sides as its weight. Such a draw is refused just when its odds are unfinished, and then nothing is rolled. The odds of a long search or a retry loop usually have a larger total, which this doesn't cover.
- Adding, subtracting, multiplying and comparing fractions give the exact answers, and so does `Bounds.has`.

The proofs are checked with Int or a list of Ints as the outcome's type, those of the search with the functions that this package explores, and those about which die is rolled with dice that can be set to any face. They cover calls that return, and assume the claims of `big`, `random` and std. They'd allow a search that gave up early with wide bounds, so how far it gets is only tested.

## What's checked on every call
A panic reports any of these, and the proofs rely on that.
- No sequence ends or forks twice, and no more are closed than were open.
- Sequences whose probability is worked out together are equally probable, and have the same next roll.
- A face that a search gives to a draw has weight in those odds.
- A fraction is reduced without a remainder.

## What's only tested
- **The order of the search, and its budget.** It's compared run for run with a plain search, on generated functions that have retry loops, endless loops, dice of up to 2^62 sides and sequences of dozens of rolls. Their true probabilities are worked out another way, and have to lie within the bounds. That also covers an example being the most probable one, and the few lines that call your function and pass on its outcome. Searches of many different dice are timed against their rolls, and draws from long fractions against a plain loop. The memory of searches with many denominators is compared with that of one with few.
- **The same for weighted rolls,** on generated processes of three stages that loop, mix every kind of roll and draw from unfinished odds. That covers the limits that an effort records, and that rolls with the same probabilities count as the same.
- **Real dice, when a total is too large for an Int.** Their plain rolls are searched to within 1e-23, and the weights have to lie within those bounds.
- **Stopping a function that catches failures,** whether it catches some of them or does so at each level of a recursion.
- **Noticing unrepeatable functions.** Generated functions misbehave at any run and any roll, and the search has to report the first contradiction, and report none if there was none. Some of them also fail on certain rolls, and that has to be seen twice before it's passed on. The last check of the examples is tried on sequences of up to 1,000 rolls, and the streaks on functions that change after up to 100 runs in a row.
- **That a list of orders is complete, and is refused just when it's over the limit.** Short lists are compared with a plain model, and long ones are counted by factorials.
- That a condition is asked once about each outcome, and that its own failure is passed on.
- `replay`, which targets `Odds.exactly` refuses, and the reason that's given for any refusal.
- That differences are listed once each with the widest first, and that a fraction is in lowest terms, which `==` relies on.
- `Fraction.to_float`, and all printed text, including that bounds are rounded outward.
