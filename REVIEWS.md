# Reviews

## 2027-01-07, of 82f1ffa
No wrong answer or unexpected panic was found. Two kinds of exact search take minutes where seconds would do.

**Tried**
- 18,000 generated searches in three stages, with loops, every kind of roll, weights from 0 to 2^61 and tight budgets, and about as many conditions. The odds, their order, the examples, efforts, refusals and verdicts all agreed with a separate model in Python, and every example replayed.
- Budgets of 0, the extreme Ints, outcomes that are text, optional or fractions, nested searches and conditions, a condition that rolls, a loop that catches every failure, and bad targets.
- Everyday processes up to the default budget, changing one argument to compare times: chests, reservoir sampling, a gambler's ruin, weighted shuffles, raffles, birthdays and survival tables.

### Bugs
Both are on the default budget, in an optimized build. The probabilities that were compared are right.

**1. Drawing three winners from 99 ticket holders takes 10 GB, and over a minute and a half with its report.**
```stet
tickets = List.filled_by(99, at => (at + 1).pow(3))
found = odds.explore((edit dice) => {
  var left = copy tickets, winners = List<Int>()
  for _ in 0..3 {
    winner = dice.pick(left)
    left[winner] = 0
    winners.push(winner)
  }
  winners
})
report = "{found}"
```
- **Right:** seconds, and under about 1 GB. There are 950,896 sequences of at most three rolls, and no probability's denominator has more than 74 bits, so README.md's warning about long sequences doesn't apply. With `pow(1)`, the same sequences take 10 s and 660 MB. Python's `Fraction` works out all of the probabilities in 13 s.
- **Seen:** 64 s to search, 35 s more for the report, and 10.2 GB, which is more than many machines have. With random weights of up to 1,000,000 it took 12 GB, and a further 64 s to compare with a target and print the verdict.

**2. Two draws from a two-year survival table take six and a half minutes.**
```stet
life = odds.explore((edit dice) => {
  var day = 0
  while day < 730 and not dice.chance_of(300, 100_000 - 67 * day) { day += 1 }
  day
}).odds
found = odds.explore((edit dice) => min(dice.draw(life), dice.draw(life)))
```
- **Right:** about half a minute at most. This is the staging that README.md recommends, with 535,093 sequences of at most two rolls. The answers have up to 9,268 bits, and a plain Python loop over every pair of outcomes gets them exactly in 29 s.
- **Seen:** the second search took 395 s.

### For the owner to decide
- **A condition that can never hold is accepted after a retry loop.** Roll a d8 until it's at most 6, and ask for the odds given a 7. There's no failure: the odds list nothing, every bound is 0 to 1, and the verdict is undecided. That's NOTES.md's open question. The answer isn't false, but a mistyped condition goes unreported, and no budget changes that.
- **An outcome that a condition rules out can still get a wide upper bound.** Explore `dice.below(8)` with `max_sequences: 5`, given that it's even. The bounds of 1 are 0 to 2/3, and a target of 0, 1 and 2 is undecided, though 1 can't happen. NOTES.md allows this.
- **Long fractions cost more than README.md's "milliseconds".** Roll `days = dice.between(1, 600)`, and count people until `dice.chance_of(people, days)`. That takes 400 s to search, and 111 s to print 600 lines. It isn't listed as a bug, since the exact answers have up to 289,262 bits, and Python's `Fraction` takes as long.

### What's called proved
Three slips were put into a scratch copy, and all 219 claims were still proved. README.md now names these gaps.
- A search takes different odds for ones that it has already drawn from, because it leaves their weights out of the hash.
- `dice.draw` returns the first outcome, whichever face was rolled.
- Real dice refuse exact odds whose total needs more than 64 bits.

No test has real dice refuse unfinished odds with a total that large, as a retry loop's are. They did so when it was tried here.

## 2027-01-07, of 0c847c2
A second review, of what the first didn't try. No wrong answer was found for a repeatable function. Two more kinds of search cost far more than they should.

**Tried**
- 52,597 generated cases against Python, which all agreed: printed bounds, `to_float` and arithmetic near powers of two and ten, `orderings` at its limit, `Odds.exactly` and its wrong totals, and real draws whose rolls lie on the edge between two faces, with totals of thousands of bits.
- A separate program that gets the package by `stet add`, with odds as constants, searches in `tasks.map`, and a source of its own that already has a `pick` and a `between`. Such a program was proved with ten types of outcome, and released with one.
- Hidden state of everyday kinds, such as a cached roll, a deck that's shuffled in place and a counter, and a sort whose comparison rolls.
- Thousands of stages, a raised `max_rolls`, rerolls from weighted tables, picks from 50,000 weights, and many rare chances in a row.

### Bugs
Both are on the default budget, in an optimized build, with up to three runs sharing four cores. The probabilities that were compared with Python's are right.

**1. Counting the prizes in 2,000 chests, in stages, takes seven minutes.**
```stet
var prizes = Odds.uniform([0])
for _ in 0..2_000 {
  prizes = odds.explore((edit dice) => dice.draw(prizes) + Int(dice.chance_of(6, 1_000))).odds
}
```
- **Right:** seconds. These are README.md's chests, with the staging that it recommends for a long sum. No stage has more than 6,001 sequences, or more than two rolls in one. A plain Python loop over every outcome and face of every stage gets the exact odds in 3.6 s.
- **Seen:** 436 s, without printing a report. 1,000 chests take 38 s, against Python's 0.6 s. README.md's sum of dice takes 65 s for 1,000 dice and 236 s for 1,500, against 6 s and 12 s.

**2. Counting failures among 1,000 parts, each with its own chance, takes 12 GB.**
```stet
found = odds.explore((edit dice) => {
  var failed = 0
  for part in 1..=1_000 { failed += Int(dice.chance_of(part, 1_000_000)) }
  failed
})
```
- **Right:** bounds within about 1 GB, since the default budget is all that protects a user from a function that's too large. The result has three outcomes, with fractions of about 18,000 bits. With a chance of 501 for every part, the same budget and fractions as long take 12 s and 67 MB. README.md warns that long sequences take time, but not that they take memory.
- **Seen:** 77 s and 12.1 GB. When limited to 7 GB, the same search with chances out of 100,000 ended the program with "ran out of memory", and gave no bounds.

### For the owner to decide
- **A pity counter goes unnoticed, and the function "matches exactly".** Keep `misses` outside the function, return `dice.chance_of(6, 1_000) or misses >= 9`, and reset `misses` on a win. The search says 3/500, exact after 3 sequences, though the function wins about 10% of the time in use. README.md says that a rare difference can go unseen, but this one comes up on every tenth call. A small search just doesn't run the function that often.
- **Raising `max_rolls` makes a report take minutes.** Count the tries until `dice.chance_of(1, 1_000)`. The default leaves 0.368 unexplored, so set `max_rolls: 10_000`. The search takes 11 s, and its report 155 s, though it only shows 12 digits of each bound, which Python works out in 1 s. At 15 ms a line, that's within README.md's "milliseconds".
- **An outcome of `()` can stop a caller's own proof.** In a program that has its own `Dice`, and explores `{ _ = dice.below(6) }`, `stet prove` reaches its limit at ledger.stet:329. Few users would explore a function that returns nothing.
