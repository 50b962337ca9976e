// Holds the largest searches with long fractions to their limits of time and memory. Those are for
// an optimized build on an idle machine, so run this by hand:
//     stet build slow/long_fractions.stet -o tmp/slow && tmp/slow
import odds { Budget }
import ../test/cost { check_within }
import ../test/processes { cubes, failures, first_failure, prizes_in, raffle }

fn main() {
  check_within("a raffle of 99 holders, with its report,", 30s, 2_000, () => {
    report = "{raffle(cubes(99), 3)}"
    if not report.ends_with("exact after 950,896 sequences") { panic("the raffle isn't exact") }
  })

  check_within("counting failures among 1,000 parts", 77s, 2_000, () => {
    found = failures(1_000, Budget {}, (part, _) => (part, 1_000_000))
    if "{found.odds.bounds(0)}" != "0.60612623847 to 0.691718110565" { panic("the bounds changed") }
  })

  check_within("counting prizes in 2,000 chests", 30s, none, () => {
    if prizes_in(2_000).outcomes().size != 2_001 { panic("each number of prizes can happen") }
  })

  check_within("two draws from a survival table of 730 days", 45s, none, () => {
    if not first_failure(730).odds.is_exact() { panic("the budget covers every pair of days") }
  })
}
