// Holds the largest searches with long fractions to their limits of time and memory. Those are for
// an optimized build on an idle machine, so run this by hand. A process has just one peak of
// memory, so each search gets its own:
//     stet build slow/time_long_fractions.stet -o tmp/slow
//     for search in raffle parts chests survival; do tmp/slow $search; done
import odds { Budget }
import ../test/checks { check, check_peak_memory, finish_within }
import ../test/processes { cubes, failures, first_failure, prizes_in, raffle }

const most_megabytes = 2_000

table Search | what: Str                                         | limit: Duration {
  raffle     | "a raffle of 99 holders with its report"          | 30s
  parts      | "counting failures among 1,000 parts"             | 77s
  chests     | "counting prizes in 2,000 chests"                 | 30s
  survival   | "drawing twice from a survival table of 730 days" | 45s
}

fn Search.run(self) {
  match self {
    :raffle => {
      report = "{raffle(cubes(99), 3)}"
      check(report.ends_with("exact after 950,896 sequences"), "the raffle is exact")
    }
    :parts => {
      found = failures(1_000, Budget {}, (part, _) => (part, 1_000_000))
      check("{found.odds.bounds(0)}" == "0.60612623847 to 0.691718110565", "the bounds are right")
    }
    :chests => check(prizes_in(2_000).outcomes().size == 2_001, "each number of prizes can happen")
    :survival => check(first_failure(730).odds.is_exact(), "the budget covers every pair of days")
  }
}

fn main() -> u8 {
  search = (if Env.args() is [name] { Search.from_name(name) } else { none }) else {
    Log.line("name one search: raffle, parts, chests or survival")
    return 2
  }

  finish_within(search.what, search.limit, () => search.run())
  check_peak_memory(search.what, most_megabytes)
  0
}
