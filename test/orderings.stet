// Lists the most orders that the default limit allows, and checks that refusals are quick.
import odds { Odds, TooManyItems }
import ./checks { check, finish_within }
import ./samples { different, naive_shuffle }

fn check_refused(what: Str, cards: [Int]) {
  is_refused = finish_within("refusing {what}", 1s, () => {
    _ = odds.orderings(cards) catch TooManyItems(_) { return true }
    false
  })

  check(is_refused, "{what} are refused")
}

fn check_count(what: Str, orders: [List<Int>], count: Size) {
  check(orders.size == count, "{what} gave {count} orders")
}

// The README's example, as a newcomer would try it.
fn judge_shuffle(cards: [Int]) -> Text {
  found = odds.explore((edit dice) => naive_shuffle(edit dice, cards))
  orders = odds.orderings(cards) catch problem { return "{problem}" }
  "{found.odds.compare_to(Odds.uniform(orders))}"
}

fn main() {
  printed = judge_shuffle(different(52))
  check(printed.ends_with("try a shorter list"), "a full deck gets advice")

  check_refused("52 cards", different(52))
  check_refused("11 cards", different(11))
  check_refused("a million cards", different(1_000_000))
  check_refused("26 red cards and 26 black", List.filled(26, 0) + List.filled(26, 1))
  check_refused("3,000 zeros and two ones", List.filled(3_000, 0) + [1, 1])

  // These two lie just over and just under the default limit.
  (over, under) = (List.filled(7_071, 0) + [1], List.filled(7_070, 0) + [1])
  check_refused("7,071 zeros and a one", over)
  check_count("7,070 zeros and a one", odds.orderings(under), 7_071)
  check_count("a raised limit", odds.orderings(over, max_items: 7_072 * 7_072), 7_072)
  check_count("10 cards", odds.orderings(different(10)), 3_628_800)
}
