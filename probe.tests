type Broken {}

// A 4 on a six-sided die, and then a 1 on a coin.
const script: List<Roll> = [
  Roll { die: Die.plain(6), face: 4 },
  Roll { die: Die.plain(2), face: 1 },
]

const catalog = Catalog.new()

// Rolls these dice, and then fails or returns their total.
fn roll_all(edit dice: any Dice, sides: [Int], is_broken: Bool = false) -> Int {
  var sum = 0
  for count in sides { sum += dice.below(count) }
  if is_broken { fail Broken {} }
  sum
}

test "a probe finds what follows its script" {
  expect discover(script, catalog, (edit dice) => roll_all(edit dice, [6, 2])) == :outcome(5)
  expect discover(script, catalog, (edit dice) => roll_all(edit dice, [6, 2, 9, 3]))
    == :wants(Die.plain(9))
  expect discover(script, catalog, (edit dice) => roll_all(edit dice, [6, 2], true)) fails Broken {}
}

fn change(sides: [Int], is_broken: Bool) -> Text {
  confirm(script, catalog, 5, (edit dice) => roll_all(edit dice, sides, is_broken)) catch problem {
    return "{problem}".trim_prefix("unrepeatable: after the rolls ")
  }

  "none"
}

test change {
  [6, 2], false    => "none"
  [7, 2], false    => "[], the function rolled a 6-sided die on one run, and rolled a 7-sided die on another"
  [6], false       => "[4], the function rolled a 2-sided die on one run, and returned on another"
  [6], true        => "[4], the function rolled a 2-sided die on one run, and failed on another"
  [6, 2, 3], false => "[4, 1], the function returned on one run, and rolled a 3-sided die on another"
  [6, 2], true     => "[4, 1], the function returned on one run, and failed on another"
}

test "a different outcome is unrepeatable" {
  expect confirm(script, catalog, 3, (edit dice) => roll_all(edit dice, [
    6, 2,
  ])) fails Unrepeatable { rolls: [4, 1], first: :returned, second: :returned }

  expect "{Unrepeatable { rolls: [4, 1], first: :returned, second: :returned }}"
    == "unrepeatable: after the rolls [4, 1], the function returned different outcomes on two runs"
}

test "leaving the script is unrepeatable, even on the way to something new" {
  (sides, is_broken, second) = each<(List<Int>, Bool, Behavior)>(
    ([6, 3], false, :rolled(3)),
    ([6], false, :returned),
    ([6], true, :failed),
  )

  expect discover(
    script,
    catalog,
    (edit dice) => roll_all(edit dice, sides, is_broken),
  ) fails Unrepeatable { rolls: [4], first: :rolled(2), second: seen } and seen == second
}

fn stubborn(edit dice: any Dice) -> Int {
  loop {
    return roll_all(edit dice, [6, 2, 9]) catch _ { continue }
  }
}

test "a function can't hide that its run was stopped" {
  expect discover(script, catalog, (edit dice) => roll_all(edit dice, [6, 2, 9]) catch _ { -1 })
    == :wants(Die.plain(9))
  expect discover(script, catalog, (edit dice) => stubborn(edit dice)) == :wants(Die.plain(9))
  expect discover(script, catalog, (edit dice) => {
    roll_all(edit dice, [6, 2, 9]) catch _ { fail Broken {} }
  }) == :wants(Die.plain(9))
}
