type Power = Int where 1 <= it <= 4
type Step = add(Power) | pop

// Most of these are too large for one machine word.
fn number(power: Power) -> Nat { Nat.from_u64(3).pow(30 * power) }

test "a frontier agrees with a list that's searched" (steps: List<Step>) {
  var frontier = Frontier<Int>.new(), model = List<(Power, Int)>()
  for item, step in steps {
    match step {
      :add(power) => {
        frontier.add(number(power), item)
        model.push((power, item))
      }
      :pop => if model.map(entry => entry.0).min() is some(least) {
        items = model.filter(entry => entry.0 == least).map(entry => entry.1)
        expect frontier.pop() == Group { one_in: number(least), items }
        model.retain(entry => entry.0 != least)
      } else {
        expect frontier.pop() is none
      }
    }
  }
}
