import random

// Some of these are in one piece, and others have a shared factor, or are 0.
fn generated(edit rng: random.Rng) -> (Product, Nat) {
  var product = Product.of(Nat.from_bytes(rng.bytes(rng.below(100))))
  var number = product.to_nat()
  for _ in 0..rng.below(4) {
    factor = Nat.from_bytes(rng.bytes(1 + rng.below(50)))
    (product, number) = (product.times(Product.of(factor)), number.mul(factor))
  }

  (product, number)
}

test "products agree with plain numbers" (seed: Int) {
  var rng = random.new(seed)
  (first, a) = generated(edit rng)
  (second, b) = generated(edit rng)
  expect first.to_nat() == a and first.is_zero() == a.is_zero()
  expect first.plus(b) == a.add(b) and first.times(second).to_nat() == a.mul(b)
  expect first.compare(second) == a.compare(b) and first.compare(Product.of(a)) == 0
  expect first.times_count(3).to_nat() == a.mul(Nat.from_u64(3))
  for whole in [b, a.mul(b)] {
    if not whole.is_zero() { expect first.over(whole) == Fraction.of(a, whole) }
  }
}

test "short multiples of a long number share it" {
  long = Product.of(Nat.from_u64(7).pow(1_000)).shareable()
  multiples = [2, 3].map(factor => long.times(Product.of(Nat.from_u64(u64(factor)))))
  expect multiples.all(multiple => multiple.shared == long.shared and multiple.own.limbs.size == 1)
  expect multiples[0].compare(multiples[1]) == -1
}

test "a logarithm is off by less than 3 units" (seed: Int) {
  var rng = random.new(seed)
  (product, number) = generated(edit rng)
  if number.is_zero() { return }

  // Each squaring of a number from 1 to 2 gives the next bit of its logarithm.
  var log = i128(number.bit_length() - 1), rest = number.shl(128).shr(number.bit_length() - 1)
  for _ in 0..32 {
    rest = rest.mul(rest).shr(128)
    bit = Int(rest.has_bit(129))
    (log, rest) = (log * 2 + bit, rest.shr(bit))
  }

  expect -2 <= product.log() - log <= 2
}
