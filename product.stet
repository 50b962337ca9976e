// Long numbers that take little room, because many of them share one long factor.
import big { Integer, Nat }
import ./fraction { Fraction }
import ./long_numbers { should_share }

// The number `own` times `shared`. One number can be split in many ways, so `==` may tell equal
// numbers apart. Use `compare`.
pub type Product { internal readonly own: Nat, internal readonly shared: Frozen<Nat>? = none }

// Keeps the number in one piece, which a constant can hold.
internal fn Product.of(take number: Nat) -> Product {
  claim result.value() == number.value()

  Product { own: number }
}

internal fn Product.to_nat(self) -> Nat {
  claim result.value() == @value()

  if @shared is some(long) { long.mul(@own) } else { @own }
}

internal fn Product.is_zero(self) -> Bool {
  claim result == (@value() == 0)

  @own.is_zero() or (@shared is some(long) and long.is_zero())
}

// Returns how many bits the number has, or one more.
internal fn Product.bits(self) -> Int { @own.bit_length() + (@shared?.bit_length() else 0) }

const log_units_per_bit = 1 << 32
const bits_per_limb = 64

// Returns the logarithm in base 2, in units of 2^-32. It's off by less than 3 units.
internal fn Product.log(self) -> i128 {
  log_of(@own) + if @shared is some(long) { log_of(long.value) } else { 0 }
}

// The highest two limbs have more bits than a float, whose own error is far below one unit.
fn log_of(number: Nat) -> i128 {
  (leading, dropped) = match number.limbs[..] {
    [] => panic("a probability that's ranked isn't zero")
    [only] => (F64(only), 0)
    [.., low, high] => (F64(high) + F64(low) / 18_446_744_073_709_551_616.0, number.limbs.size - 1)
  }

  units =
    (leading.log2() * F64(log_units_per_bit)).to_int() else panic("a limb has at most 64 bits")
  i128(dropped) * bits_per_limb * log_units_per_bit + units
}

// Returns this number plus `other`, in one piece.
internal fn Product.plus(self, other: Nat) -> Nat {
  claim result.value() == @value() + other.value()

  if @shared is none { @own.add(other) } else { @to_nat().add(other) }
}

// The result has the long factor of either number, without copying it.
internal fn Product.times(self, other: Product) -> Product {
  claim result.value() == @value() * other.value()

  shared = if @shared is some(mine) and other.shared is some(theirs) {
    some(Frozen.of(mine.mul(theirs.value)))
  } else {
    @shared else other.shared
  }

  Product { own: @own.mul(other.own), shared }.shareable()
}

internal fn Product.times_count(self, count: i128) -> Product {
  require count >= 0
  claim result.value() == @value() * count

  if count == 1 { return self }
  Product { own: @own.mul(Integer.from_i128(count).magnitude), shared: @shared }
}

// Returns the same number, in a form that's cheap to copy.
internal fn Product.shareable(take self) -> Product {
  claim result.value() == (old self).value()

  if not should_share(@own) { return self }
  Product { own: Nat.from_u64(1), shared: Frozen.of(@to_nat()) }
}

// Returns -1, 0 or 1 as this number is less than, equal to or greater than `other`.
internal fn Product.compare(self, other: Product) -> Int {
  claim result == (@value() - other.value()).sign()

  if @shared == other.shared and not @is_zero() { return @own.compare(other.own) }
  @to_nat().compare(other.to_nat())
}

// Returns this number divided by `whole`, in lowest terms.
internal fn Product.over(self, whole: Nat) -> Fraction {
  require not whole.is_zero()
  claim result.is_ratio(@value(), whole.value())

  // A search's weights share factors of its whole. Canceling one leaves two short numbers.
  if @shared is some(long)
      and whole.div_rem(long.value) is some(division)
      and division.remainder.is_zero() {
    return Fraction.of(@own, division.quotient)
  }

  Fraction.of(@to_nat(), whole)
}

pub spec fn Product.value(self) -> Int {
  claim result >= 0

  if @shared is some(long) { @own.value() * long.value.value() } else { @own.value() }
}
