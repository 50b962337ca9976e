// Decides when a search's long numbers are reduced or shared.
//
// A probability can have thousands of digits. Reducing it takes far longer than multiplying it, and
// a copy for each outcome can take gigabytes. So a search reduces only where that pays, and lets
// many numbers share one long factor. It makes five choices, in the order that they're given here:
//
// 1. When it first meets a draw, it takes out any factor that all of the weights have.
// 2. When it tries a weighted face, it may put that face's probability in lowest terms.
// 3. As it multiplies along a sequence, it shares the part that has grown long.
// 4. When a denominator doesn't divide the whole, which is the common denominator, that grows.
// 5. At the end, it writes out the first outcomes' weights in full, and lets the rest share.
//
// None of these changes a probability, and a Fraction that a caller gets is always in lowest terms.
// But 1, 2 and 4 decide the whole, which is the die that real dice roll to draw from the odds, so
// changing them can change what a seed draws. And 5 decides which odds can be a constant.
import big { Nat }
import ./fraction { divide_exactly }
import ./product { Product }
import ./ratio { Ratio }

// A long draw's faces aren't reduced one by one, so this keeps needless factors from growing from
// stage to stage. It leaves weights that share long factors, since dividing would multiply those
// out.
internal fn without_common_factor(take weights: List<Product>, whole: Nat) -> (List<Product>, Nat) {
  proved require whole.value() > 0
  claim result.0.size == (old weights).size and result.1.value() > 0
  claim every face, weight in result.0 {
    weight.value() * whole.value() == (old weights)[face].value() * result.1.value()
  }

  if weights.any(weight => weight.shared is not none) { return (weights, whole) }
  var common = copy whole
  for weight in weights {
    common = common.gcd(weight.own)
    if common.to_u64() == 1 { return (weights, whole) }
  }

  (
    weights.map(weight => Product.of(divide_exactly(weight.own, common))),
    divide_exactly(whole, common),
  )
}

// Until the whole has more bits than this, reducing is cheap, so every face is reduced.
const max_cheap_bits = 1_024

// A sequence is long beside a face once its denominator has this many times the face's bits, and
// the margin as well. The margin leaves the first few rolls alone, however short their faces are.
const long_sequence_factor = 8
const long_sequence_margin_bits = 256

// Reducing a long fraction is slow, and gives each face its own denominator to divide a long whole
// by. But without it, common factors would pile up along a sequence of many rolls. So a face is
// reduced once its sequence is long beside it, and the multiplication is about as slow anyway.
internal fn should_reduce(face: Ratio, sequence: Ratio, whole: Nat) -> Bool {
  whole.bit_length() <= max_cheap_bits
    or sequence.out_of.bits()
      > long_sequence_factor * face.out_of.bits() + long_sequence_margin_bits
}

// Each time that a number is shared, there's one more long number. So a larger limit has fewer of
// those, but leaves each product more limbs of its own.
const max_own_limbs = 8

// Returns true if the part that a product has to itself should become a shared factor.
internal fn should_share(own: Nat) -> Bool { own.limbs.size > max_own_limbs }

// Returns true if the whole should grow by just the factor that it lacks, and not by all of a
// roll's denominator. A whole of up to 64 bits costs nothing to keep, and growing it less would
// change the die for a real draw.
internal fn should_grow_least(whole: Nat) -> Bool { whole.to_u64() is none }

// How many limbs of weights odds keep in one piece each, which is 8 MB. Those are quicker to use,
// and a constant can hold them, as it can't a shared factor.
internal const max_plain_limbs = 1 << 20

// Returns how many outcomes have their weights in one piece, if each is as long as the whole.
internal fn plain_outcomes(whole: Nat, plain_limbs: Size) -> Int { plain_limbs / whole.limbs.size }
