// Lets a draw use odds without reading all of their weights each time.
part of distribution

// Worked out once, when odds are made. It holds no copy of the weights, which can be most of a
// search's memory. It holds no Frozen either, so that it never keeps odds from being a constant.
// Only weights that share a factor do that, as long_numbers.stet explains.
type Summary {
  // The weight of all the outcomes before each block of them.
  starts: List<Nat>,
  // Odds that are like a plain die need none.
  digest: Digest?,
}

// The SHA-256 of the whole and the weights, by which a search knows odds that it has drawn from.
internal type Digest = [u8; 32]

const block_size = 32

fn summarize<T: Key>(weights: Map<T, Product>, whole: Nat) -> Summary {
  claim result.fits(weights, whole)

  var starts = List<Nat>(), sum = Nat.zero()
  for face in 0..weights.size {
    invariant sum.value() == weight_before(weights, face)
      and starts.size == face.ceil_div(block_size)
    invariant every block, start in starts {
      start.value() == weight_before(weights, block * block_size)
    }

    if face % block_size == 0 { starts.push(sum) }
    sum = weights.value_at(face).plus(sum)
  }

  Summary { starts, digest: if is_even(weights, whole) { none } else { digest_of(weights, whole) } }
}

// Returns true if each outcome has an equal part of the whole.
fn is_even<T: Key>(weights: Map<T, Product>, whole: Nat) -> Bool {
  claim if result { are_even(weights, whole) }

  if weights.is_empty() { return false }
  first = weights.value_at(0)
  first.to_nat().mul(Nat.from_u64(u64(weights.size))) == whole
    and weights.all((_, weight) => weight.compare(first) == 0)
}

fn digest_of<T: Key>(weights: Map<T, Product>, whole: Nat) -> Digest {
  var hash = Sha256.new(), bytes = List<u8>(), factors = Map<Frozen<Nat>, Size>()
  put_number(edit bytes, whole)
  for _, weight in weights {
    put_number(edit bytes, weight.own)

    // A shared factor is written once, and is known by its place from then on.
    if weight.shared is some(long) {
      known = factors.size
      place = factors.get_or_insert(long, known + 1)
      bytes.put_le64(u64(place))
      if place > known { put_number(edit bytes, long.value) }
    } else {
      bytes.put_le64(0)
    }

    // Hashing is much quicker in long pieces.
    if bytes.size >= 4_096 {
      hash.add(bytes)
      bytes.clear()
    }
  }

  hash.digest_with(bytes)
}

fn put_number(edit bytes: List<u8>, number: Nat) {
  bytes.put_le64(u64(number.limbs.size))
  for limb in number.limbs { bytes.put_le64(limb) }
}

internal fn Odds.digest(self) -> Digest? { @summary.digest }

// Returns a copy of each face's weight.
internal fn Odds.face_weights(self) -> List<Product> {
  claim result.size == @sides()
  claim every face, weight in result { weight.value() == @face_weight(face) }

  @weights.values()
}

// Returns the number of faces that a draw has, which is one for each outcome.
internal fn Odds.sides(self) -> Size { @weights.size }

// Returns the outcome that a face stands for.
internal fn Odds.outcome_at(self, face: Int) -> T {
  claim result == @outcomes()[face] and @weight_of(result) == @face_weight(face)

  @weights.key_at(face)
}

// Returns true if a draw can land on this face.
internal fn Odds.allows(self, face: Int) -> Bool {
  claim result == (@face_weight(face) > 0)

  0 <= face < @weights.size and not @weights.value_at(face).is_zero()
}

// Returns the weight of all the outcomes together.
internal fn Odds.explored(self) -> Nat {
  claim result.value() == total(@weights)

  @whole.checked_sub(@remainder) else panic("the remainder is part of the whole")
}

// Lays the weights end to end, and returns the face that covers this point.
internal fn Odds.face_at(self, point: Nat) -> Int {
  claim 0 <= point.value() - @face_start(result) < @face_weight(result)

  block = @summary.starts.partition_point(start => start.compare(point) <= 0) - 1
  var end = @summary.starts[block]
  for face in block * block_size..@weights.size {
    invariant end.value() == weight_before(@weights, face) and end.value() <= point.value()

    end = @weights.value_at(face).plus(end)
    if point.compare(end) < 0 { return face }
  }

  panic("the point is below the total")
}

// A face's weight, or 0 if there's no such face.
pub spec fn Odds.face_weight(self, face: Int) -> Int {
  if 0 <= face < @weights.size { @weights.value_at(face).value() } else { 0 }
}

// Where a face begins when the weights are laid end to end.
internal spec fn Odds.face_start(self, face: Int) -> Int { weight_before(@weights, face) }

spec fn weight_before<T: Key>(weights: Map<T, Product>, face: Int) -> Int {
  weights.values()[..face.clamp(0, weights.size)].sum(weight => weight.value())
}

spec fn Summary.fits<T: Key>(self, weights: Map<T, Product>, whole: Nat) -> Bool {
  (every block, start in @starts { start.value() == weight_before(weights, block * block_size) })
    and (@digest is not none or are_even(weights, whole))
}

spec fn are_even<T: Key>(weights: Map<T, Product>, whole: Nat) -> Bool {
  weights.size > 0 and every face in 0..weights.size {
    weights.value_at(face).value() * weights.size == whole.value()
  }
}
