// The faces of a roll that needn't be equally likely.
import big { Integer, Nat }

// Each face's probability is its weight out of the whole. The faces of unfinished odds add up to
// less than that.
pub type Weights = listed(Listed) | summed(Summed)

// A pick's weights, which are listed anew for each roll.
pub type Listed { each: List<Int> }
  claim @each.all(weight => weight >= 0) and @each.sum() > 0

// A draw's weights, which are prepared once, so that a roll needn't read them all. Each face runs
// from its own start to the next, and the last start is their total.
pub type Summed { starts: List<Nat>, whole: Nat }
  claim @starts.size >= 1 and @whole.value() > 0
  claim every face in 1..@starts.size { @starts[face - 1].value() <= @starts[face].value() }

internal fn Weights.of_list(each: [Int]) -> Weights {
  require each.all(weight => weight >= 0), each.any(weight => weight > 0)
  claim result.sides() == each.size and result.whole_weight() == each.sum()
  claim every face, weight in each { result.weight_of(face) == weight }

  :listed(Listed { each })
}

// Makes a face for each outcome, in order.
internal fn Weights.of_outcomes<T: Key>(weights: Map<T, Nat>, whole: Nat) -> Weights {
  proved require whole.value() > 0
  claim result.stand_for(weights, whole)

  var starts: List<Nat> = [Nat.zero()]
  starts.reserve(weights.size)
  for face in 0..weights.size {
    invariant starts.size == face + 1
    invariant every done in 0..face {
      starts[done + 1].value() == starts[done].value() + weights.value_at(done).value()
    }

    starts.push(starts[face].add(weights.value_at(face)))
  }

  :summed(Summed { starts, whole })
}

// Returns the number of faces, including those of weight 0.
internal fn Weights.sides(self) -> Size {
  match self {
    :listed(listed) => listed.each.size
    :summed(summed) => summed.starts.size - 1
  }
}

internal fn Weights.weight(self, face: Int) -> Nat {
  require 0 <= face < @sides()
  claim result.value() == @weight_of(face)

  match self {
    :listed(listed) => Nat.from_u64(u64(listed.each[face]))
    :summed(summed) =>
      summed.starts[face + 1].checked_sub(summed.starts[face]) else panic("the starts are in order")
  }
}

// Returns true if the roll can land on this face.
internal fn Weights.allows(self, face: Int) -> Bool {
  claim result == (@weight_of(face) > 0)

  0 <= face < @sides() and not @weight(face).is_zero()
}

// Returns the weight of all the faces together.
internal fn Weights.total(self) -> Nat {
  match self {
    :listed(listed) => Integer.from_i128(listed.each.sum(weight => i128(weight))).magnitude
    :summed(summed) => summed.starts[summed.starts.size - 1]
  }
}

// Lays the weights end to end, and returns the face that covers this point.
internal fn Weights.face_at(self, point: Nat) -> Int {
  claim 0 <= result < @sides()
  claim @start_of(result) <= point.value() < @start_of(result) + @weight_of(result)

  face = match self {
    :listed(listed) => listed.face_at(point)
    :summed(summed) =>
      Size.of(summed.starts.partition_point(start => start.compare(point) <= 0) - 1)
  }

  if face is some(found) and found < @sides() { return found }
  panic("the point is below the total")
}

fn Listed.face_at(self, point: Nat) -> Size? {
  claim if result is some(face) {
    face < @each.size and 0 <= point.value() - @each[..face].sum() < @each[face]
  }

  var left = try point.to_integer().to_i128()
  for face, weight in @each {
    invariant left >= 0 and left == point.value() - @each[..face].sum()

    if left < weight { return face }
    left -= weight
  }

  none
}

// A face's weight, or 0 if there's no such face.
pub spec fn Weights.weight_of(self, face: Int) -> Int {
  claim result >= 0

  if not 0 <= face < @sides() { return 0 }
  match self {
    :listed(listed) => listed.each[face]
    :summed(summed) => summed.starts[face + 1].value() - summed.starts[face].value()
  }
}

pub spec fn Weights.whole_weight(self) -> Int {
  claim result > 0

  match self {
    :listed(listed) => listed.each.sum()
    :summed(summed) => summed.whole.value()
  }
}

// Where a face begins when the weights are laid end to end.
internal spec fn Weights.start_of(self, face: Int) -> Int {
  if not 0 <= face < @sides() { return 0 }
  match self {
    :listed(listed) => listed.each[..face].sum()
    :summed(summed) => summed.starts[face].value()
  }
}

// Whether each face has the probability of the outcome at its position.
internal spec fn Weights.stand_for<T: Key>(self, weights: Map<T, Nat>, whole: Nat) -> Bool {
  @sides() == weights.size
    and @whole_weight() == whole.value()
    and every face in 0..weights.size { @weight_of(face) == weights.value_at(face).value() }
}
