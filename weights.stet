// The faces of a roll that needn't be equally likely.
import big { Integer, Nat }

// Each face's probability is its weight out of the total.
pub type Weights { listed: List<Int> }
  claim @listed.all(weight => weight >= 0) and @listed.sum() > 0

internal fn Weights.of(listed: [Int]) -> Weights {
  require listed.all(weight => weight >= 0), listed.any(weight => weight > 0)
  claim result.listed == listed

  Weights { listed }
}

internal fn Weights.total(self) -> Nat {
  claim result.value() == @listed.sum()

  Integer.from_i128(@listed.sum(weight => i128(weight))).magnitude
}

// Lays the weights end to end, and returns the face that covers this point.
internal fn Weights.face_at(self, point: Nat) -> Int {
  claim 0 <= result < @listed.size
  claim @listed[..result].sum() <= point.value() < @listed[..result].sum() + @listed[result]

  var left = point.to_integer().to_i128() else panic("the point is below the total")
  for face, weight in @listed {
    invariant left >= 0 and left == point.value() - @listed[..face].sum()

    if left < weight { return face }
    left -= weight
  }

  panic("the point is below the total")
}

pub spec fn Weights.weight_of(self, face: Int) -> Int { @listed.get(face) else 0 }
