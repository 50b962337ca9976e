// Probabilities as a search keeps them. Unlike a Fraction, one needn't be in lowest terms, so the
// faces of a die can have the same denominator.
import ./fraction { Fraction }
import ./product { Product }

internal type Ratio { internal readonly ways: Product, internal readonly out_of: Product }
  claim @out_of.value() > 0

internal fn Ratio.new(take ways: Product, take out_of: Product) -> Ratio {
  proved require out_of.value() > 0

  Ratio { ways, out_of }
}

internal fn Ratio.of(take fraction: Fraction) -> Ratio {
  claim result.ways.value() == (old fraction).numerator.value()
  claim result.out_of.value() == (old fraction).denominator.value()

  Ratio { ways: Product.of(fraction.numerator), out_of: Product.of(fraction.denominator) }
}

internal fn Ratio.reduced(self) -> Fraction {
  claim result.is_ratio(@ways.value(), @out_of.value())

  @ways.over(@out_of.to_nat())
}

// Returns -1, 0 or 1 as this is less than, equal to or greater than `other`.
internal fn Ratio.compare(self, other: Ratio) -> Int {
  claim (result == 0) == @is_ratio(other.ways.value(), other.out_of.value())

  if @out_of.compare(other.out_of) == 0 { return @ways.compare(other.ways) }
  @ways.times(other.out_of).compare(other.ways.times(@out_of))
}

// Whether the ratio's value is `part` divided by `whole`.
internal spec fn Ratio.is_ratio(self, part: Int, whole: Int) -> Bool {
  @ways.value() * whole == part * @out_of.value()
}
