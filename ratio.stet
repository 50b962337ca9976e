// Probabilities as a search keeps them. Unlike a Fraction, one needn't be in lowest terms, so the
// faces of a die can have the same denominator.
import ./fraction { Fraction }
import ./product { Product }

internal type Ratio { internal readonly ways: Product, internal readonly out_of: Product }
  claim @out_of.value() > 0

internal fn Ratio.new(take ways: Product, take out_of: Product) -> Ratio {
  proved require out_of.value() > 0

  Ratio { ways, out_of }
}

internal fn Ratio.of(take fraction: Fraction) -> Ratio {
  claim result.ways.value() == (old fraction).numerator.value()
  claim result.out_of.value() == (old fraction).denominator.value()

  Ratio { ways: Product.of(fraction.numerator), out_of: Product.of(fraction.denominator) }
}

internal fn Ratio.times(self, other: Ratio) -> Ratio {
  Ratio { ways: @ways.times(other.ways), out_of: @out_of.times(other.out_of) }
}

// The logarithm of a probability, as `Product.log` gives it. It settles most comparisons without
// multiplying out numbers that may have thousands of digits.
internal type Rank = i128

internal fn Ratio.rank(self) -> Rank { @ways.log() - @out_of.log() }

// Returns true if the first probability has to be the greater. Each rank may be one ratio's, or the
// sum of two, so between them they have up to eight logarithms that are each off by less than 3.
internal fn is_clearly_above(first: Rank, second: Rank) -> Bool { first - second >= 24 }

internal fn Ratio.reduced(self) -> Fraction {
  claim result.is_ratio(@ways.value(), @out_of.value())

  @ways.over(@out_of.to_nat())
}

// Returns true if the two have the same numerator and the same denominator.
internal fn Ratio.has_terms_of(self, other: Ratio) -> Bool {
  claim result == (@ways.value() == other.ways.value() and @out_of.value() == other.out_of.value())

  @out_of.compare(other.out_of) == 0 and @ways.compare(other.ways) == 0
}

// Returns -1, 0 or 1 as this is less than, equal to or greater than `other`.
internal fn Ratio.compare(self, other: Ratio) -> Int {
  if @out_of.compare(other.out_of) == 0 { return @ways.compare(other.ways) }
  @ways.times(other.out_of).compare(other.ways.times(@out_of))
}

// Whether the ratio's value is `part` divided by `whole`.
internal spec fn Ratio.is_ratio(self, part: Int, whole: Int) -> Bool {
  @ways.value() * whole == part * @out_of.value()
}
