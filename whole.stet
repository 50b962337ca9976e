// The common denominator of all the probabilities in a search.
import big { Nat }
import ./fraction { Fraction, divide_exactly }
import ./long_numbers { should_grow_least }
import ./product { Product }

// `products` has each denominator that's known to divide the number, by the two that it was made
// from. Many sequences have the same one, and the number may be too long to divide for each.
internal type Whole { internal readonly number: Nat, products: Map<(Product, Product), Product> }
  claim @number.value() > 0
  claim every factors, product in @products {
    product.value() == factors.0.value() * factors.1.value()
      and is_multiple(@number.value(), product.value())
  }

internal fn Whole.new() -> Whole {
  claim result.value() == 1

  Whole { number: Nat.from_u64(1), products: Map() }
}

// Multiplies one of the whole's divisors by `factor`, and grows until that divides it too.
internal fn Whole.extend(edit self, divisor: Product, factor: Product) -> Product {
  proved require is_multiple(@value(), divisor.value()), factor.value() > 0
  claim result.value() == divisor.value() * factor.value()
  claim is_multiple(@value(), result.value()) and is_multiple(@value(), (old self).value())

  factors = (divisor, factor)
  if @products.get(factors) is some(known) { return known }

  wanted = factor.to_nat()
  missing = Fraction.of(divide_exactly(@number, divisor.to_nat()), wanted).denominator
  if missing.to_u64() != 1 {
    @number = @number.mul(if should_grow_least(@number) { missing } else { wanted })
  }

  product = divisor.times(factor)
  @products[factors] = product
  product
}

internal spec fn Whole.value(self) -> Int { @number.value() }

internal spec fn is_multiple(number: Int, divisor: Int) -> Bool {
  divisor > 0 and quotient(number, divisor) * divisor == number
}

internal spec fn quotient(whole: Int, parts: Int) -> Int {
  opaque

  claim if parts > 0 and whole % parts == 0 { result * parts == whole }

  whole / max(parts, 1)
}

internal proof fn quotient_is(whole: Int, parts: Int, each: Int) {
  require parts > 0, each * parts == whole
  claim whole % parts == 0 and quotient(whole, parts) == each
}
