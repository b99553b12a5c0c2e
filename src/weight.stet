// Multiplying a grid's samples by an exact weight.

import ./fraction { Fraction }
import ./integers
import ./scalar { Scalar }

// Below 2^-1022, a float loses digits and then becomes zero.
const shrink_bits = 1022

// A weight that's too small for a float still matters on large samples. So it's kept as two
// factors, and the samples are multiplied by `shrink` first.
pub type Weight<T: Scalar> { pub readonly factor: T, shrink: T? }

// Returns none if the weight is too large for the type.
pub fn Weight.rounded(exact: Fraction) -> Weight<T>? {
  if exact.binary_exponent() > -shrink_bits {
    return Weight { factor: try T.nearest(exact), shrink: none }
  }

  grown = Fraction.from_integers(exact.numerator.shl(shrink_bits), exact.denominator)
  shrink = Fraction.from_integers(integers.one, integers.one.shl(shrink_bits))
  Weight { factor: try T.nearest(grown), shrink: try T.nearest(shrink) }
}

// Returns none if multiplying the two factors would lose any of the weight.
pub fn Weight.as_one_number(self) -> T? {
  shrink = @shrink else return @factor
  exact = (try shrink.exact()).mul(try @factor.exact())
  product = try T.nearest(exact)
  if product.exact() == exact and not exact.is_zero() { product } else { none }
}

pub fn Weight.add_products(self, edit sums: [T], samples: [T]) {
  if @shrink is some(shrink) {
    add_scaled(edit sums, samples.map(sample => T.zero().plus_product(shrink, sample)), @factor)
  } else if sums.size == 1 {
    // Beside a wall on the last axis, each row is one point, which isn't worth a vector call.
    sums[0] = sums[0].plus_product(@factor, samples[0])
  } else {
    add_scaled(edit sums, samples, @factor)
  }
}

// Adds this weight's products and then the next one's. One trip through the sums is faster than
// two.
pub fn Weight.add_with(self, next: Weight<T>, edit sums: [T], samples: [T], next_samples: [T]) {
  if @shrink is none and next.shrink is none and sums.size > 1 {
    add_two_scaled(edit sums, samples, @factor, next_samples, next.factor)
  } else {
    @add_products(edit sums, samples)
    next.add_products(edit sums, next_samples)
  }
}

simd fn add_two_scaled<T: Scalar>(edit sums: [T], first: [T], a: T, second: [T], b: T) {
  require sums.size == first.size and sums.size == second.size

  for at in 0..sums.size {
    sums[at] = sums[at].plus_product(a, first[at]).plus_product(b, second[at])
  }
}

simd fn add_scaled<T: Scalar>(edit sums: [T], samples: [T], weight: T) {
  require sums.size == samples.size

  for at in 0..sums.size { sums[at] = sums[at].plus_product(weight, samples[at]) }
}
