// The kinds of number that a grid can hold.

import big { Integer }
import ./fraction { Fraction, common_denominator }

pub trait Scalar: Owned + Copy {
  zero() -> Self

  // Returns none if the fraction is too large for the type.
  nearest(fraction: Fraction) -> Self?

  // Returns none if the number isn't finite.
  exact(self) -> Fraction?

  plus_product(self, a: Self, b: Self) -> Self

  // The rest is only for a type that can overflow. A sum can do that only if one of its products
  // has a factor that's large.
  is_large(self) -> Bool { false }

  may_have_overflowed(self) -> Bool { false }

  // Returns none if a sample isn't finite, and an infinity if the sum is too large for the type.
  rounded_once(_sum: ExactSum, _samples: [Self]) -> Self? { none }
}

// A constant plus each weight times its sample, all over one denominator.
pub type ExactSum { constant: Integer, weights: List<Integer>, denominator: Integer }

pub fn ExactSum.new(constant: Fraction, weights: [Fraction]) -> ExactSum {
  denominator = common_denominator([constant] + weights)
  ExactSum {
    constant: constant.numerator_over(denominator),
    weights: weights.map(weight => weight.numerator_over(denominator)),
    denominator,
  }
}

pub Fraction is Scalar {
  fn zero() -> Fraction { "0" }
  fn nearest(fraction: Fraction) -> Fraction? { fraction }
  fn exact(self) -> Fraction? { self }
  fn plus_product(self, a: Fraction, b: Fraction) -> Fraction { @add(a.mul(b)) }
}

pub F64 is Scalar {
  fn zero() -> F64 { 0.0 }
  fn nearest(fraction: Fraction) -> F64? { fraction.to_float() }
  fn exact(self) -> Fraction? { Fraction.from_float(self) }
  fn plus_product(self, a: F64, b: F64) -> F64 { self + a * b }

  // A product of smaller numbers is less than half the last place of the largest float, so adding
  // it to any float can't overflow.
  fn is_large(self) -> Bool { 1e145 < @abs() <= F64.max_value() }

  fn may_have_overflowed(self) -> Bool { not @is_finite() }

  fn rounded_once(sum: ExactSum, samples: [F64]) -> F64? {
    var total = sum.constant.shl(fraction_bits)
    for at, sample in samples {
      (mantissa, exponent) = sample.frexp()
      digits = try (mantissa * F64(1 << 53)).to_int()
      total = total.add(sum.weights[at].mul_int(digits).shl(exponent - 53 + fraction_bits))
    }

    infinity = F64.infinity().copysign(F64(total.sign()))
    total.divide_to_float(sum.denominator.shl(fraction_bits)) else infinity
  }
}

// Counting 53 bits from its first, no float has more than this many after the point.
const fraction_bits = 1126
