// The kinds of number that a grid can hold.

import ./fraction { Fraction }
import ./overflow { ExactSum }

pub trait Scalar: Owned + Copy {
  zero() -> Self

  // Returns none if the fraction is too large for the type.
  nearest(fraction: Fraction) -> Self?

  // Returns none if the number isn't finite.
  exact(self) -> Fraction?

  plus_product(self, a: Self, b: Self) -> Self

  // The rest is only for a type that can overflow. A sum can do that only if one of its products
  // has a factor that's large.
  is_large(self) -> Bool { false }

  may_have_overflowed(self) -> Bool { false }

  // Returns none if a sample isn't finite, and an infinity if the sum is too large for the type.
  rounded_once(_sum: ExactSum, _samples: [Self]) -> Self? { none }
}

pub Fraction is Scalar {
  fn zero() -> Fraction { "0" }
  fn nearest(fraction: Fraction) -> Fraction? { fraction }
  fn exact(self) -> Fraction? { self }
  fn plus_product(self, a: Fraction, b: Fraction) -> Fraction { @add(a.mul(b)) }
}

pub F64 is Scalar {
  fn zero() -> F64 { 0.0 }
  fn nearest(fraction: Fraction) -> F64? { fraction.to_float() }
  fn exact(self) -> Fraction? { Fraction.from_float(self) }
  fn plus_product(self, a: F64, b: F64) -> F64 { self + a * b }
  fn is_large(self) -> Bool { overflow.is_large(self) }
  fn may_have_overflowed(self) -> Bool { not @is_finite() }
  fn rounded_once(sum: ExactSum, samples: [F64]) -> F64? { sum.rounded_once(samples) }
}
