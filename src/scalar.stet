// The kinds of number that a grid can hold.

import ./fraction { Fraction }

pub trait Scalar: Owned + Copy {
  zero() -> Self

  // Returns none if the fraction is too large for the type.
  nearest(fraction: Fraction) -> Self?

  // Returns none if the number isn't finite.
  exact(self) -> Fraction?

  plus_product(self, a: Self, b: Self) -> Self
}

pub Fraction is Scalar {
  fn zero() -> Fraction { "0" }
  fn nearest(fraction: Fraction) -> Fraction? { fraction }
  fn exact(self) -> Fraction? { self }
  fn plus_product(self, a: Fraction, b: Fraction) -> Fraction { @add(a.mul(b)) }
}

pub F64 is Scalar {
  fn zero() -> F64 { 0.0 }
  fn nearest(fraction: Fraction) -> F64? { fraction.to_float() }
  fn exact(self) -> Fraction? { Fraction.from_float(self) }
  fn plus_product(self, a: F64, b: F64) -> F64 { self + a * b }
}
