// What fractions and polynomials need of big integers, beyond what `big` has.

import big { Integer }

pub const zero: Integer = Integer.from_int(0)
pub const one: Integer = Integer.from_int(1)

// Returns the greatest common divisor, which is never negative.
pub fn gcd(a: Integer, b: Integer) -> Integer { a.magnitude.gcd(b.magnitude).to_integer() }

// Divides by a number that's known to be a factor.
pub fn divide_exactly(number: Integer, factor: Integer) -> Integer {
  claim result.value() * factor.value() == number.value()

  division = number.div_rem_truncated(factor) else panic("a factor is never zero")
  if not division.remainder.is_zero() { panic("a factor leaves no remainder") }
  division.quotient
}

// Returns the product of the factorials of the orders.
pub fn factorials(orders: [Int]) -> Integer {
  var product = one
  for order in orders {
    for factor in 2..=order { product = product.mul_int(factor) }
  }

  product
}
