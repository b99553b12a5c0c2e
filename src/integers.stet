// What fractions and polynomials need of big integers, beyond what `big` has.

import big { Integer }

pub const zero: Integer = Integer.from_int(0)
pub const one: Integer = Integer.from_int(1)

// Returns the greatest common divisor, which is never negative.
pub fn gcd(a: Integer, b: Integer) -> Integer { a.magnitude.gcd(b.magnitude).to_integer() }

// Divides by a number that's known to be a factor.
pub fn divide_exactly(number: Integer, factor: Integer) -> Integer {
  claim result.value() * factor.value() == number.value()

  division = number.div_rem_truncated(factor) else panic("a factor is never zero")
  if not division.remainder.is_zero() { panic("a factor leaves no remainder") }
  division.quotient
}

// Returns the product of the factorials of the orders.
pub fn factorials(orders: [Int]) -> Integer {
  claim result.value() == factorial_product(orders)

  var product = one
  for axis, order in orders {
    invariant product.value() == factorial_product(orders[..axis])

    for factor in 2..=order {
      invariant product.value() == factorial_product(orders[..axis]) * factorial(factor - 1)

      product = product.mul_int(factor)
    }
  }

  product
}

pub spec fn factorial(n: Int) -> Int {
  claim result >= 1

  if n <= 1 { 1 } else { n * factorial(n - 1) }
}

pub spec fn factorial_product(orders: [Int]) -> Int {
  claim result >= 1

  last = orders.last() else return 1
  factorial_product(orders[..orders.size - 1]) * factorial(last)
}
