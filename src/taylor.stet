// The Taylor series of a weighted sum of samples.
//
// By Taylor's theorem, the sum of weight * f(x + offset * h) has one part for each degree n. It's
// h^n times each partial derivative of order n, times the matching *moment*, over the factorials of
// its orders. The moment for Dx^2 Dy is the sum of weight * x^2 * y over the offsets (x, y).

import big { Integer }
import ./fraction { Fraction }
import ./integers { factorials }
import ./polynomial { Monomial, Numerators, Polynomial, add_to }

// The exponents of `partials` are the orders of derivatives.
pub data Part { degree: Int, partials: Polynomial }

// Returns the first part, of degree `lowest` or more, that isn't zero. The exponents of `weights`
// are offsets.
pub fn first_part(weights: Polynomial, lowest: Int = 0) -> Part? {
  claim if result is some(found) {
    found.degree >= lowest
      and found.partials == part_of_degree(weights, found.degree)
      and not found.partials.is_zero()
      and every degree in lowest..found.degree { part_of_degree(weights, degree).is_zero() }
  }

  // A sample at the center adds only to degree 0. If there are n samples elsewhere, no n degrees in
  // a row are all zero, since a Vandermonde matrix is invertible. So the search needs no limit.
  is_all_central = weights.numerators.all((offset, _) => offset.all(step => step == 0))
  var degree = lowest
  while degree == 0 or not is_all_central {
    partials = part_of_degree(weights, degree)
    if not partials.is_zero() { return Part { degree, partials } }
    degree += 1
  }

  none
}

// A moment whose orders have been chosen for the first few axes, and summed over those.
data Unfinished { orders: List<Int>, rest: Numerators }

// Going an axis at a time lets a sum that has cancelled rule out all the moments that begin with
// it. In many dimensions, that's nearly all of them.
fn part_of_degree(weights: Polynomial, degree: Int) -> Polynomial {
  var partials = List<Monomial>()
  var pending: List<Unfinished> = [Unfinished { orders: [], rest: weights.numerators }]
  while pending.pop() is some(Unfinished { orders, rest }) {
    if orders.size == weights.variables {
      coefficient = Fraction.from_integers(rest[[]], weights.denominator.mul(factorials(orders)))
      partials.push(Monomial { exponents: orders, coefficient })
      continue
    }

    highest = degree - orders.sum()
    lowest = if orders.size == weights.variables - 1 { highest } else { 0 }
    for order in lowest..=highest {
      summed = sum_over_first_axis(rest, order)
      if not summed.is_empty() {
        pending.push(Unfinished { orders: orders + [order], rest: summed })
      }
    }
  }

  Polynomial.of(weights.variables, partials)
}

fn sum_over_first_axis(weights: Numerators, order: Size) -> Numerators {
  var sums = Numerators()
  for offset, weight in weights {
    if order > 0 and offset[0] == 0 { continue }
    add_to(edit sums, offset[1..], weight.mul(Integer.from_int(offset[0]).pow(order)))
  }

  sums.retain((_, sum) => not sum.is_zero())
  sums
}
