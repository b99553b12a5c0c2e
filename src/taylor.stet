// The Taylor series of a weighted sum of samples.
//
// By Taylor's theorem, the sum of weight * f(x + offset * h) has one part for each degree n. It's
// h^n times each partial derivative of order n, times the matching *moment*, over the factorials of
// its orders. The moment for Dx^2 Dy is the sum of weight * x^2 * y over the offsets (x, y).

part proofs/taylor

import big { Integer }
import ./fraction { Fraction }
import ./integers { factorial_product, factorials }
import ./polynomial {
  Monomial, Numerators, Polynomial, add_to, is_sized, monomial_at, numerator_at, only, sample,
  value_of, weighted_sum,
}
import ./ratio { Ratio }

// The exponents of `partials` are the orders of derivatives.
pub data Part { degree: Int, partials: Polynomial }

// Returns the first part, of degree `lowest` or more, that isn't zero. The exponents of `weights`
// are offsets.
pub fn first_part(weights: Polynomial, lowest: Int = 0) -> Part? {
  require lowest >= 0 and weights.variables >= 1
  claim if result is some(found) {
    found.degree >= lowest
      and is_part(found.partials, weights, found.degree)
      and not found.partials.is_zero()
      and every orders: List<Int> {
        if lowest <= orders.sum() < found.degree { coefficient(weights, orders).top == 0 }
      }
  }

  claim if result is none {
    every orders: List<Int> {
      if orders.sum() >= lowest { coefficient(weights, orders).top == 0 }
    }
  }

  // A sample at the center adds only to degree 0. If there are n samples elsewhere, no n degrees in
  // a row are all zero, since a Vandermonde matrix is invertible. So the search needs no limit.
  is_all_central = weights.numerators.all((offset, _) => offset.all(step => step == 0))
  var degree = lowest
  while degree == 0 or not is_all_central {
    invariant every orders: List<Int> {
      if lowest <= orders.sum() < degree { coefficient(weights, orders).top == 0 }
    }

    partials = part_of_degree(weights, degree)
    if not partials.is_zero() { return Part { degree, partials } }
    degree += 1
  }

  prove every orders: List<Int> {
    if orders.sum() > 0 { coefficient(weights, orders).top == 0 }
  } by {
    center_has_no_moment(weights, orders)
  }

  none
}

fn part_of_degree(weights: Polynomial, degree: Int) -> Polynomial {
  proved require degree >= 0 and weights.variables >= 1
  claim is_part(result, weights, degree)

  moments = moments_of_degree(weights, degree)
  monomials = moments.entry_list().map(entry => Monomial {
    exponents: entry.key,
    coefficient: Fraction.from_integers(
      entry.value,
      weights.denominator.mul(factorials(entry.key)),
    ),
  })

  partials = Polynomial.of(weights.variables, monomials)
  prove every orders: List<Int> {
    partials.coefficient(orders)
      .is_ratio(numerator_at(moments, orders), weights.bottom() * factorial_product(orders))
  } by {
    over_factorials(moments, weights.bottom(), monomials, partials, orders)
  }

  partials
}

// A moment whose orders have been chosen for the first few axes, and summed over those.
data Unfinished { orders: List<Int>, rest: Numerators }

// Going an axis at a time lets a sum that has cancelled rule out all the moments that begin with
// it. In many dimensions, that's nearly all of them.
fn moments_of_degree(weights: Polynomial, degree: Int) -> Numerators {
  proved require degree >= 0 and weights.variables >= 1
  spec axes = weights.variables
  claim every orders, _ in result { are_orders(orders, axes) and orders.sum() == degree }
  claim every orders: List<Int> {
    if are_orders(orders, axes) and orders.sum() == degree {
      numerator_at(result, orders) == moment(weights.numerators, orders)
    }
  }

  var moments = Numerators()
  var pending: List<Unfinished> = [Unfinished { orders: [], rest: weights.numerators }]
  while pending.pop() is some(next) {
    invariant every orders, _ in moments { are_orders(orders, axes) and orders.sum() == degree }
    invariant every begun in pending { begun.is_start(axes, degree) }
    invariant every orders: List<Int> {
      if are_orders(orders, axes) and orders.sum() == degree {
        numerator_at(moments, orders) + pending.sum(begun => begun.share(orders))
          == moment(weights.numerators, orders)
      }
    }

    if next.orders.size == weights.variables {
      proof no_axes_left(next.rest)
      add_to(edit moments, next.orders, next.rest[[]])
    } else {
      pending.append(next.with_next_axis(weights.variables, degree))
    }
  }

  moments
}

// Tries each order that the next axis could have, and keeps those whose sums don't cancel.
fn Unfinished.with_next_axis(self, axes: Int, degree: Int) -> List<Unfinished> {
  proved require @is_start(axes, degree) and @orders.size < axes
  claim every begun in result { begun.is_start(axes, degree) }
  claim every orders: List<Int> {
    if are_orders(orders, axes) and orders.sum() == degree {
      result.sum(begun => begun.share(orders)) == @share(orders)
    }
  }

  highest = degree - @orders.sum()
  lowest = if @orders.size == axes - 1 { highest } else { 0 }
  var longer = List<Unfinished>()
  for order in lowest..highest + 1 {
    invariant every orders: List<Int> {
      if orders.size == axes {
        longer.sum(begun => begun.share(orders))
          == if lowest <= orders[@orders.size] < order { @share(orders) } else { 0 }
      }
    }

    summed = sum_over_first_axis(@rest, order)
    prove every orders: List<Int> {
      if orders.size == axes {
        share_of(@orders + [order], summed, orders)
          == if orders[@orders.size] == order { @share(orders) } else { 0 }
      }
    }

    if not summed.is_empty() {
      longer.push(Unfinished { orders: @orders + [order], rest: summed })
    }
  }

  longer
}

fn sum_over_first_axis(weights: Numerators, order: Size) -> Numerators {
  claim every rest, _ in result {
    any offset, _ in weights { offset.size == rest.size + 1 }
  }

  claim every orders: List<Int> { moment(result, orders) == moment(weights, [order] + orders) }

  var sums = Numerators()
  for offset, weight in weights {
    invariant every rest, _ in sums {
      any other, _ in weights { other.size == rest.size + 1 }
    }

    invariant every orders: List<Int> {
      moment(sums, orders)
        == moment(weights, [order] + orders) - _rest.entry_list()
          .sum(entry => entry.value.value() * sample(:monomial([order] + orders), entry.key))
    }

    prove every orders: List<Int> {
      if offset.size > 0 {
        sample(:monomial([order] + orders), offset)
          == big.power(offset[0], order) * sample(:monomial(orders), offset[1..])
      }
    } by {
      first_axis_factors_out(order, orders, offset)
    }

    if order > 0 and offset[0] == 0 { continue }
    add_to(edit sums, offset[1..], weight.mul(Integer.from_int(offset[0]).pow(order)))
  }

  sums.retain((_, sum) => not sum.is_zero())
  sums
}

// The rest is only for claims.
pub spec fn are_orders(orders: [Int], axes: Int) -> Bool {
  orders.size == axes and every order in orders { order >= 0 }
}

pub spec fn moment(weights: Numerators, orders: [Int]) -> Int {
  weighted_sum(weights, :monomial(orders))
}

// What multiplies the partial derivative with these orders, in the series of the weights.
pub spec fn coefficient(weights: Polynomial, orders: [Int]) -> Ratio {
  Ratio {
    top: if are_orders(orders, weights.variables) { moment(weights.numerators, orders) } else { 0 },
    bottom: weights.bottom() * factorial_product(orders),
  }
}

// Whether `partials` has the series' coefficients of this degree, and no others.
pub spec fn is_part(partials: Polynomial, weights: Polynomial, degree: Int) -> Bool {
  partials.variables == weights.variables and every orders: List<Int> {
    if orders.sum() == degree {
      partials.coefficient(orders).is_same(coefficient(weights, orders))
    } else {
      partials.coefficient(orders).top == 0
    }
  }
}
