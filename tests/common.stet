// What the tests share with the scripts in test/, which can't import a .tests file.

import stencil { Derivative, Entry, Fraction, Stencil, box }

// Returns the central difference for a derivative, on the offsets from -reach to reach.
pub fn central(order: Int, reach: Int) -> Stencil {
  accuracy = 2 * (reach + 1 - order.ceil_div(2))
  Stencil.approximating(Derivative.partial([order]), box([-reach], [reach]), accuracy)
}

pub fn eighth_order_laplacian(dimensions: Int) -> Stencil {
  var sum = Stencil.zero(dimensions)
  for axis in 0..dimensions { sum = sum.add(central(2, 4).along(axis, dimensions)) }
  sum
}

// These two return A f + b, summed in the order of the entries. They aren't written once for any
// Scalar, since its arithmetic is part of what they check.
pub fn float_sums(a: [Entry<F64>], f: [F64], b: [F64]) -> List<F64> {
  var sums = copy b
  for Entry { row, column, weight } in a { sums[row] += weight * f[column] }
  sums
}

pub fn exact_sums(a: [Entry<Fraction>], f: [Fraction], b: [Fraction]) -> List<Fraction> {
  var sums = copy b
  for Entry { row, column, weight } in a { sums[row] = sums[row].add(weight.mul(f[column])) }
  sums
}
