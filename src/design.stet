// Stencils that are made to order.

part of stencil

// An order of accuracy. The error shrinks as h to this power.
pub type Accuracy = Int where it >= 1

// Returns a stencil for the derivative that's as accurate as these offsets allow, or fails with
// `too_few_points` if that's less than `accuracy`. The order of the offsets doesn't matter.
pub fn Stencil.approximating(
  derivative: Derivative,
  offsets: [List<Int>],
  accuracy: Accuracy,
) -> Stencil fails Problem {
  claim if succeeds { result.is_accurate(derivative, 0, accuracy) }
  claim if succeeds {
    every term in result.terms() { offsets.has(term.offset) }
  }

  for offset in offsets { check_dimensions(derivative.dimensions(), offset.size) }
  if derivative.polynomial.is_zero() { fail :zero_derivative }

  points = Set.of(offsets).keys().sorted()
  prove every point in points { offsets.has(point) }
  best = most_accurate(derivative, points)
  prove every term in best.terms() { offsets.has(term.offset) } by {
    prove term.point()[1..] == term.offset
  }

  best.check_accuracy(derivative, 0, accuracy)
  best
}

// Returns every offset from `low` to `high` on each axis, with both ends included.
pub fn box(low: [Int], high: [Int]) -> List<List<Int>> fails Problem {
  check_dimensions(low.size, high.size)

  // An empty box's other axes may be too long to list.
  for axis in 0..low.size {
    if low[axis] > high[axis] { return [] }
  }

  var offsets: List<List<Int>> = [[]]
  for axis in 0..low.size {
    var longer = List<List<Int>>()
    for start in offsets {
      for coordinate in low[axis]..=high[axis] { longer.push(start + [coordinate]) }
    }

    offsets = longer
  }

  offsets
}

// Each order of derivative needs its own power of h, so each gets its own weights.
fn most_accurate(derivative: Derivative, points: [List<Int>]) -> Stencil {
  claim every key, _ in result.polynomial.numerators { points.has(key[1..]) }

  var terms = List<Term>()
  for order, monomials in derivative.polynomial.monomials()
      .group_by(monomial => monomial.exponents.sum()) {
    invariant every term in terms { points.has(term.offset) }

    weights = interpolation.weights(points, Polynomial.of(derivative.dimensions(), monomials))
    for at, weight in weights {
      terms.push(Term { offset: points[at], weight, over_h: order })
    }
  }

  from_terms(derivative.dimensions(), terms)
}

// Whatever derived a stencil, it's the analysis that decides whether it's good enough.
fn Stencil.check_accuracy(self, derivative: Derivative, h_power: Int, wanted: Int) fails Problem {
  claim if succeeds { @is_accurate(derivative, h_power, wanted) }
  claim if succeeds { @has_only(h_power, derivative, h_power + wanted) }

  if @is_zero() { fail :too_few_points(Shortfall { wanted, best: none }) }

  analysis = @analyze()
  if analysis.derivative != derivative or analysis.h_power != h_power {
    fail :too_few_points(Shortfall { wanted, best: none })
  }

  prove every orders: List<Int> {
    analysis.derivative.coefficient(orders) == derivative.coefficient(orders)
  }

  if analysis.accuracy() is some(best) and best < wanted {
    fail :too_few_points(Shortfall { wanted, best })
  }
}

// Whether `analyze` reports this derivative, with this accuracy or better.
pub spec fn Stencil.is_accurate(self, derivative: Derivative, h_power: Int, accuracy: Int) -> Bool {
  @analyze() returns analysis
    and analysis.derivative == derivative
    and analysis.h_power == h_power
    and if analysis.error is some(error) { error.order >= accuracy }
}
