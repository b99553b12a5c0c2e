// What is left to do to a grid, once a stencil's weights have been placed and rounded.

part of stencil

// What a version comes to on one part of an output.
type Pass<T: Scalar> {
  sweep: Sweep<T>,
  // The taps' weights before they were rounded.
  exact_weights: List<Frozen<Fraction>>,
  has_large_weight: Bool,
  // The weight on each wall's number, which is the same at all of the part's points.
  on_walls: Map<Wall, Fraction>,
}

// The part mustn't be empty.
fn Pass.new(
  part: Region,
  output: Region,
  weights: [(Int, Frozen<Fraction>)],
  take on_walls: Map<Wall, Fraction> = Map(),
) -> Pass<T> fails Problem {
  claim if succeeds {
    result.sweep.taps.size == weights.size
      and every at, tap in result.sweep.taps { tap.0 == weights[at].0 }
  }

  taps = weights.map(
    ((index, weight)) => (index, Weight<T>.rounded(weight.value) else fail Problem.not_finite)
  )

  first = output.index_of(part.first()) else panic("the part is in the output")
  Pass {
    exact_weights: weights.map(((_, weight)) => weight),
    has_large_weight: taps.any(((_, weight)) => weight.is_large()),
    sweep: Sweep { part, first, taps },
    on_walls,
  }
}

data Constant<T: Scalar> { exact: Fraction, rounded: T }

// Each sum is rounded only once, so it counts in full even if a weight wouldn't fit in a float.
fn from_walls<T: Scalar>(passes: [Pass<T>], numbers: Map<Wall, Fraction>) -> List<Constant<T>>
    fails Problem {
  passes.map(pass => {
    var sum = Fraction(0)
    for wall, weight in pass.on_walls { sum = sum.add(weight.mul(numbers[wall])) }
    Constant { rounded: T.nearest(sum) else fail Problem.not_finite, exact: sum }
  })
}
