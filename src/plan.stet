// What is left to do to a grid, once a stencil's weights have been placed and rounded.

part of stencil

// Its passes fill in every point of an output, each exactly once.
type Plan<T: Scalar> {
  // The output's points. The plan also suits grids of the same shapes that start elsewhere.
  whole: Region,
  passes: List<Pass<T>>,
  rings: List<Ring> = [],
  // For each pass, what the walls add to every one of its points.
  from_walls: List<Constant<T>>,
}

fn Plan.without_edges(whole: Region, take pass: Pass<T>) -> Plan<T> {
  Plan { whole, passes: [pass], from_walls: [Constant { exact: "0", rounded: T.zero() }] }
}

// Returns a grid of the region's points, which has to have the shape that was planned for. On a
// tiny grid even the call counts, so it's inlined.
inline fn Plan.run(self, input: Grid<T>, take region: Region) -> Grid<T> {
  var output = Grid { region, values: @constants() }
  has_large_sample = has_large(input.values)
  for at, pass in @passes {
    pass.sweep.run(@rings, input, edit output)
    if has_large_sample or pass.has_large_weight {
      pass.mend(@from_walls[at].exact, @rings, input, edit output)
    }
  }

  output
}

// Counting, unlike a search, is done a vector at a time.
simd fn has_large<T: Scalar>(samples: [T]) -> Bool {
  samples.count(sample => sample.is_large()) > 0
}

// Returns what the walls add to each point.
fn Plan.constants(self) -> List<T> {
  var constants = List.filled(@whole.count(), T.zero())
  for at, pass in @passes {
    if not pass.on_walls.is_empty() {
      pass.sweep.part.fill(edit constants, @whole, @from_walls[at].rounded)
    }
  }

  constants
}

// What a version comes to on one part of an output.
type Pass<T: Scalar> {
  sweep: Sweep<T>,
  // The taps' weights before they were rounded.
  exact_weights: List<Frozen<Fraction>>,
  has_large_weight: Bool,
  // The weight on each wall's number, which is the same at all of the part's points.
  on_walls: Map<Wall, Fraction>,
}

// The part mustn't be empty.
fn Pass.new(
  part: Region,
  output: Region,
  weights: [(Int, Frozen<Fraction>)],
  take on_walls: Map<Wall, Fraction> = Map(),
) -> Pass<T> fails Problem {
  claim if succeeds {
    result.sweep.taps.size == weights.size
      and every at, tap in result.sweep.taps { tap.0 == weights[at].0 }
  }

  taps = weights.map(
    ((index, weight)) => (index, Weight<T>.rounded(weight.value) else fail Problem.not_finite)
  )

  first = output.index_of(part.first()) else panic("the part is in the output")
  Pass {
    exact_weights: weights.map(((_, weight)) => weight),
    has_large_weight: taps.any(((_, weight)) => weight.factor.is_large()),
    sweep: Sweep { part, first, taps },
    on_walls,
  }
}

// Sums again, exactly, each of the part's points that may have overflowed.
fn Pass.mend(self, from_walls: Fraction, rings: [Ring], input: Grid<T>, edit output: Grid<T>) {
  suspects = @sweep.points_where(input, output, sum => sum.may_have_overflowed())
  if suspects.is_empty() { return }

  sum = ExactSum.new(from_walls, @exact_weights.map(weight => weight.value))
  for (point, shift) in suspects {
    samples = @sweep.samples_for(point, shift, rings, input)
    if T.rounded_once(sum, samples) is some(value) { output.values[point] = value }
  }
}

// What the walls add to a point. The exact sum is kept in case the point has to be mended.
data Constant<T: Scalar> { exact: Fraction, rounded: T }

// Each sum is rounded only once, so it counts in full even if a weight wouldn't fit in a float.
fn from_walls<T: Scalar>(passes: [Pass<T>], numbers: Map<Wall, Fraction>) -> List<Constant<T>>
    fails Problem {
  passes.map(pass => {
    var sum = Fraction(0)
    for wall, weight in pass.on_walls { sum = sum.add(weight.mul(numbers[wall])) }
    Constant { rounded: T.nearest(sum) else fail Problem.not_finite, exact: sum }
  })
}
