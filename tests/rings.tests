// Wide stencils on axes that wrap. A test that runs too long fails, so these also limit the work.

import random
import stencil { Condition, Fraction, Grid, Stencil }
import ./common { float_sums }
import ./helpers { Axis, float_noise, most_dimensions }

// Returns up to 100 weights that are scattered far along each axis that wraps. They stay within a
// step of the center along the other axes.
fn scattered(conditions: [Condition<F64>], seed: u64) -> Stencil {
  var rng = random.new(seed)
  Stencil.of(List.filled_by(100, _ => {
    offset = conditions.map(axis => if axis is :wrap {
      rng.below(20_001) - 10_000
    } else {
      rng.below(3) - 1
    })

    (offset, Fraction(rng.below(199) - 99))
  }))
}

// Every axis wraps, except that one may have a level mirror at each end.
fn rings_and_mirror(dimensions: Int, mirrored: Axis?) -> List<Condition<F64>> {
  List.filled_by(dimensions, axis => if mirrored == axis {
    Condition<F64>.sides(:slope(0.0), :slope(0.0))
  } else {
    :wrap
  })
}

test "a wide stencil is prepared at once, however many long axes wrap" (
  mirrored: Axis?,
  seed: u64,
) {
  dimensions = each(1..=most_dimensions)
  conditions = rings_and_mirror(dimensions, mirrored)
  shape = List.filled(dimensions, 4000)
  expect scattered(conditions, seed).prepare(shape, 1.0, 1, conditions) succeeds
}

// Any axis may be the mirrored one, and a mirror needs two points.
type MirrorSize = Int where 2 <= it <= 6

test "a wide stencil on rings gives what wrapping the grid by hand gives" (
  mirrored: Axis?,
  sizes: [MirrorSize; most_dimensions],
  seed: u64,
) {
  dimensions = each(1..=most_dimensions)
  conditions = rings_and_mirror(dimensions, mirrored)
  subject = scattered(conditions, seed)
  shape = List.filled_by(dimensions, axis => sizes[axis] * if dimensions < 3 { 3 } else { 1 })

  // Whole numbers add up exactly, in any order.
  var rng = random.new(seed)
  grid = Grid.sampled(shape, _ => F64(rng.below(1000)))
  weights = subject.weights_at("1")
    .map(((offset, weight)) => (offset, weight.to_float() else panic("it's small")))
  by_hand = Grid.sampled(shape, point => {
    var sum = 0.0
    for (offset, weight) in weights {
      source = List.filled_by(dimensions, axis => {
        (i, last) = (point[axis] + offset[axis], shape[axis] - 1)
        if conditions[axis] is :wrap {
          i.floor_mod(last + 1)
        } else {
          last - (last - i.abs()).abs()
        }
      })

      sum += weight * (grid.get(source) else panic("it's in the grid"))
    }

    sum
  })

  expect subject.apply_with_edges(grid, 1.0, 1, conditions) == by_hand
}

test "a wide stencil on rings rounds just as its matrix does" (
  mirrored: Axis?,
  sizes: [MirrorSize; most_dimensions],
  seed: u64,
) {
  dimensions = each(1..=most_dimensions)
  conditions = rings_and_mirror(dimensions, mirrored)
  grid = float_noise(List.filled_by(dimensions, axis => Int(sizes[axis])), seed)
  prepared = scattered(conditions, seed).over_h(1).prepare(grid.shape(), 0.7, 1, conditions)

  sums = float_sums(prepared.matrix(), grid.values, prepared.constants())
  expect sums == prepared.apply(grid).values
}
