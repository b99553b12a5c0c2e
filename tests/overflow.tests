// Samples and weights whose products are too large for a float.

import random
import stencil { Fraction, Grid, Stencil }
import ./common { float_sums }
import ./helpers {
  Drawn, DrawnCondition, Points, conditions_of, curvature, exact, exact_condition, shape_for,
}

fn line(values: [F64]) -> Grid<F64> { Grid.new([values.size], values) }

test "large level samples have no curvature" {
  (sample, spacing) = each((1e303, 1e-3), (1e308, 1.0))
  level = line([sample, sample, sample])
  expect curvature().apply(level, spacing).values == [0.0]
  expect curvature().prepare([3], spacing, 1, [:wrap]).apply(level).values == [0.0, 0.0, 0.0]
  expect curvature().apply_with_edges(line(List.filled(4, sample)), spacing) == line([0.0; 4])
}

test "a wall's number counts exactly in a sum that overflows" {
  bend = curvature().prepare([2], 1e-3, 1, [:sides(:value(1e302), :value(1e302))])
  expect bend.apply(line([1e302, 1e302])).values == [0.0, 0.0]
}

test "a sum that overflows is done again with the samples that come round each ring" {
  subject = Stencil.of([([0, 0, 0], "-2"), ([1, 1, 1], "2"), ([-1, 1, 0], "1")])
  grid = Grid<F64>.new([2, 3, 2], List.filled(11, 1e308) + [5e307])
  var expected = List.filled(12, 1e308)
  expected[2] = 0.0
  expected[3] = 5e307
  expected[11] = F64.infinity()
  expect subject.apply_with_edges(grid, 1.0, 1, [:wrap, :wrap, :wrap]).values == expected
}

test "a curvature is infinite only if it's too large for a float" {
  expect curvature().apply(line([1e308, 1.25e308, 1e308]), 1.0).values[0].is_near(-5e307, 1e293)
  expect curvature().apply(line([1e308, -1e308, 1e308]), 1.0).values == [F64.infinity()]
}

test "samples that aren't finite spread as they do in floats" {
  expect curvature().apply(line([1.0, F64.nan(), 1.0]), 1.0).values[0].is_nan()
  expect curvature().apply(line([1.0, F64.infinity(), 1.0]), 1.0).values == [-F64.infinity()]
  expect curvature().apply(line([F64.infinity(), 1e308, 1.0]), 1.0).values[0].is_nan()
}

// How large the samples are, and how large a spacing makes the weights.
table Scale | sample: F64     | spacing: F64 {
  largest   | F64.max_value() | 1.0
  fine      | 1e303           | 1e-3
  finer     | 1e308           | 1e-30
  both      | 1e150           | 1e-53
  weights   | 1e10            | 1e-100
}

// Most samples are level, so that large products often cancel. A few are tiny.
fn rough(shape: [Int], size: F64, seed: u64) -> Grid<F64> {
  var rng = random.new(seed)
  Grid.sampled(shape, _ => match rng.below(8) {
    0 => size * (2.0 * rng.float() - 1.0)
    1 => F64.from_bits(1)
    else => size
  })
}

fn exact_grid(grid: Grid<F64>) -> Grid<Fraction> { Grid.new(grid.shape(), grid.values.map(exact)) }

// Rounding may cost a share of `size`, which is at least the sum of the products' sizes.
fn expect_to_rounding(found: F64, expected: Fraction, size: Fraction) {
  if found.is_finite() {
    expect exact(found).sub(expected).abs().sub(size.mul(exact(1e-14))).sign() <= 0
  } else {
    expect expected.to_float() is none and found == F64(expected.sign()) * F64.infinity()
  }
}

test "finite samples give the exact answer to rounding, or an infinity if it's too large" (
  drawn: Drawn,
  scale: Scale,
  seed: u64,
) {
  subject = drawn.stencil(each(1, 2, 3)).over_h(1)
  grid = rough(shape_for(subject, [3, 2, 2]), scale.sample, seed)
  var size = Fraction(0)
  for (_, weight) in subject.weights_at(exact(scale.spacing)) {
    size = size.add(weight.abs().mul(exact(scale.sample)))
  }

  expected = subject.apply(exact_grid(grid), exact(scale.spacing)).values
  for at, found in subject.apply(grid, scale.spacing).values {
    expect_to_rounding(found, expected[at], size)
  }
}

test "with edges, finite samples give the answer to rounding, and others spread as in floats" (
  drawn: Drawn,
  conditions: [DrawnCondition; 2],
  sizes: [Points; 2],
  scale: Scale,
  spoiled_at: u8,
  seed: u64,
) {
  dimensions = each(1, 2)
  subject = drawn.stencil(dimensions).over_h(1)
  walls = conditions_of<F64>(conditions[..dimensions])
  shape = List.filled_by(dimensions, axis => Int(sizes[axis]))
  floats = subject.prepare(shape, scale.spacing, 1, walls) catch :too_few_points(_) { return }
  fractions = subject.prepare(shape, exact(scale.spacing), 1, walls.map(exact_condition))

  grid = rough(shape, scale.sample, seed)
  var samples = copy grid.values
  spoiled = each<F64?>(none, F64.nan(), F64.infinity())
  if spoiled is some(sample) { samples[Int(spoiled_at) % samples.size] = sample }

  var bounds = fractions.constants().map(constant => constant.abs())
  for entry in fractions.matrix() {
    bounds[entry.row] = bounds[entry.row].add(entry.weight.abs().mul(exact(scale.sample)))
  }

  plain = float_sums(floats.matrix(), samples, floats.constants())
  var is_spoiled = List.filled(samples.size, false)
  for entry in floats.matrix() {
    if not samples[entry.column].is_finite() { is_spoiled[entry.row] = true }
  }

  expected = fractions.apply(exact_grid(grid)).values
  for at, found in subject.apply_with_edges(
    Grid.new(shape, samples),
    scale.spacing,
    1,
    walls,
  ).values {
    if is_spoiled[at] or plain[at].is_finite() { expect found.bits() == plain[at].bits() }
    if not is_spoiled[at] { expect_to_rounding(found, expected[at], bounds[at]) }
  }
}
