// Samples and weights whose products are too large for a float.

import stencil { Grid }
import ./helpers { curvature }

fn line(values: [F64]) -> Grid<F64> { Grid.new([values.size], values) }

test "large level samples have no curvature" {
  (sample, spacing) = each((1e303, 1e-3), (1e308, 1.0))
  level = line([sample, sample, sample])
  expect curvature().apply(level, spacing).values == [0.0]
  expect curvature().prepare([3], spacing, 1, [:wrap]).apply(level).values == [0.0, 0.0, 0.0]
  expect curvature().apply_with_edges(line(List.filled(4, sample)), spacing) == line([0.0; 4])
}

test "a curvature is infinite only if it's too large for a float" {
  expect curvature().apply(line([1e308, 1.25e308, 1e308]), 1.0).values[0].is_near(-5e307, 1e293)
  expect curvature().apply(line([1e308, -1e308, 1e308]), 1.0).values == [F64.infinity()]
}

test "samples that aren't finite spread as they do in floats" {
  expect curvature().apply(line([1.0, F64.nan(), 1.0]), 1.0).values[0].is_nan()
  expect curvature().apply(line([1.0, F64.infinity(), 1.0]), 1.0).values == [-F64.infinity()]
  expect curvature().apply(line([F64.infinity(), 1e308, 1.0]), 1.0).values[0].is_nan()
}
