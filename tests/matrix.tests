import stencil { Entry, Fraction, Grid, Prepared, Scalar, Stencil }
import ./common { exact_sums, float_sums }
import ./helpers {
  Axis, Drawn, DrawnCondition, EdgeOrder, FewPoints, Near, Piece, Points, conditions_of, curvature,
  exact, exact_condition, float_noise, laplacian, most_dimensions, noise, rounded, slope,
}

fn listed<T: Scalar>(prepared: Prepared<T>) -> List<(Int, Int, T)> {
  prepared.matrix().map(entry => (entry.row, entry.column, entry.weight))
}

test "a value goes to the list, and a mirror to both" {
  bend = curvature().prepare([3], 0.5, conditions: [:sides(:value(5.0), :slope(3.0))])
  expect "{listed(bend)}"
    == "[(0, 0, -8), (0, 1, 4), (1, 0, 4), (1, 1, -8), (1, 2, 4), (2, 1, 8), (2, 2, -8)]"
  expect "{bend.constants()}" == "[20, 0, 12]"
}

test "a diagonal tap comes round a ring on its way to a wall" {
  diagonal = Stencil.of([([1, -1], "1"), ([-1, 1], "10")])
  prepared = diagonal.prepare([3, 2], 1.0, 1, [:wrap, :sides(:value(7.0), :slope(1.0))])
  grid = Grid<F64>.new([3, 2], [1.0, 2.0, 3.0, 4.0, 5.0, 6.0])
  expect "{prepared.apply(grid).values}" == "[67, 73, 27, 35, 47, 51]"
  expect "{listed(prepared)}"
    == "[(0, 5, 10), (1, 2, 1), (1, 4, 10), (2, 1, 10), (3, 0, 10), (3, 4, 1), "
      + "(4, 3, 10), (5, 0, 1), (5, 2, 10)]"
  expect "{prepared.constants()}" == "[7, 20, 7, 20, 7, 20]"
}

test "weights that cancel on a sample leave no entry" {
  rise = slope().prepare([2], 1.0, conditions: [:wrap])
  expect rise.matrix().is_empty() and "{rise.constants()}" == "[0, 0]"

  // As floats, these three don't add up to 0.
  tenths = Stencil.line(0, ["0.1", "0.2", "-0.3"]).prepare([1], 1.0, conditions: [:wrap])
  expect tenths.matrix().is_empty()
  expect tenths.apply(Grid<F64>.new([1], [each(1e300, F64.infinity(), 0.0 / 0.0)])).values == [0.0]
}

test "weights are added before they're rounded" {
  nearly = Stencil.line(0, ["1.00000000000000000001", "-1"]).prepare([1], 1.0, conditions: [:wrap])
  expect listed(nearly) == [(0, 0, 1e-20)]

  // Alone, each of these weights is too large for a float, but together they're 0.
  expect curvature().prepare([1], 1e-200, conditions: [:wrap]).matrix().is_empty()

  // Here it's the sum that's too large.
  expect slope().prepare([3], 4e-309, conditions: [:wrap]) succeeds
  expect Stencil.line(-1, ["1/2", "0", "1/2"])
    .over_h(1)
    .prepare([2], 4e-309, 1, [:wrap]) fails :not_finite
}

test "without conditions, the edge rows are the one-sided versions" {
  rise = slope().prepare([3], Fraction(1))
  expect "{listed(rise)}"
    == "[(0, 0, -3/2), (0, 1, 2), (0, 2, -1/2), (1, 0, -1/2), (1, 2, 1/2), "
      + "(2, 0, 1/2), (2, 1, -2), (2, 2, 3/2)]"
  expect "{rise.constants()}" == "[0, 0, 0]"
}

test "an empty grid has no rows, and a zero stencil no entries" {
  empty = laplacian().prepare([Int.max_value(), 0], 1.0)
  expect empty.matrix().is_empty() and empty.constants().is_empty()

  zero = Stencil.zero(1).prepare([2], 1.0, conditions: [:sides(:value(1.0), :slope(1.0))])
  expect zero.matrix().is_empty() and zero.constants() == [0.0, 0.0]
}

test "a weight that's too small for a float is refused, but is exact as a fraction" {
  spacing = each(1e160, 1e200, 1e308)
  expect curvature().prepare([3], spacing, 1, [:wrap]).matrix() fails :weight_too_small

  h = Fraction.from_float(spacing) else panic("it's finite")
  first = curvature().prepare([3], h, 1, [:wrap]).matrix()[0]
  expect first.weight.mul(h).mul(h) == "-2"
}

test "the smallest weights that a float holds in full are kept" {
  divided = Stencil.identity(1).over_h(1)
  expect listed(divided.prepare([1], 4.4e307)) == [(0, 0, 1.0 / 4.4e307)]
  expect listed(divided.over_h(1).prepare([1], F64(2.0).powi(537))) == [(0, 0, F64.from_bits(1))]
  expect divided.over_h(2).prepare([1], 1e308).matrix() fails :weight_too_small
}

test "the matrix and its list give what applying gives, and only the list changes" (
  drawn: Drawn,
  conditions: [DrawnCondition; 2],
  sizes: [Points; 2],
  order: EdgeOrder,
  change: Near,
  seed: u64,
) {
  dimensions = each(1, 2)
  kinds = conditions[..dimensions]
  grid = noise(List.filled_by(dimensions, axis => Int(sizes[axis])), seed)
  var prepared = drawn.stencil(dimensions).prepare(
    grid.shape(),
    Fraction(2, 3),
    each(1, order),
    conditions_of<Fraction>(kinds),
  ) catch :too_few_points(_) {
    return
  }

  entries = prepared.matrix()
  expect_same_as_applying(entries, prepared, grid)

  prepared.set_conditions(conditions_of<Fraction>(kinds, change))
  expect prepared.matrix() == entries
  expect_same_as_applying(entries, prepared, grid)
}

test "in many dimensions, the matrix and its list give what applying gives" (
  piece: Piece,
  off_center: Axis,
  conditions: [DrawnCondition; most_dimensions],
  sizes: [FewPoints; most_dimensions],
  seed: u64,
) {
  dimensions = each(3..=most_dimensions)
  subject = piece.off_center_along(off_center, dimensions)
  grid = noise(List.filled_by(dimensions, axis => sizes[axis] + 1), seed)
  prepared = subject.prepare(
    grid.shape(),
    Fraction(2, 3),
    1,
    conditions_of<Fraction>(conditions[..dimensions]),
  ) catch :too_few_points(_) {
    return
  }

  expect_same_as_applying(prepared.matrix(), prepared, grid)
}

fn expect_same_as_applying(
  entries: [Entry<Fraction>],
  prepared: Prepared<Fraction>,
  grid: Grid<Fraction>,
) {
  places = entries.map(entry => (entry.row, entry.column))
  expect places.is_sorted() and Set.of(places).size == places.size
  expect entries.all(entry => not entry.weight.is_zero())
  expect exact_sums(entries, grid.values, prepared.constants()) == prepared.apply(grid).values
}

test "on floats, the matrix and its list are rounded once, and give what applying gives" (
  drawn: Drawn,
  conditions: [DrawnCondition; 2],
  sizes: [Points; 2],
  order: EdgeOrder,
  seed: u64,
) {
  dimensions = each(1, 2)
  subject = drawn.stencil(dimensions)
  grid = float_noise(List.filled_by(dimensions, axis => Int(sizes[axis])), seed)
  walls = conditions_of<F64>(conditions[..dimensions])
  floats = subject.prepare(grid.shape(), 0.7, order, walls) catch :too_few_points(_) { return }
  fractions = subject.prepare(grid.shape(), exact(0.7), order, walls.map(exact_condition))
  expect listed(floats)
    == listed(fractions).map(((row, column, weight)) => (row, column, rounded(weight)))
  expect floats.constants() == fractions.constants().map(rounded)

  // The sums are made in the same order, so they even round alike.
  expect float_sums(floats.matrix(), grid.values, floats.constants()) == floats.apply(grid).values
}
