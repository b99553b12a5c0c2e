import stencil { Fraction, Grid, Shortfall, Stencil, box }
import ./helpers {
  Axis, Drawn, EdgeOrder, Near, Piece, Point, backward, curvature, cut, exact, extent, forward,
  laplacian, lax_wendroff, most_dimensions, noise, rounded, shape_for, slope, smoother,
}
import ./enlarged_model { expect_own_versions }
import ./model

type Length = Int where 0 <= it <= 12

// A roomy grid would be slow in many dimensions, so there a stencil fits only a few times.
type Fits = Int where 1 <= it <= 3

test "points keep their coordinates" {
  cubes = Grid.sampled([5], point => Fraction(point[0].pow(3), 8))
  bend = curvature().apply(cubes, "1/2")
  expect bend.first() == [1] and bend.shape() == [3] and "{bend.values}" == "[3, 6, 9]"
  expect bend.get([0]) is none and bend.get([1, 1]) is none
}

// The other tests read grids by `get`, and list their points by `box`.
test "the last axis varies fastest" {
  points = box([0, 0, 0], [1, 1, 2])
  labels = points.map(point => F64(100 * point[0] + 10 * point[1] + point[2]))
  expect "{labels}" == "[0, 1, 2, 10, 11, 12, 100, 101, 102, 110, 111, 112]"

  grid = Grid.new([2, 2, 3], labels)
  for at, point in points { expect grid.get(point) == labels[at] }
  expect Grid.sampled([2, 2, 3], at => F64(100 * at[0] + 10 * at[1] + at[2])) == grid
}

test "a bowl of floats has the same Laplacian everywhere" {
  bowl = Grid.sampled([4, 40], point => F64(point[0] * point[0] + 2 * point[1] * point[1]) / 16.0)
  expect laplacian().apply(bowl, 0.25).values == List.filled(2 * 38, 6.0)
}

test "a weight that's too small for a float still counts on large samples" {
  spacing = each(1e160, 1e200)
  valley = Grid<F64>.new([4], [1e300, 0.0, 1e300, 4e300])
  expected = 2e300 / spacing / spacing
  in_turn = forward().apply(backward().apply(valley, spacing), spacing)
  at_once = forward().compose(backward()).apply(valley, spacing)
  with_edges = curvature().apply_with_edges(valley, spacing)
  for value in in_turn.values + at_once.values + with_edges.values {
    expect (value - expected).abs() <= 1e-14 * expected
  }
}

// An exponent of 2, in hundreds, for a spacing or a sample that a float can hold.
type Magnitude = Int where -10 <= it <= 10

test "floats give what fractions give, to rounding, at any scale" (
  drawn: Drawn,
  power: Near,
  spacing_size: Magnitude,
  seed: u64,
) {
  subject = drawn.stencil(each(1, 2)).over_h(power)
  spacing = 0.7 * F64(2.0).powi(100 * spacing_size)
  sample_size = F64(2.0).powi(each(-1000, 0, 1000))
  shape = shape_for(subject, [2, 1])
  samples = noise(shape, seed).values.map(value => rounded(value) * sample_size)

  weights = subject.weights_at(exact(spacing))
  if weights.any(((_, weight)) => weight.to_float() is none) {
    expect subject.apply(Grid.new(shape, samples), spacing) fails :not_finite
    return
  }

  // Each product and each sum may round by a share of its size, or by the smallest float there is.
  largest = exact(samples.map(sample => sample.abs()).max() else 0.0)
  var size = Fraction(0)
  for (_, weight) in weights { size = size.add(weight.abs().mul(largest)) }

  // Sums that could overflow are left to overflow.tests.
  if size.mul("2").to_float() is none { return }
  margin = F64(weights.size + 2) * (F64.epsilon() * rounded(size) + 4.0 * F64.from_bits(1))

  found = subject.apply(Grid.new(shape, samples), spacing).values
  expected = subject.apply(Grid.new(shape, samples.map(exact)), exact(spacing)).values
  expect found.size == expected.size
  for at, value in found { expect (value - rounded(expected[at])).abs() <= margin }
}

test "applying gives the plain sum, wherever its samples exist" (
  drawn: Drawn,
  width: Length,
  height: Length,
  seed: u64,
) {
  subject = drawn.stencil(2)
  if not subject.is_zero() { expect_plain_sums(subject, noise([width, height], seed)) }
}

test "in any number of dimensions, applying gives the plain sum just where its samples exist" (
  drawn: Drawn,
  fits: [Fits; most_dimensions],
  seed: u64,
) {
  subject = drawn.stencil(each(1..=most_dimensions))
  shape = shape_for(subject, fits.map(count => Int(count)))
  if not subject.is_zero() { expect_plain_sums(subject, noise(shape, seed)) }
}

// Tries each point at which the stencil fits, and one more on every side.
fn expect_plain_sums(subject: Stencil, grid: Grid<Fraction>) {
  (applied, terms) = (subject.apply(grid, "2/3"), subject.terms())
  (low, high) = extent(subject)
  last = List.filled_by(low.size, axis => max(grid.shape()[axis] - high[axis], -low[axis]))
  var found = 0
  for point in box(low.map(step => -step - 1), last) {
    expected = model.value_at(terms, grid, point)
    expect applied.get(point) == expected
    if expected is not none { found += 1 }
  }

  expect applied.values.size == found
}

test "applying a lopsided stencil in four dimensions gives the plain sum" {
  subject = Stencil.of([([1, 0, -1, 0], "2"), ([0, -2, 0, 1], "-1/3"), ([0, 0, 1, -1], "5")])
  grid = noise([3, 4, 5, 6], 1)
  applied = subject.apply(grid, "2/3")
  expect applied.shape() == [2, 2, 3, 4]
  for point in box([0, 0, 0, 0], [2, 3, 4, 5]) {
    expect applied.get(point) == model.value_at(subject.terms(), grid, point)
  }
}

test "applying a composed stencil equals applying its parts in turn" (
  first: Drawn,
  second: Drawn,
  width: Length,
  seed: u64,
) {
  expect_same_in_turn(first.stencil(2), second.stencil(2), noise([14 - width, 14], seed))
}

test "in any number of dimensions, applying a composed stencil equals applying its parts" (
  first: Drawn,
  second: Drawn,
  seed: u64,
) {
  dimensions = each(1..=most_dimensions)
  (outer, inner) = (first.stencil(dimensions), second.stencil(dimensions))
  shape = shape_for(inner, shape_for(outer, [2, 1, 2, 1]))
  expect_same_in_turn(outer, inner, noise(shape, seed))
}

fn expect_same_in_turn(outer: Stencil, inner: Stencil, grid: Grid<Fraction>) {
  at_once = outer.compose(inner).apply(grid, "2/3")
  in_turn = outer.apply(inner.apply(grid, "2/3"), "2/3")

  // The zero stencil reads nothing, so it has values at more points than the other part does.
  if outer.is_zero() or inner.is_zero() {
    expect (at_once.values + in_turn.values).all(value => value.is_zero())
  } else {
    expect at_once == in_turn
  }
}

test "with edges, a cubic's Laplacian is exact up to the corners" {
  cubic = Grid.sampled([4, 5], point => F64(point[0].pow(3) + point[0] * point[1].pow(2)))
  expect laplacian().apply_with_edges(cubic, 1.0)
    == Grid.sampled([4, 5], point => F64(8 * point[0]))
}

test "with an edge order, a time step is whole at the edges" {
  ramp = Grid.sampled([5], point => Fraction(point[0]))
  expect "{lax_wendroff().apply_with_edges(ramp, "1", edge_order: 2).values}"
    == "[-1/2, 1/2, 3/2, 5/2, 7/2]"

  squares = Grid.sampled([5], point => Fraction(point[0].pow(2)))
  expect "{smoother().apply_with_edges(squares, "1", edge_order: 3).values}"
    == "[1/2, 3/2, 9/2, 19/2, 33/2]"
}

test "a refused edge order names the best that the whole grid can keep" {
  // The first point lacks room only along the longer axis, where it could keep order 4.
  upwind = forward().along(0, 2).add(backward().along(1, 2))
  grid = noise([3, 5], 1)
  wanted = each(3, 5, Int.max_value())
  expect upwind.apply_with_edges(grid, "1", wanted) fails :too_few_points(shortfall)
    and shortfall == Shortfall { wanted, best: 2 }
  expect upwind.apply_with_edges(grid, "1", edge_order: 2) succeeds
}

test "with edges, each point gets the version for its own room" (
  drawn: Drawn,
  order: EdgeOrder,
  width: Length,
  seed: u64,
) {
  grid = Stencil.identity(2).shift([3, -1]).apply(noise([width, 7], seed), "1")
  expect_own_versions(drawn.stencil(2), grid, each(1, order))
}

test "with edges in any number of dimensions, each point gets the version for its own room" (
  piece: Piece,
  off_center: Axis,
  start: Point,
  seed: u64,
) {
  dimensions = each(1..=most_dimensions)
  subject = piece.off_center_along(off_center, dimensions)
  grid = noise(shape_for(subject, [3, 2, 2, 3]), seed)
  expect_own_versions(
    subject,
    Stencil.identity(dimensions).shift(cut(start, dimensions)).apply(grid, "1"),
    order: 1,
  )
}

test "with edges, each of five axes gets versions for its own reach" {
  rises = [forward(), backward(), slope(), forward().shift([1]), backward().shift([-1])]
  var sum = Stencil.zero(5)
  for axis, rise in rises { sum = sum.add(rise.along(axis, 5)) }

  // This is linear along each axis, so every version gives its exact divergence.
  shape: List<Int> = [2, 3, 3, 4, 4]
  grid = Grid.sampled(shape, at => Fraction(at[0] * at[4] + 2 * at[1] * at[3] + 3 * at[2]))
  expect sum.apply_with_edges(grid, "1")
    == Grid.sampled(shape, at => Fraction(at[0] + at[4] + 2 * (at[1] + at[3]) + 3))
}

test "with edges, a grid that's too small is refused, unless it's empty" {
  expect laplacian().apply_with_edges(noise([9, 3], 1), "1") fails :too_few_points(_)
  expect laplacian().apply_with_edges(noise([9, 0], 1), "1").shape() == [9, 0]
}

test "an empty grid may be any size along its other axes" {
  most = Int.max_value()
  shape = each([0, most, most], [most, 0, most], [most, most, 0])
  empty = Grid<F64>.new(shape, [])
  subject = slope().along(each(0..3), 3)
  expect subject.apply_with_edges(empty, 1.0) == empty
  expect subject.apply(empty, 1.0).values.is_empty()
  expect empty.get([most - 1, most - 1, 0]) is none
}

test "a spacing merges the powers of h" {
  mixed = Stencil.identity(1).over_h(-1).add(forward())
  expect "{mixed.weights_at("1/10")}" == "[([0], -99/10), ([1], 10)]"
  expect mixed.weights_at(each(Fraction(0), Fraction(-1, 10))) fails :bad_spacing
}

test "a bad grid or spacing is refused" {
  expect Grid<F64>.new([], [1.0]) fails :no_dimensions
  expect Grid<F64>.new([2, 2], [1.0]) fails :bad_shape
  expect Grid<F64>.new([-1, -1], [1.0]) fails :bad_shape
  expect Grid.sampled([1 << 31, each(1 << 31, 1 << 33)], _ => 0.0) fails :bad_shape

  grid = Grid<F64>.new([3], [1.0, 2.0, 4.0])
  expect laplacian().apply(grid, 1.0) fails :dimensions_differ(2, 1)
  expect laplacian().apply_with_edges(grid, 1.0) fails :dimensions_differ(2, 1)
  expect slope().apply_with_edges(grid, -1.0) fails :bad_spacing
  expect slope().apply(grid, each(0.0, -1.0, F64.infinity(), 0.0 / 0.0)) fails :bad_spacing
  expect curvature().apply(grid, 1e-200) fails :not_finite
  expect Stencil.identity(1).shift([Int.min_value()]).apply(grid, 1.0) fails :out_of_range
  expect Stencil.of([([Int.min_value() + 1], "1")]).apply(grid, 1.0) fails :out_of_range
  expect Stencil.identity(1).over_h(Int.min_value()).apply(grid, 2.0) fails :out_of_range
}
