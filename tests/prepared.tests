import stencil { Fraction, Grid, Shortfall, Stencil }
import ./helpers {
  Drawn, EdgeOrder, Point, PointsOrNone, curvature, cut, laplacian, lax_wendroff, moved_to, noise,
  slope,
}

test "a prepared step can be taken again on its own answer" {
  mean = Stencil.of([([-1, 0], "1/4"), ([1, 0], "1/4"), ([0, -1], "1/4"), ([0, 1], "1/4")])
  step = mean.prepare([3, 3], spacing: Fraction(1), edge_order: 3)
  once = step.apply(bowl(0))
  expect once == bowl(1)
  expect step.apply(once) == bowl(2)
}

fn bowl(depth: Int) -> Grid<Fraction> {
  Grid.sampled([3, 3], at => Fraction(at[0].pow(2) + at[1].pow(2) + depth))
}

test "a prepared Lax-Wendroff step moves a ramp by half a cell each time" {
  var profile = Grid<F64>.new([5], [0.0, 1.0, 2.0, 3.0, 4.0])
  step = lax_wendroff().prepare(profile.shape(), spacing: 1.0, edge_order: 2)
  for _ in 0..4 { profile = step.apply(profile) }
  expect "{profile.values}" == "[-2, -1, 0, 1, 2]"
}

test "one grid leaves nothing behind for the next, even if it's refused" {
  bend = curvature().prepare([5], spacing: 1.0)
  expect "{bend.apply(Grid<F64>.new([5], [0.0, 1.0, 8.0, 27.0, 64.0])).values}"
    == "[0, 6, 12, 18, 24]"
  expect bend.apply(Grid.sampled([6], _ => 1.0)) fails :shapes_differ([5], [6])
  expect "{bend.apply(Grid<F64>.new([5], [0.0, 1.0, 4.0, 9.0, 16.0])).values}" == "[2, 2, 2, 2, 2]"
}

test "a grid of another shape is refused, with both shapes" {
  prepared = laplacian().prepare([4, 6], spacing: 1.0)
  shapes: List<List<Int>> = [[6, 4], [24], [4, 6, 1], [4, 0]]
  for shape in shapes {
    expect prepared.apply(Grid.sampled(shape, _ => 1.0)) fails problem
      and "{problem}" == "expected a grid of shape [4, 6], but found {shape}"
  }
}

test "preparing refuses a bad shape or spacing, too few points and a weight that's too large" {
  expect curvature().prepare([3], 1.0) fails :too_few_points(Shortfall { wanted: 2, best: some(1) })
  expect curvature().prepare([5], 1.0, edge_order: 4) fails :too_few_points(Shortfall {
    wanted: 4,
    best: some(3),
  })

  expect laplacian()
    .prepare([4, each(0, 6)], each(0.0, -1.0, F64.infinity(), 0.0 / 0.0)) fails :bad_spacing
  expect laplacian().prepare([4, 6], Fraction(0)) fails :bad_spacing
  expect laplacian().prepare([24], 1.0) fails :dimensions_differ(2, 1)
  expect laplacian().prepare([], 1.0) fails :no_dimensions
  expect laplacian().prepare([1 << 40, each(-1, 1 << 40)], 1.0) fails :bad_shape

  // At this spacing, only the edge versions have a weight that's too large for a float.
  expect curvature().apply(Grid.sampled([5], _ => 0.0), 1.5e-154) succeeds
  expect curvature().prepare([5], 1.5e-154) fails :not_finite
}

test "preparing costs nothing for the points between the edges" {
  expect laplacian().prepare([1 << 20, 1 << 20], 1.0).shape == [1 << 20, 1 << 20]
}

test "an empty shape needs no versions, and is still a shape" {
  prepared = laplacian().prepare([Int.max_value(), 0], 1.0, edge_order: 9)
  empty = Grid<F64>.new([Int.max_value(), 0], [])
  expect prepared.apply(empty) == empty
  expect prepared.apply(Grid<F64>.new([0, 0], [])) fails :shapes_differ(_, _)
}

test "a grid keeps its coordinates, however far it is from the origin" {
  start = each(-7, Int.min_value() + 1, Int.max_value() - 5)
  squares = moved_to([start], Grid.sampled([5], at => F64(at[0].pow(2))))
  rise = slope().prepare([5], 1.0).apply(squares)
  expect rise.first() == [start] and "{rise.values}" == "[0, 2, 4, 6, 8]"
}

test "each use of a prepared stencil gives what applying with edges gives, to the last bit" (
  drawn: Drawn,
  order: EdgeOrder,
  sizes: [PointsOrNone; 2],
  start: Point,
  seed: u64,
) {
  dimensions = each(1, 2)
  subject = drawn.stencil(dimensions)
  shape = List.filled_by(dimensions, axis => Int(sizes[axis]))
  samples = noise(shape, seed).values.map(value => value.to_float() else panic("it's small"))
  var grid = moved_to(cut(start, dimensions), Grid.new(shape, samples))

  prepared = subject.prepare(shape, 0.7, order) catch problem {
    expect subject.apply_with_edges(grid, 0.7, order) fails same and same == problem
    return
  }

  for _ in 0..3 {
    expected = subject.apply_with_edges(grid, 0.7, order)
    grid = prepared.apply(grid)
    expect grid.first() == cut(start, dimensions) and grid.shape() == shape
    expect grid.values.map(value => value.bits()) == expected.values.map(value => value.bits())
  }
}
