// Applying a stencil to a grid.

part of stencil

// Applies the stencil at each point whose samples are all in the grid. Points keep their
// coordinates, so a central difference on the points 0 to 9 gives a grid of the points 1 to 8.
pub fn Stencil.apply<T: Scalar>(self, grid: Grid<T>, spacing: T) -> Grid<T> fails Problem {
  check_dimensions(@dimensions(), grid.region.spans.size)
  h = exact_spacing(spacing)

  region = @interior(grid.region)
  if region.is_empty() { return Grid { region, values: [] } }

  weights = @weights_at(h).map(((offset, weight)) => {
    sampled = polynomial.moved(region.first(), offset)
    (grid.region.index_of(sampled) else panic("the stencil fits"), Frozen.of(weight))
  })

  Plan.without_edges(region, Pass<T>.new(region, region, weights)).run(grid, region)
}

// Applies the stencil at every point of the grid, using its one-sided versions near the edges. It
// fails with `too_few_points` if the grid is too small for those to keep the accuracy, or the
// edge order if that's higher. Conditions, one for each axis, add samples outside the grid, which
// count as room. For more than one grid, `prepare` derives the versions just once.
pub fn Stencil.apply_with_edges<T: Scalar>(
  self,
  grid: Grid<T>,
  spacing: T,
  edge_order: Accuracy = 1,
  conditions: [Condition<T>]? = none,
) -> Grid<T> fails Problem {
  claim if @prepare(grid.shape(), spacing, edge_order, conditions) returns prepared {
    succeeds and prepared.apply(grid) returns applied and identical(result, applied)
  } else {
    fails
  }

  @prepare(grid.shape(), spacing, edge_order, conditions).apply(grid)
}

// Returns the points at which the stencil reads only inside the region.
fn Stencil.interior(self, region: Region) -> Region fails Problem {
  Region {
    spans: List.filled_by(region.spans.size, axis => {
      (lowest, highest) = @reach(axis)
      region.spans[axis].centers(lowest, highest)
    }),
  }
}

// Returns the lowest and the highest step along the axis.
fn Stencil.reach(self, axis: Int) -> (Int, Int) {
  steps = @terms().map(term => term.offset[axis]).sorted()
  if steps.is_empty() { (0, 0) } else { (steps[0], steps[steps.size - 1]) }
}
