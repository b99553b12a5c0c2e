// Applying a stencil to a grid. This is how the files that do it fit together.
//
// First the exact stencil is turned into a plan, which doesn't depend on the samples
// (prepared.stet):
// - Each axis is a *ring* if it wraps, and otherwise a *segment*, whose ends may have walls
//   (conditions.stet).
// - An axis is cut into *zones*. Each point that's near an end is one, and all the other points
//   make one more. A *part* is a box with one zone from every axis, so all of its points can use
//   the same one-sided version of the stencil (zones.stet).
// - That version's weights are placed on the grid's own samples and on the walls. A *tap* is one of
//   those samples' indexes, with its rounded weight. A *sweep* is a part and its taps (sweep.stet).
// - A *pass* is a sweep, with the exact weights that are needed if a wall's number changes or a sum
//   overflows. A *plan* has a pass for each part (plan.stet).
//
// Running the plan starts each point at what the walls add. Then each sweep moves its taps over its
// part, and its pass mends any sum that overflowed (overflow.stet). The matrix lists the same taps
// for each point (matrix.stet). Without edges, a plan is just one pass over the interior.
//
// A ring is a single zone, so a sweep has to take its taps round it (ring.stet). A *lap* is a run
// of indexes that goes round once. A tap's *seam* is where it comes round to the start of its lap,
// and the seams cut the ring into *stretches*, along which every tap moves straight.

part of stencil

// Applies the stencil at each point whose samples are all in the grid. Points keep their
// coordinates, so a central difference on the points 0 to 9 gives a grid of the points 1 to 8.
pub fn Stencil.apply<T: Scalar>(self, grid: Grid<T>, spacing: T) -> Grid<T> fails Problem {
  check_dimensions(@dimensions(), grid.region.spans.size)
  h = exact_spacing(spacing)

  region = @interior(grid.region)
  if region.is_empty() { return Grid { region, values: [] } }

  weights = @weights_at(h).map(((offset, weight)) => {
    sampled = polynomial.moved(region.first(), offset)
    (grid.region.index_of(sampled) else panic("the stencil fits"), Frozen.of(weight))
  })

  Plan.without_edges(region, Pass<T>.new(region, region, weights)).run(grid, region)
}

// Applies the stencil at every point of the grid, using its one-sided versions near the edges. It
// fails with `too_few_points` if the grid is too small for those to keep the accuracy, or the
// edge order if that's higher. Conditions, one for each axis, add samples outside the grid, which
// count as room. For more than one grid, `prepare` derives the versions just once.
pub fn Stencil.apply_with_edges<T: Scalar>(
  self,
  grid: Grid<T>,
  spacing: T,
  edge_order: Accuracy = 1,
  conditions: [Condition<T>]? = none,
) -> Grid<T> fails Problem {
  claim if @prepare(grid.shape(), spacing, edge_order, conditions) returns prepared {
    succeeds and prepared.apply(grid) returns applied and identical(result, applied)
  } else {
    fails
  }

  @prepare(grid.shape(), spacing, edge_order, conditions).apply(grid)
}

// Returns the points at which the stencil reads only inside the region.
fn Stencil.interior(self, region: Region) -> Region fails Problem {
  Region {
    spans: List.filled_by(region.spans.size, axis => {
      (lowest, highest) = @reach(axis)
      region.spans[axis].centers(lowest, highest)
    }),
  }
}

// Returns the lowest and the highest step along the axis.
fn Stencil.reach(self, axis: Int) -> (Int, Int) {
  steps = @terms().map(term => term.offset[axis]).sorted()
  if steps.is_empty() { (0, 0) } else { (steps[0], steps[steps.size - 1]) }
}
