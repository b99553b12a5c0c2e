// A stencil that has been prepared for the edges of a grid.

part of stencil

// A stencil and its one-sided versions, ready for any grid of one shape.
pub type Prepared<T: Scalar> {
  pub readonly shape: List<Int>,
  kinds: List<ConditionKind>,
  plan: Plan<T>,
}
  claim @kinds.size == @shape.size
  claim every pass in @plan.passes { pass.sweep.is_in_order() }

// Does all the work of `apply_with_edges` that doesn't depend on the samples, and refuses whatever
// that would for this shape.
pub fn Stencil.prepare<T: Scalar>(
  self,
  shape: [Int],
  spacing: T,
  edge_order: Accuracy = 1,
  conditions: [Condition<T>]? = none,
) -> Prepared<T> fails Problem {
  claim if succeeds { result.shape == shape }
  claim if succeeds and conditions is some(each_axis) {
    each_axis.size == @dimensions() and every condition in each_axis { condition.is_finite() }
  }

  whole = Region.of_shape(shape)
  check_dimensions(@dimensions(), shape.size)
  h = exact_spacing(spacing)
  all_free = List<Condition<T>>.filled(shape.size, :sides(:free, :free))
  given = conditions else all_free
  kinds = kinds_of(shape, given)
  numbers = wall_numbers(given)
  axes = @axes(whole, kinds)
  passes = @passes<T>(whole, axes, h, edge_order)
  plan = Plan { whole, rings: rings_of(axes), from_walls: from_walls(passes, numbers), passes }
  Prepared { shape, kinds, plan }
}

// Makes a pass for each part of the grid, from the version that suits its room.
fn Stencil.passes<T: Scalar>(
  self,
  whole: Region,
  axes: [Axis],
  h: Fraction,
  edge_order: Accuracy,
) -> List<Pass<T>> fails Problem {
  claim if succeeds {
    every pass in result { pass.sweep.is_in_order() }
  }

  if whole.is_empty() { return [] }

  parts = @parts(axes, edge_order)
  var pool = WeightPool {}
  List.filled_by(parts.count(), index => {
    (part, rooms) = parts.get(index)
    placed = @one_sided(rooms, edge_order).placed_at(part.first(), axes, h)
    Pass<T>.new(part, whole, pool.share(placed.taps()), placed.on_walls)
  })
}

// The versions have most of their weights in common, and sharing them saves most of the memory.
type WeightPool { known: Map<Fraction, Frozen<Fraction>> = Map() }

fn WeightPool.share(edit self, taps: [(Int, Fraction)]) -> List<(Int, Frozen<Fraction>)> {
  claim result.size == taps.size and every at, tap in result { tap.0 == taps[at].0 }

  taps.map(((index, weight)) => (index, @known.get_or_insert_by(weight, () => Frozen.of(weight))))
}

// Gives what `apply_with_edges` gives. The grid may start at any point, and keeps its coordinates.
pub fn Prepared.apply(self, grid: Grid<T>) -> Grid<T> fails Problem {
  claim fails == (grid.shape() != @shape)
  claim if succeeds {
    result.first() == grid.first() and result.shape() == grid.shape()
  }

  if grid.shape() != @shape { fail :shapes_differ(@shape, grid.shape()) }
  @plan.run(grid, grid.region)
}

// Gives the walls new values and slopes, without deriving any version again. Each side has to keep
// its kind of condition. A change that's refused changes nothing.
pub fn Prepared.set_conditions(edit self, conditions: [Condition<T>]) fails Problem {
  claim if fails { identical(self, old self) }
  claim if succeeds {
    conditions.size == @shape.size and every condition in conditions { condition.is_finite() }
  }

  // The matrix is made from what's left alone.
  claim identical(self, Prepared {
    ..old self,
    plan: Plan { ..old @plan, from_walls: @plan.from_walls },
  })

  kinds = kinds_of(@shape, conditions)
  for axis, kind in kinds {
    if kind != @kinds[axis] { fail :condition_differs(axis) }
  }

  prove kinds == @kinds
  @plan.from_walls = from_walls(@plan.passes, wall_numbers(conditions))
}
