// Applying a stencil to a grid of samples.

part of stencil

// Holds a value at each point of a box. In `values`, the last axis varies fastest.
pub type Grid<T: Scalar> { region: Region, pub readonly values: List<T> }

pub Grid is Equal

// `shape` is the number of points along each axis. The first point is the origin.
pub fn Grid.new(shape: [Int], take values: List<T>) -> Grid<T> fails Problem {
  region = Region.of_shape(shape)
  if values.size != region.count() { fail :bad_shape }
  Grid { region, values }
}

pub fn Grid.sampled(shape: [Int], value_at: fn([Int]) -> T) -> Grid<T> fails Problem {
  region = Region.of_shape(shape)
  Grid { values: List.filled_by(region.count(), index => value_at(region.point_at(index))), region }
}

pub fn Grid.shape(self) -> List<Int> { @region.spans.map(span => span.size()) }

// Returns the coordinates of the first point.
pub fn Grid.first(self) -> List<Int> { @region.first() }

// Returns none if the point isn't in the grid.
pub fn Grid.get(self, point: [Int]) -> T? { @values[try @region.index_of(point)] }

// Applies the stencil at each point whose samples are all in the grid. Points keep their
// coordinates, so a central difference on the points 0 to 9 gives a grid of the points 1 to 8.
pub fn Stencil.apply<T: Scalar>(self, grid: Grid<T>, spacing: T) -> Grid<T> fails Problem {
  check_dimensions(@dimensions(), grid.region.spans.size)
  h = exact_spacing(spacing)

  region = @interior(grid.region)
  var output = Grid { region, values: List.filled(region.count(), T.zero()) }
  if not region.is_empty() {
    weights = @weights_at(h).map(((offset, weight)) => {
      sampled = polynomial.moved(region.first(), offset)
      (grid.region.index_of(sampled) else panic("the stencil fits"), weight)
    })

    pass = Pass<T>.new(region, region, weights)
    pass.sweep.run([], grid, edit output)
    if pass.has_large_weight or has_large(grid.values) { pass.mend("0", [], grid, edit output) }
  }

  output
}

// Applies the stencil at every point of the grid, using its one-sided versions near the edges. It
// fails with `too_few_points` if the grid is too small for those to keep the accuracy, or the
// edge order if that's higher. Conditions, one for each axis, add samples outside the grid, which
// count as room. For more than one grid, `prepare` derives the versions just once.
pub fn Stencil.apply_with_edges<T: Scalar>(
  self,
  grid: Grid<T>,
  spacing: T,
  edge_order: Accuracy = 1,
  conditions: [Condition<T>]? = none,
) -> Grid<T> fails Problem {
  claim if @prepare(grid.shape(), spacing, edge_order, conditions) returns prepared {
    succeeds and prepared.apply(grid) returns applied and identical(result, applied)
  } else {
    fails
  }

  @prepare(grid.shape(), spacing, edge_order, conditions).apply(grid)
}

// A stencil and its one-sided versions, ready for any grid of one shape.
pub type Prepared<T: Scalar> {
  pub readonly shape: List<Int>,
  whole: Region,
  axes: List<Axis>,
  rings: List<Ring>,
  passes: List<Pass<T>>,
  // For each pass, what the walls add to every one of its points.
  from_walls: List<Constant<T>>,
}
  claim @axes.size == @shape.size
  claim every pass in @passes { pass.sweep.is_in_order() }

// Does all the work of `apply_with_edges` that doesn't depend on the samples, and refuses whatever
// that would for this shape.
pub fn Stencil.prepare<T: Scalar>(
  self,
  shape: [Int],
  spacing: T,
  edge_order: Accuracy = 1,
  conditions: [Condition<T>]? = none,
) -> Prepared<T> fails Problem {
  claim if succeeds { result.shape == shape }
  claim if succeeds and conditions is some(each_axis) {
    each_axis.size == @dimensions() and every condition in each_axis { condition.is_finite() }
  }

  whole = Region.of_shape(shape)
  check_dimensions(@dimensions(), shape.size)
  h = exact_spacing(spacing)
  all_free = List<Condition<T>>.filled(shape.size, :sides(:free, :free))
  given = conditions else all_free
  axes = axes_of(shape, given)
  numbers = wall_numbers(given)
  passes = @passes<T>(whole, axes, h, edge_order)
  rings = @rings(axes)
  Prepared { shape, whole, axes, rings, from_walls: from_walls(passes, numbers), passes }
}

fn Stencil.passes<T: Scalar>(
  self,
  whole: Region,
  axes: [Axis],
  h: Fraction,
  edge_order: Accuracy,
) -> List<Pass<T>> fails Problem {
  claim if succeeds {
    every pass in result { pass.sweep.is_in_order() }
  }

  if whole.is_empty() { return [] }

  zones = List.filled_by(@dimensions(), axis => @zones(axis, axes[axis]))
  @check_zones(zones, edge_order)
  choices = Region.of_shape(zones.map(along_axis => along_axis.size))
  var distinct = Map<Fraction, Frozen<Fraction>>()
  List.filled_by(choices.count(), index => {
    choice = choices.point_at(index)
    chosen = List.filled_by(zones.size, axis => zones[axis][choice[axis]])
    part = Region { spans: chosen.map(zone => zone.span) }
    version = @one_sided(chosen.map(zone => zone.room), edge_order)

    var placed = Placed {}
    point = part.first()
    for (offset, weight) in version.weights_at(h) { placed.add(weight, point, offset, axes, h) }
    var pass = Pass<T>.new(part, whole, placed.taps(), placed.on_walls)

    // The versions have most of their weights in common, and sharing them saves most of the memory.
    pass.exact_weights =
      pass.exact_weights.map(weight => distinct.get_or_insert(weight.value, copy weight))
    pass
  })
}

// Gives what `apply_with_edges` gives. The grid may start at any point, and keeps its coordinates.
pub fn Prepared.apply(self, grid: Grid<T>) -> Grid<T> fails Problem {
  claim fails == (grid.shape() != @shape)
  claim if succeeds {
    result.first() == grid.first() and result.shape() == grid.shape()
  }

  if grid.shape() != @shape { fail :shapes_differ(@shape, grid.shape()) }

  var output = Grid { region: grid.region, values: @constants() }
  has_large_sample = has_large(grid.values)
  for at, pass in @passes {
    pass.sweep.run(@rings, grid, edit output)
    if has_large_sample or pass.has_large_weight {
      pass.mend(@from_walls[at].exact, @rings, grid, edit output)
    }
  }

  output
}

// Gives the walls new values and slopes, without deriving any version again. Each side has to keep
// its kind of condition. A change that's refused changes nothing.
pub fn Prepared.set_conditions(edit self, conditions: [Condition<T>]) fails Problem {
  claim if fails { identical(self, old self) }
  claim if succeeds {
    conditions.size == @shape.size and every condition in conditions { condition.is_finite() }
  }

  // The matrix is made from what's left alone.
  claim identical(self, Prepared { ..old self, from_walls: @from_walls })

  axes = axes_of(@shape, conditions)
  for axis, along in axes {
    if along != @axes[axis] { fail :condition_differs(axis) }
  }

  prove axes == @axes
  @from_walls = from_walls(@passes, wall_numbers(conditions))
}

// A span of an axis that can share one pass, and the room at its first point.
data Zone { span: Span, room: Room }

// An axis that wraps has the same room everywhere, so it's one zone.
fn Stencil.zones(self, axis: Int, along: Axis) -> List<Zone> {
  starts = if along.low is :wrap { [0].list() } else { @starts_between_edges(axis, along.size) }
  spans_from(starts, along.size).map(span => Zone { span, room: along.room_at(span.start) })
}

// Each span ends where the next one starts, and the last at `end`.
fn spans_from(starts: [Int], end: Int) -> List<Span> {
  List.filled_by(starts.size, at => Span { start: starts[at], end: starts.get(at + 1) else end })
}

// Each point near an edge is a zone of its own, and all those between make up one more.
fn Stencil.starts_between_edges(self, axis: Int, size: Int) -> List<Int> {
  (lowest, highest) = @reach(axis)
  var starts = List<Int>(), start = 0
  while start < size {
    starts.push(start)
    inside = Room { before: start, after: size - start - 1 }
    start = if inside.has(lowest) and inside.has(highest) {
      size - max(highest, 0)
    } else {
      start + 1
    }
  }

  starts
}

// A caller whose edge order is refused may ask for `best` instead, so every zone has to be able to
// keep that. The stencil's own accuracy can't be lowered, and is left for `one_sided` to refuse.
fn Stencil.check_zones(self, zones: [List<Zone>], edge_order: Accuracy) fails Problem {
  if edge_order == 1 or @is_zero() { return }

  analysis = @analyze()
  if analysis.accuracy() is some(accuracy) and edge_order > accuracy {
    rooms = zones.map(along_axis => along_axis.map(zone => zone.room))
    @check_rooms(rooms, analysis.h_power, edge_order)
  }
}

// Returns the points at which the stencil reads only inside the region.
fn Stencil.interior(self, region: Region) -> Region fails Problem {
  Region {
    spans: List.filled_by(region.spans.size, axis => {
      (lowest, highest) = @reach(axis)
      region.spans[axis].centers(lowest, highest)
    }),
  }
}

// Returns the lowest and the highest step along the axis.
fn Stencil.reach(self, axis: Int) -> (Int, Int) {
  steps = @terms().map(term => term.offset[axis]).sorted()
  if steps.is_empty() { (0, 0) } else { (steps[0], steps[steps.size - 1]) }
}

// What a version comes to on one part of an output.
type Pass<T: Scalar> {
  sweep: Sweep<T>,
  // The taps' weights before they were rounded.
  exact_weights: List<Frozen<Fraction>>,
  has_large_weight: Bool,
  // The weight on each wall's number, which is the same at all of the part's points.
  on_walls: Map<Wall, Fraction>,
}

// The part mustn't be empty.
fn Pass.new(
  part: Region,
  output: Region,
  weights: [(Int, Fraction)],
  take on_walls: Map<Wall, Fraction> = Map(),
) -> Pass<T> fails Problem {
  claim if succeeds {
    result.sweep.taps.size == weights.size
      and every at, tap in result.sweep.taps { tap.0 == weights[at].0 }
  }

  taps = weights.map(
    ((index, weight)) => (index, Weight<T>.rounded(weight) else fail Problem.not_finite)
  )

  first = output.index_of(part.first()) else panic("the part is in the output")
  Pass {
    exact_weights: weights.map(((_, weight)) => Frozen.of(weight)),
    has_large_weight: taps.any(((_, weight)) => weight.is_large()),
    sweep: Sweep { part, first, taps },
    on_walls,
  }
}

data Constant<T: Scalar> { exact: Fraction, rounded: T }

// Each sum is rounded only once, so it counts in full even if a weight wouldn't fit in a float.
fn from_walls<T: Scalar>(passes: [Pass<T>], numbers: Map<Wall, Fraction>) -> List<Constant<T>>
    fails Problem {
  passes.map(pass => {
    var sum = Fraction(0)
    for wall, weight in pass.on_walls { sum = sum.add(weight.mul(numbers[wall])) }
    Constant { rounded: T.nearest(sum) else fail Problem.not_finite, exact: sum }
  })
}
