// Stencils for the tests to share, both familiar and generated.

import random
import stencil { Condition, Fraction, Grid, Room, Scalar, Shortfall, Side, Stencil }

pub fn forward() -> Stencil { Stencil.line(0, ["-1", "1"]).over_h(1) }
pub fn backward() -> Stencil { Stencil.line(-1, ["-1", "1"]).over_h(1) }
pub fn slope() -> Stencil { Stencil.line(-1, ["-1/2", "0", "1/2"]).over_h(1) }
pub fn curvature() -> Stencil { Stencil.line(-1, ["1", "-2", "1"]).over_h(2) }
pub fn laplacian() -> Stencil { curvature().along(0, 2).add(curvature().along(1, 2)) }
pub fn smoother() -> Stencil { Stencil.line(-1, ["1/4", "1/2", "1/4"]) }

// A time step that moves a profile by half a cell.
pub fn lax_wendroff() -> Stencil { Stencil.line(-1, ["3/8", "3/4", "-1/8"]) }

pub type EdgeOrder = Int where 1 <= it <= 5
pub type Near = Int where -2 <= it <= 2
pub type Few = Int where 0 <= it <= 2

// How many points a grid has along an axis.
pub type Points = Int where 1 <= it <= 7
pub type PointsOrNone = Int where 0 <= it <= 7
pub type FewPoints = Int where 1 <= it <= 3

// A generated test runs each of its inputs in every number of dimensions up to this one.
pub const most_dimensions = 4

pub type Axis = Int where 0 <= it < most_dimensions

// In fewer dimensions, the last coordinates go unused.
pub type Point = [Near; most_dimensions]

// Random weights would seldom cancel, so each piece is a point that's been differenced a few times.
pub data Piece { offset: Point, thirds: Near, differences: [Axis?; 4], over_h: Few }

// Describes a stencil, for any number of dimensions.
pub data Drawn { pieces: [Piece?; 3] }

pub fn Drawn.stencil(self, dimensions: Int) -> Stencil {
  var sum = Stencil.zero(dimensions)
  for slot in @pieces {
    piece = slot else continue
    var next = Stencil.of([(cut(piece.offset, dimensions), Fraction(piece.thirds, 3))])
    for difference in piece.differences {
      along = (difference else continue) % dimensions
      next = next.sub(next.shift(List.filled_by(dimensions, axis => -Int(axis == along))))
    }

    sum = sum.add(next.over_h(piece.over_h))
  }

  sum
}

// A stencil that's wide on every axis would need thousands of versions. This one is a single piece,
// which is differenced along up to four axes and is off center along only one.
pub fn Piece.off_center_along(self, axis: Axis, dimensions: Int) -> Stencil {
  var offset: Point = [0; most_dimensions]
  offset[axis] = @offset[axis]
  Drawn { pieces: [Piece { ..self, offset }, none, none] }.stencil(dimensions)
}

pub type DrawnSide = free | value(Near) | slope(Near)

// Describes a condition, for either kind of number. It wraps one time in four.
pub data DrawnCondition { wraps: (Bool, Bool), low: DrawnSide, high: DrawnSide }

// Another `change` gives the same kinds of condition, with other numbers.
pub fn conditions_of<T: Scalar>(drawn: [DrawnCondition], change: Int = 0) -> List<Condition<T>> {
  drawn.map(axis => if axis.wraps == (true, true) {
    Condition<T>.wrap
  } else {
    :sides(side_of<T>(axis.low, change), side_of<T>(axis.high, -2 * change))
  })
}

fn side_of<T: Scalar>(drawn: DrawnSide, change: Int) -> Side<T> {
  match drawn {
    :free => :free
    :value(n) => :value(T.nearest(Fraction(7 * n + 1 + change, 3)) else panic("it's small"))
    :slope(n) => :slope(T.nearest(Fraction(3 * n + 1 + change, 7)) else panic("it's small"))
  }
}

pub fn cut(point: Point, dimensions: Int) -> List<Int> {
  List.filled_by(dimensions, axis => Int(point[axis]))
}

// Returns the lowest and the highest offset along each axis.
pub fn extent(subject: Stencil) -> (List<Int>, List<Int>) {
  terms = subject.terms()
  steps = List.filled_by(subject.dimensions(), axis => terms.map(term => term.offset[axis]))
  (steps.map(along => along.min() else 0), steps.map(along => along.max() else 0))
}

// Returns the shape of a grid in which the stencil fits at this many points along each axis.
pub fn shape_for(subject: Stencil, fits: [Int]) -> List<Int> {
  (low, high) = extent(subject)
  List.filled_by(low.size, axis => high[axis] - low[axis] + fits[axis])
}

pub fn noise(shape: [Int], seed: u64) -> Grid<Fraction> {
  var rng = random.new(seed)
  Grid.sampled(shape, _ => Fraction(rng.below(2001) - 1000, rng.below(5) + 1))
}

pub fn float_noise(shape: [Int], seed: u64) -> Grid<F64> {
  Grid.new(shape, noise(shape, seed).values.map(value => value.to_float() else panic("it's small")))
}

// Returns the same samples, with this as their first point.
pub fn moved_to(first: [Int], grid: Grid<F64>) -> Grid<F64> {
  Stencil.identity(first.size).shift(first.map(step => -step)).apply(grid, 1.0)
}

// Returns none if the stencil has a version for the room.
pub fn shortfall_of(subject: Stencil, rooms: [Room], order: Int) -> Shortfall? {
  _ = subject.one_sided(rooms, order) catch :too_few_points(shortfall) { return shortfall }
  none
}

pub fn exact(number: F64) -> Fraction { Fraction.from_float(number) else panic("it's finite") }
pub fn rounded(number: Fraction) -> F64 { number.to_float() else panic("it fits in a float") }

pub fn exact_condition(condition: Condition<F64>) -> Condition<Fraction> {
  :sides(low, high) = condition else return :wrap
  :sides(exact_side(low), exact_side(high))
}

fn exact_side(side: Side<F64>) -> Side<Fraction> {
  match side {
    :free => :free
    :value(number) => :value(exact(number))
    :slope(number) => :slope(exact(number))
  }
}
