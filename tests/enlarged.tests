// Conditions are tested against a plain model, which builds the enlarged grid sample by sample.

import stencil { Condition, Fraction, Grid, Room, Side, Stencil, box }
import ./helpers {
  Axis, Drawn, DrawnCondition, EdgeOrder, Piece, Point, conditions_of, extent, float_noise,
  most_dimensions, noise, shortfall_of,
}
import ./model

// This is the spacing that `model.value_at` uses.
const h: Fraction = "2/3"

type Points = Int where 1 <= it <= 7
type FewPoints = Int where 1 <= it <= 3

test "each point gets the version for its room in the enlarged grid" (
  drawn: Drawn,
  conditions: [DrawnCondition; 2],
  sizes: [Points; 2],
  order: EdgeOrder,
  seed: u64,
) {
  dimensions = each(1, 2)
  grid = noise(List.filled_by(dimensions, axis => Int(sizes[axis])), seed)
  expect_enlarged(
    drawn.stencil(dimensions),
    grid,
    each(1, order),
    conditions_of(conditions[..dimensions]),
  )
}

// A single piece, off center along only one axis, keeps the number of versions down.
test "so does each point in any number of dimensions" (
  piece: Piece,
  off_center: Axis,
  conditions: [DrawnCondition; most_dimensions],
  sizes: [FewPoints; most_dimensions],
  seed: u64,
) {
  dimensions = each(3..=most_dimensions)
  var offset: Point = [0; most_dimensions]
  offset[off_center] = piece.offset[off_center]
  subject = Drawn { pieces: [Piece { ..piece, offset }, none, none] }.stencil(dimensions)
  grid = noise(List.filled_by(dimensions, axis => Int(sizes[axis])), seed)
  expect_enlarged(subject, grid, 1, conditions_of(conditions[..dimensions]))
}

test "every corner of a box is right, whichever conditions meet there" {
  conditions = List.filled_by(3, axis => {
    (low, high) = (Fraction(10 + axis), Fraction(-20 - axis, 7))
    each(
      Condition<Fraction>.wrap,
      :sides(:value(low), :slope(high)),
      :sides(:slope(low), :value(high)),
      :sides(:free, :slope(high)),
    )
  })

  corners = Stencil.of(
    box([-1, -1, -1], [1, 1, 1]).map(at => (at, Fraction(1, 14 + 9 * at[0] + 3 * at[1] + at[2])))
  )
  expect_enlarged(corners, noise([2, 4, 3], 1), 1, conditions)
}

test "with every side free, conditions change nothing, to the last bit" (
  drawn: Drawn,
  sizes: [Points; 2],
  order: EdgeOrder,
  seed: u64,
) {
  dimensions = each(1, 2)
  subject = drawn.stencil(dimensions)
  shape = List.filled_by(dimensions, axis => Int(sizes[axis]))
  grid = float_noise(shape, seed)
  all_free = List<Condition<F64>>.filled(dimensions, :sides(:free, :free))
  plain = subject.apply_with_edges(grid, 0.7, order) catch problem {
    expect subject.apply_with_edges(grid, 0.7, order, all_free) fails same and same == problem
    return
  }

  expect subject.apply_with_edges(grid, 0.7, order, all_free).values.map(value => value.bits())
    == plain.values.map(value => value.bits())
}

fn expect_enlarged(
  subject: Stencil,
  grid: Grid<Fraction>,
  order: Int,
  conditions: [Condition<Fraction>],
) {
  (lowest, highest) = extent(subject)
  var enlarged = copy grid
  for axis, condition in conditions {
    enlarged = extended(enlarged, axis, condition, max(-lowest[axis], highest[axis]))
  }

  points = box(grid.first(), grid.shape().map(size => size - 1))
  applied = subject.apply_with_edges(grid, h, order, conditions) catch :too_few_points(shortfall) {
    refusals = points.filter_map(point => shortfall_of(subject, rooms_in(enlarged, point), order))
    is_higher = order > (subject.analyze().accuracy() else order)
    expect shortfall
      == if is_higher { refusals.min_by(refusal => refusal.best else 0) } else { refusals.first() }
    return
  }

  expect applied.first() == grid.first() and applied.shape() == grid.shape()
  for point in points {
    version = subject.one_sided(rooms_in(enlarged, point), order)
    expect applied.get(point) == model.value_at(version.terms(), enlarged, point)
  }
}

fn rooms_in(grid: Grid<Fraction>, point: [Int]) -> List<Room> {
  List.filled_by(point.size, axis => {
    before = point[axis] - grid.first()[axis]
    Room { before, after: grid.shape()[axis] - 1 - before }
  })
}

// Adds the layers that a condition gives an axis. A ring gets as many as the stencil can reach.
fn extended(
  grid: Grid<Fraction>,
  axis: Int,
  condition: Condition<Fraction>,
  reach: Int,
) -> Grid<Fraction> {
  n = grid.shape()[axis]
  (below, above) = match condition {
    :wrap => (reach, reach)
    :sides(low, high) => (layers(low, n), layers(high, n))
  }

  var first = grid.first(), shape = grid.shape()
  first[axis] = -below
  shape[axis] += below + above
  larger = Grid.sampled(shape, at => {
    point = List.filled_by(at.size, other => first[other] + at[other])
    sample_of(List.filled_by(n, i => sample_at(grid, point, axis, i)), point[axis], condition)
  })

  Stencil.identity(first.size).shift(first.map(step => -step)).apply(larger, "1")
}

fn layers(side: Side<Fraction>, n: Int) -> Int {
  match side {
    :free => 0
    :value(_) => 1
    :slope(_) => n - 1
  }
}

fn sample_at(grid: Grid<Fraction>, point: [Int], axis: Int, i: Int) -> Fraction {
  var moved = copy point
  moved[axis] = i
  grid.get(moved) else panic("the earlier axes have been extended")
}

// Returns f[i] on a line, as the ticket words it.
fn sample_of(f: [Fraction], i: Int, condition: Condition<Fraction>) -> Fraction {
  n = f.size
  if 0 <= i < n { return f[i] }

  :sides(low, high) = condition else return sample_of(f, if i < 0 { i + n } else { i - n }, :wrap)
  k = if i < 0 { -i } else { i - (n - 1) }
  match if i < 0 { low } else { high } {
    :free => panic("a free side adds nothing")
    :value(v) => v
    :slope(g) if i < 0 => f[k].sub(Fraction(2 * k).mul(h).mul(g))
    :slope(g) => f[n - 1 - k].add(Fraction(2 * k).mul(h).mul(g))
  }
}
