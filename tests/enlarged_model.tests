// A slow, plain version of applying with edges. It builds the enlarged grid sample by sample, and
// gives each point the version for its own room there.

import stencil { Condition, Fraction, Grid, Room, Side, Stencil, box }
import ./helpers { extent, shortfall_of }
import ./model

// This is the spacing that `model.value_at` uses.
const h: Fraction = "2/3"

// Expects the model's answer or its refusal. With conditions, the grid has to start at the origin.
pub fn expect_own_versions(
  subject: Stencil,
  grid: Grid<Fraction>,
  order: Int,
  conditions: [Condition<Fraction>]? = none,
) {
  (lowest, highest) = extent(subject)
  var enlarged = copy grid
  if conditions is some(each_axis) {
    for axis, condition in each_axis {
      enlarged = extended(enlarged, axis, condition, max(-lowest[axis], highest[axis]))
    }
  }

  first = grid.first()
  points = box(first, List.filled_by(first.size, axis => first[axis] + grid.shape()[axis] - 1))
  applied = subject.apply_with_edges(grid, h, order, conditions) catch :too_few_points(shortfall) {
    refusals = points.filter_map(point => shortfall_of(subject, rooms_in(enlarged, point), order))
    is_higher = order > (subject.analyze().accuracy() else order)
    expect shortfall
      == if is_higher { refusals.min_by(refusal => refusal.best else 0) } else { refusals.first() }
    return
  }

  expect applied.first() == grid.first() and applied.shape() == grid.shape()
  for point in points {
    version = subject.one_sided(rooms_in(enlarged, point), order)
    expect applied.get(point) == model.value_at(version.terms(), enlarged, point)
  }
}

fn rooms_in(grid: Grid<Fraction>, point: [Int]) -> List<Room> {
  List.filled_by(point.size, axis => {
    before = point[axis] - grid.first()[axis]
    Room { before, after: grid.shape()[axis] - 1 - before }
  })
}

// Adds the layers that a condition gives an axis. A ring gets as many as the stencil can reach.
fn extended(
  grid: Grid<Fraction>,
  axis: Int,
  condition: Condition<Fraction>,
  reach: Int,
) -> Grid<Fraction> {
  n = grid.shape()[axis]
  (below, above) = match condition {
    :wrap => (reach, reach)
    :sides(low, high) => (layers(low, n), layers(high, n))
  }

  var first = grid.first(), shape = grid.shape()
  first[axis] = -below
  shape[axis] += below + above
  larger = Grid.sampled(shape, at => {
    point = List.filled_by(at.size, other => first[other] + at[other])
    sample_of(List.filled_by(n, i => sample_at(grid, point, axis, i)), point[axis], condition)
  })

  Stencil.identity(first.size).shift(first.map(step => -step)).apply(larger, "1")
}

fn layers(side: Side<Fraction>, n: Int) -> Int {
  match side {
    :free => 0
    :value(_) => 1
    :slope(_) => n - 1
  }
}

fn sample_at(grid: Grid<Fraction>, point: [Int], axis: Int, i: Int) -> Fraction {
  var moved = copy point
  moved[axis] = i
  grid.get(moved) else panic("the earlier axes have been extended")
}

// Returns f[i] on a line, as the table of conditions in README.md gives it.
fn sample_of(f: [Fraction], i: Int, condition: Condition<Fraction>) -> Fraction {
  n = f.size
  if 0 <= i < n { return f[i] }

  :sides(low, high) = condition else return sample_of(f, if i < 0 { i + n } else { i - n }, :wrap)
  k = if i < 0 { -i } else { i - (n - 1) }
  match if i < 0 { low } else { high } {
    :free => panic("a free side adds nothing")
    :value(v) => v
    :slope(g) if i < 0 => f[k].sub(Fraction(2 * k).mul(h).mul(g))
    :slope(g) => f[n - 1 - k].add(Fraction(2 * k).mul(h).mul(g))
  }
}
