// Changing a prepared stencil's values and slopes.

import stencil { Condition, Fraction, Grid, Side }
import ./helpers {
  Drawn, DrawnCondition, EdgeOrder, Near, PointsOrNone, conditions_of, curvature, float_noise,
  laplacian,
}

fn cubes() -> Grid<F64> { Grid<F64>.new([3], [1.0, 8.0, 27.0]) }

test "a wall's value can change between steps, and a copy keeps its own" {
  var bend = curvature().prepare([3], 1.0, conditions: [:sides(:value(0.0), :value(64.0))])
  earlier = copy bend
  bend.set_conditions([:sides(:value(10.0), :value(64.0))])
  expect "{bend.apply(cubes()).values}" == "[16, 12, 18]"
  expect "{earlier.apply(cubes()).values}" == "[6, 12, 18]"
}

test "a change that's refused changes nothing" {
  var bend = curvature().prepare([3], 1.0, conditions: [:sides(:value(0.0), :slope(18.0))])
  low: Side<F64> = :value(10.0)
  expect bend.set_conditions([
    :sides(low, :slope(each(0.0 / 0.0, F64.infinity()))),
  ]) fails :not_finite
  expect bend.set_conditions([:sides(low, :slope(F64.max_value()))]) fails :not_finite
  expect bend.set_conditions([:sides(low, :value(1.0))]) fails :condition_differs(0)
  expect bend.set_conditions([:sides(:free, :slope(1.0))]) fails :condition_differs(0)
  expect bend.set_conditions([:wrap]) fails :condition_differs(0)
  expect bend.set_conditions([]) fails :dimensions_differ(1, 0)
  expect bend.set_conditions([:sides(low, :slope(1.0)), :wrap]) fails :dimensions_differ(1, 2)
  expect "{bend.apply(cubes()).values}" == "[6, 12, -2]"
}

test "without conditions, every side is free, even on an empty grid" {
  var prepared = laplacian().prepare([4, each(0, 4)], Fraction(1))
  free: Condition<Fraction> = :sides(:free, :free)
  expect prepared.set_conditions([free, free]) succeeds
  expect prepared.set_conditions([free, :wrap]) fails problem
    and "{problem}" == "axis 1 was prepared with another kind of condition"
}

test "changing the walls gives what preparing afresh gives, to the last bit" (
  drawn: Drawn,
  conditions: [DrawnCondition; 2],
  changes: [Near; 3],
  sizes: [PointsOrNone; 2],
  order: EdgeOrder,
  seed: u64,
) {
  dimensions = each(1, 2)
  (subject, kinds) = (drawn.stencil(dimensions), conditions[..dimensions])
  shape = List.filled_by(dimensions, axis => Int(sizes[axis]))
  var grid = float_noise(shape, seed)
  var prepared = subject.prepare(
    shape,
    0.7,
    order,
    conditions_of<F64>(kinds),
  ) catch :too_few_points(_) {
    return
  }

  for change in changes {
    next = conditions_of<F64>(kinds, change)
    expected = subject.apply_with_edges(grid, 0.7, order, next)
    prepared.set_conditions(next)
    grid = prepared.apply(grid)
    expect grid.values.map(value => value.bits()) == expected.values.map(value => value.bits())
  }
}
