import math { pi }
import stencil { Condition, Fraction, Grid, Shortfall, Side, Stencil }
import ./common { central }
import ./helpers {
  Drawn, EdgeOrder, curvature, laplacian, lax_wendroff, most_dimensions, moved_to, noise, smoother,
}

fn line(values: [Fraction]) -> Grid<Fraction> { Grid.new([values.size], values) }

// Returns what the stencil turns a line of samples into, at a spacing of 1.
fn turned(subject: Stencil, values: [Fraction], condition: Condition<Fraction>) -> Text {
  "{subject.apply_with_edges(line(values), "1", conditions: [condition]).values}"
}

test "an axis that wraps is read as a ring" {
  expect turned(lax_wendroff(), ["8", "0", "0", "0"], :wrap) == "[6, 3, 0, -1]"
  expect turned(Stencil.line(7, ["1"]), ["1", "2", "3"], :wrap) == "[2, 3, 1]"
  expect turned(curvature(), ["5"], :wrap) == "[0]"
}

test "a stencil may go round any number of times, at any edge order" {
  step = each(Int.min_value(), -4, 0, Int.max_value())
  distant = Stencil.identity(1).shift([step])
  ring = Grid.sampled([7], at => F64(at[0]))
  expect distant.apply_with_edges(ring, 1.0, each(1, Int.max_value()), [:wrap])
    == Grid.sampled([7], at => F64((i128(at[0]) + step).floor_mod(7)))
}

test "a long step on a long ring costs no more to prepare than a short one" {
  halfway = Stencil.identity(2).shift([1 << 19, 1 << 19])
  expect halfway.prepare([1 << 20, 1 << 20], 1.0, conditions: [:wrap, :wrap]) succeeds
}

test "a fixed value is a sample one step outside the grid, wherever the grid starts" {
  expect turned(curvature(), ["1", "8", "27"], :sides(:value("0"), :value("64"))) == "[6, 12, 18]"

  cubes = moved_to([7], Grid<F64>.new([3], [1.0, 8.0, 27.0]))
  bend = curvature().apply_with_edges(cubes, 1.0, conditions: [:sides(:value(0.0), :value(64.0))])
  expect bend.first() == [7] and "{bend.values}" == "[6, 12, 18]"
}

test "a wide curvature keeps its accuracy beside a fixed value, or is refused" {
  wide = central(2, 2)
  walls: Condition<Fraction> = :sides(:value("0"), :value("3125"))
  expect turned(wide, ["1", "32", "243", "1024"], walls) == "[20, 160, 540, 1280]"
  expect wide.prepare([3], Fraction(1), conditions: [walls]) fails :too_few_points(shortfall)
    and shortfall == Shortfall { wanted: 4, best: 3 }
}

test "the walls need no room of their own" {
  expect turned(curvature(), ["5"], :sides(:value("1"), :value("2"))) == "[-7]"
}

test "a free side opposite a wall is extrapolated to the edge order" {
  ramp = line(["0", "1", "2", "3"])
  inflow: Condition<Fraction> = :sides(:value("8"), :free)
  expect "{lax_wendroff().apply_with_edges(ramp, "1", 2, [inflow]).values}"
    == "[23/8, 1/2, 3/2, 5/2]"
  expect turned(lax_wendroff(), ramp.values, inflow) == "[23/8, 1/2, 3/2, 21/8]"
}

test "a rod cools between ends that are held at 0" {
  var rod = Grid.sampled([19], at => (pi * F64(at[0] + 1) / 20.0).sin())
  step = smoother().prepare([19], 1.0, each(1, 3), [:sides(:value(0.0), :value(0.0))])
  for _ in 0..1000 { rod = step.apply(rod) }
  expect rod.values[9].to_fixed(11) == "0.00208110778"
}

test "a fixed slope mirrors the grid about its edge point" {
  squares = line(["1", "9/4", "4"])
  bend = curvature().apply_with_edges(squares, "1/2", 1, [:sides(:slope("2"), :slope("4"))])
  expect "{bend.values}" == "[2, 2, 2]"
  expect turned(smoother(), ["4", "0", "0", "8"], :sides(:slope("0"), :slope("0")))
    == "[2, 1, 2, 4]"
}

test "a mirror has one layer fewer than the grid, and isn't mirrored again" {
  level: Condition<Fraction> = :sides(:slope("0"), :slope("0"))
  expect curvature().prepare([1], Fraction(1), conditions: [level]) fails :too_few_points(shortfall)
    and shortfall == Shortfall { wanted: 2, best: none }

  // The first point's f[-3] is beyond the mirror, so it gets the nearest sample there is.
  expect turned(Stencil.line(-3, ["1"]), ["1", "2", "4"], level) == "[4, 4, 2]"
}

test "a mirror can cost accuracy at its wall" {
  // The curvature of x^3 is 0 at 0, where its slope is 0 too. The error there is 2 h.
  cubes = Grid.sampled([4], at => Fraction(at[0].pow(3), 1000))
  bend = curvature().apply_with_edges(cubes, "1/10", 1, [:sides(:slope("0"), :free)])
  expect "{bend.values}" == "[1/5, 3/5, 6/5, 9/5]"
}

test "each axis extends what the earlier ones left, which settles the corners" {
  (ten, twenty): (Condition<F64>, Condition<F64>) =
    (:sides(:value(10.0), :free), :sides(:value(20.0), :free))
  rising: Condition<F64> = :sides(:slope(1.0), :free)
  expect diagonal_step([ten, twenty]) == "[20, 10, 20, 1]"
  expect diagonal_step([ten, rising]) == "[8, 10, 0, 1]"
  expect diagonal_step([:wrap, rising]) == "[2, 3, 0, 1]"
}

fn diagonal_step(conditions: [Condition<F64>]) -> Text {
  square = Grid<F64>.new([2, 2], [1.0, 2.0, 3.0, 4.0])
  "{Stencil.of([([-1, -1], "1")]).apply_with_edges(square, 1.0, 1, conditions).values}"
}

test "a value or a slope that isn't finite is refused, even if nothing reads it" {
  bad = each(0.0 / 0.0, F64.infinity(), -F64.infinity())
  side: Side<F64> = each(:value(bad), :slope(bad))
  walls: Condition<F64> = each(:sides(side, :value(64.0)), :sides(:free, side))
  subject = each(curvature(), Stencil.identity(1))
  expect subject.prepare([each(0, 3)], 1.0, conditions: [walls]) fails :not_finite
}

test "what the walls add is summed exactly, and refused if a float can't hold it" {
  (point, most) = (Grid<F64>.new([1], [0.0]), F64.max_value())
  expect curvature().apply_with_edges(point, 0.5, 1, [:sides(:value(most), :value(-most))]) == point
  expect curvature().prepare([1], 0.5, 1, [:sides(:value(most), :value(0.0))]) fails :not_finite

  // The weight is too small for a float, but its product isn't.
  bend = curvature().apply_with_edges(point, 1e200, 1, [:sides(:value(1e300), :value(0.0))])
  expect (bend.values[0] - 1e-100).abs() < 1e-115
}

test "an empty grid gives an empty one" {
  empty = Grid<F64>.new([0, Int.max_value()], [])
  condition: Condition<F64> = each(:wrap, :sides(:value(1.0), :slope(2.0)))
  expect laplacian().apply_with_edges(empty, 1.0, 9, [condition, condition]) == empty
}

test "conditions for the wrong number of axes are refused, even on an empty grid" {
  shape: List<Int> = [4, each(0, 4)]
  count = each(0, 1, 3)
  rings = List<Condition<F64>>.filled(count, :wrap)
  expect laplacian().prepare(shape, 1.0, conditions: rings) fails problem
    and problem == :dimensions_differ(2, count)

  walls: Condition<F64> = :sides(:value(0.0), :value(64.0))
  expect curvature().prepare([3], 1.0, conditions: [walls, walls]) fails :dimensions_differ(1, 2)
}

// A ring's size, in quarters of the longest that's tried.
type Quarters = Int where 1 <= it <= 4

test "when every axis wraps, a composed stencil gives what its parts give in turn" (
  first: Drawn,
  second: Drawn,
  quarters: [Quarters; most_dimensions],
  order: EdgeOrder,
  seed: u64,
) {
  dimensions = each(1..=most_dimensions)
  (outer, inner) = (first.stencil(dimensions), second.stencil(dimensions))

  // A ring is long enough to have a middle only where there are few axes.
  grid = noise(List.filled_by(dimensions, axis => quarters[axis] * 4 / dimensions), seed)
  rings = List<Condition<Fraction>>.filled(dimensions, :wrap)
  halfway = inner.apply_with_edges(grid, "2/3", order, rings)
  expect outer.compose(inner).apply_with_edges(grid, "2/3", order, rings)
    == outer.apply_with_edges(halfway, "2/3", order, rings)
}
