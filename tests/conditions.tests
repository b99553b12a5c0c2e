import stencil { Condition, Fraction, Grid, Stencil }
import ./helpers { Drawn, EdgeOrder, curvature, laplacian, lax_wendroff, most_dimensions, noise }

fn line(values: [Fraction]) -> Grid<Fraction> { Grid.new([values.size], values) }

// Returns what the stencil turns a line of samples into, at a spacing of 1.
fn turned(subject: Stencil, values: [Fraction], condition: Condition<Fraction>) -> Text {
  "{subject.apply_with_edges(line(values), "1", conditions: [condition]).values}"
}

test "an axis that wraps is read as a ring" {
  expect turned(lax_wendroff(), ["8", "0", "0", "0"], :wrap) == "[6, 3, 0, -1]"
  expect turned(Stencil.line(7, ["1"]), ["1", "2", "3"], :wrap) == "[2, 3, 1]"
  expect turned(curvature(), ["5"], :wrap) == "[0]"
}

test "a stencil may go round any number of times, at any edge order" {
  step = each(Int.min_value(), -4, 0, Int.max_value())
  distant = Stencil.identity(1).shift([step])
  ring = Grid.sampled([7], at => F64(at[0]))
  expect distant.apply_with_edges(ring, 1.0, each(1, Int.max_value()), [:wrap])
    == Grid.sampled([7], at => F64((i128(at[0]) + step).floor_mod(7)))
}

test "a long step on a long ring costs no more to prepare than a short one" {
  halfway = Stencil.identity(2).shift([1 << 19, 1 << 19])
  expect halfway.prepare([1 << 20, 1 << 20], 1.0, conditions: [:wrap, :wrap]) succeeds
}

test "conditions for the wrong number of axes are refused, even on an empty grid" {
  shape: List<Int> = [4, each(0, 4)]
  count = each(0, 1, 3)
  rings = List<Condition<F64>>.filled(count, :wrap)
  expect laplacian().prepare(shape, 1.0, conditions: rings) fails problem
    and problem == :dimensions_differ(2, count)
}

type Points = Int where 1 <= it <= 4

test "when every axis wraps, a composed stencil gives what its parts give in turn" (
  first: Drawn,
  second: Drawn,
  sizes: [Points; most_dimensions],
  order: EdgeOrder,
  seed: u64,
) {
  dimensions = each(1..=most_dimensions)
  (outer, inner) = (first.stencil(dimensions), second.stencil(dimensions))

  // A ring is long enough to have a middle only where there are few axes.
  grid = noise(List.filled_by(dimensions, axis => sizes[axis] * 4 / dimensions), seed)
  rings = List<Condition<Fraction>>.filled(dimensions, :wrap)
  halfway = inner.apply_with_edges(grid, "2/3", order, rings)
  expect outer.compose(inner).apply_with_edges(grid, "2/3", order, rings)
    == outer.apply_with_edges(halfway, "2/3", order, rings)
}
