// Conditions, against the model in enlarged_model.tests.

import stencil { Condition, Fraction, Stencil, box }
import ./helpers {
  Axis, Drawn, DrawnCondition, EdgeOrder, FewPoints, Piece, Points, conditions_of, float_noise,
  most_dimensions, noise,
}
import ./enlarged_model { expect_own_versions }

test "each point gets the version for its room in the enlarged grid" (
  drawn: Drawn,
  conditions: [DrawnCondition; 2],
  sizes: [Points; 2],
  order: EdgeOrder,
  seed: u64,
) {
  dimensions = each(1, 2)
  grid = noise(List.filled_by(dimensions, axis => Int(sizes[axis])), seed)
  expect_own_versions(
    drawn.stencil(dimensions),
    grid,
    each(1, order),
    conditions_of(conditions[..dimensions]),
  )
}

test "in many dimensions, each point gets the version for its room in the enlarged grid" (
  piece: Piece,
  off_center: Axis,
  conditions: [DrawnCondition; most_dimensions],
  sizes: [FewPoints; most_dimensions],
  seed: u64,
) {
  dimensions = each(3..=most_dimensions)
  subject = piece.off_center_along(off_center, dimensions)
  grid = noise(List.filled_by(dimensions, axis => Int(sizes[axis])), seed)
  expect_own_versions(subject, grid, 1, conditions_of(conditions[..dimensions]))
}

test "every corner of a box is right, whichever conditions meet there" {
  conditions = List.filled_by(3, axis => {
    (low, high) = (Fraction(10 + axis), Fraction(-20 - axis, 7))
    each(
      Condition<Fraction>.wrap,
      :sides(:value(low), :slope(high)),
      :sides(:slope(low), :value(high)),
      :sides(:free, :slope(high)),
    )
  })

  corners = Stencil.of(
    box([-1, -1, -1], [1, 1, 1]).map(at => (at, Fraction(1, 14 + 9 * at[0] + 3 * at[1] + at[2])))
  )
  expect_own_versions(corners, noise([2, 4, 3], 1), 1, conditions)
}

test "with every side free, conditions change nothing, to the last bit" (
  drawn: Drawn,
  sizes: [Points; 2],
  order: EdgeOrder,
  seed: u64,
) {
  dimensions = each(1, 2)
  subject = drawn.stencil(dimensions)
  shape = List.filled_by(dimensions, axis => Int(sizes[axis]))
  grid = float_noise(shape, seed)
  all_free = List<Condition<F64>>.filled(dimensions, :sides(:free, :free))
  plain = subject.apply_with_edges(grid, 0.7, order) catch problem {
    expect subject.apply_with_edges(grid, 0.7, order, all_free) fails same and same == problem
    return
  }

  expect subject.apply_with_edges(grid, 0.7, order, all_free).values.map(value => value.bits())
    == plain.values.map(value => value.bits())
}
