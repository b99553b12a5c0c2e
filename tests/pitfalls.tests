// Right answers that may surprise a user. README.md warns of each one.

import stencil { Complex, Condition, Fraction, Grid, Side, Stencil }
import ./common { central }
import ./helpers { curvature, exact, lax_wendroff }

test "a time step needs an edge order even beside a fixed value" {
  step = Stencil.identity(1).add(central(2, 2).over_h(-2).scale("1/10"))
  squares = Grid<Fraction>.new([5], ["1", "4", "9", "16", "25"])
  walls: Condition<Fraction> = :sides(:value("0"), :value("36"))
  expect "{step.apply_with_edges(squares, "1", conditions: [walls]).values}"
    == "[73/60, 21/5, 46/5, 81/5, 1513/60]"
  expect "{step.apply_with_edges(squares, "1", 3, [walls]).values}"
    == "[6/5, 21/5, 46/5, 81/5, 126/5]"
}

test "Lax-Wendroff steps blow up without a fixed value at the inflow" {
  expect largest_after_steps(inflow: :free).to_fixed(2) == "150.27"
  expect largest_after_steps(inflow: :value(0.0)) < 1e-50
}

fn largest_after_steps(inflow: Side<F64>) -> F64 {
  var profile = Grid.sampled([41], at => (0.3 * F64(at[0])).sin())
  step = lax_wendroff().prepare([41], 1.0, 2, [:sides(inflow, :free)])
  for _ in 0..1000 { profile = step.apply(profile) }
  profile.values.map(value => value.abs()).max() else panic("it isn't empty")
}

test "a time step's phase error is its whole movement" {
  effect = lax_wendroff().effect_on_wave([0.1], 1.0)
  expect effect.ideal == Complex { real: 1.0, imaginary: 0.0 }
  expect effect.phase_error() is some(error) and error.is_near(-0.049937577937, 1e-12)
}

test "weights that are made from floats can lose the derivative at an edge" {
  weights = [-1.0 / 12.0, 4.0 / 3.0, -2.5, 4.0 / 3.0, -1.0 / 12.0]
  bend = Stencil.line(-2, weights.map(exact)).over_h(2)
  squares = Grid.sampled([9], at => F64(at[0].pow(2)))
  lost = bend.apply_with_edges(squares, 1.0).values
  expect lost[0].is_near(-1.0 / 6.0, 1e-12) and lost[1].is_near(13.0 / 6.0, 1e-12)

  kept = bend.apply_with_edges(squares, 1.0, edge_order: 6).values
  expect kept.size == 9 and kept.all(value => value.is_near(2.0, 1e-12))
}

test "on stretched cells, a fixed slope has to be stretched too" {
  stretched = curvature().along(0, 2).add(curvature().along(1, 2).scale("1/4"))
  ramp = Grid<Fraction>.new([1, 3], ["0", "2", "4"])
  (slope, expected) = each((Fraction(1), "[1/2, 0, -1/2]"), (Fraction(2), "[0, 0, 0]"))
  bend = stretched.apply_with_edges(ramp, "1", 1, [:wrap, :sides(:slope(slope), :slope(slope))])
  expect "{bend.values}" == expected
}

test "on floats, a very wide stencil magnifies the samples' rounding at a free edge" {
  wide = central(1, 30)
  slopes = wide.apply_with_edges(Grid.sampled([61], at => (0.01 * F64(at[0])).sin()), 0.01)
  expect (slopes.values[0] - 1.0).abs() > 1.0
  expect slopes.values[30].is_near(F64(0.3).cos(), 1e-12)
}
