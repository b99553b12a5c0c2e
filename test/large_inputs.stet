// Runs a request, a wave and a grid that each need far more exact arithmetic than usual.

import math { pi }
import stencil { Derivative, Grid, Stencil, box }
import /tests/common { eighth_order_laplacian }

// Each takes a second or so. The rest is for a slow machine.
const limit = 30s

fn main() {
  timed("the highest derivative on 9^4", highest_derivative)
  timed("the shortest wave after 1,000 steps", shortest_wave)
  timed("50^3 sums that overflow", overflowing_grid)
}

fn timed<E>(name: Str, is_right: fn() -> Bool fails E) {
  start = Clock.monotonic()
  if not is_right() { panic("an answer is wrong") }

  taken = Clock.monotonic() - start
  Console.print("{name}: {taken}")
  if taken > limit { panic("a call is slow") }
}

fn highest_derivative() -> Bool {
  difference = Stencil.line(-4, ["1", "-8", "28", "-56", "70", "-56", "28", "-8", "1"]).over_h(8)
  var expected = Stencil.identity(4)
  for axis in 0..4 { expected = expected.compose(difference.along(axis, 4)) }

  offsets = box([-4, -4, -4, -4], [4, 4, 4, 4])
  Stencil.approximating(Derivative.partial([8, 8, 8, 8]), offsets, accuracy: 2) == expected
}

// Each mean moves the wave by half a cell, so in all it turns 1,000 times by k / 2. As a float, pi
// is short of the true one by its own sine.
fn shortest_wave() -> Bool {
  mean = Stencil.line(0, ["1/2", "1/2"]).along(1, 3)
  var steps = copy mean
  for _ in 1..1000 { steps = steps.compose(mean) }

  effect = steps.effect_on_wave([1.0, pi, 2.0], spacing: 1.0)
  effect.amplitude_ratio() == 0.0
    and effect.phase_error() is some(error)
    and error.is_near(-500.0 * pi.sin(), 1e-27)
}

fn overflowing_grid() -> Bool {
  laplacian = eighth_order_laplacian(3)
  level = Grid.sampled([50, 50, 50], _ => 1e303)
  laplacian.apply_with_edges(level, 1e-3, 1, [:wrap, :sides(:free, :slope(0.0)), :wrap]).values
    .all(value => value == 0.0)
}
