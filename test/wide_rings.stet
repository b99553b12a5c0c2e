// Prepares and applies stencils of thousands of terms on grids that wrap.

import math { pi }
import stencil { Condition, Fraction, Grid, Stencil }
import /tests/common { central }

// Each call takes a few seconds at most. The rest is for a slow machine.
const limit = 30s
const level: Condition<F64> = :sides(:slope(0.0), :slope(0.0))

fn main() {
  fifty_heat_steps(:wrap)
  fifty_heat_steps(level)
  runge_kutta_step(:wrap)
  runge_kutta_step(level)
}

fn fifty_heat_steps(second_axis: Condition<F64>) {
  bend = Stencil.line(-1, ["1/8", "-1/4", "1/8"])
  heat = Stencil.identity(2).add(bend.along(0, 2)).add(bend.along(1, 2))
  var fifty = copy heat
  for _ in 1..50 { fifty = fifty.compose(heat) }

  wave = Grid.sampled([128, 128], at => (pi * F64(at[0]) / 64.0).cos())
  for at, value in stepped(fifty, wave, [:wrap, second_axis]).values {
    if not value.is_near(0.985053755722 * wave.values[at], 1e-11) { panic("a value is wrong") }
  }
}

fn runge_kutta_step(last_axis: Condition<F64>) {
  slope = central(1, 4).over_h(-1)
  change = slope.along(0, 3).add(slope.along(1, 3)).add(slope.along(2, 3)).scale("-1/4")
  var step = Stencil.identity(3)
  for k in [4, 3, 2, 1] {
    step = Stencil.identity(3).add(change.compose(step).scale(Fraction(1, k)))
  }

  if step.terms().size != 3297 { panic("the step has the wrong number of terms") }

  wave = Grid.sampled([64, 64, 64], at => (pi * F64(at[0]) / 32.0).sin())
  moved = stepped(step, wave, [:wrap, :wrap, last_axis])
  if not moved.values[0].is_near(-0.024541228448, 1e-11) { panic("the origin's value is wrong") }
}

fn stepped(step: Stencil, grid: Grid<F64>, conditions: [Condition<F64>]) -> Grid<F64> {
  start = Clock.monotonic()
  prepared = step.prepare(grid.shape(), spacing: 1.0, conditions: conditions)
  ready = Clock.monotonic()
  applied = prepared.apply(grid)

  (preparing, applying) = (ready - start, Clock.monotonic() - ready)
  Console.print("{grid.shape()}: prepared in {preparing}, and applied in {applying}")
  if preparing > limit or applying > limit { panic("a wide stencil is slow on a grid that wraps") }
  applied
}
