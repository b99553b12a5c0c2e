// Prepares an eighth-order Laplacian for a grid of 50^3 with each kind of condition, applies it 100
// times, and checks the answer against the matrix.

import stencil { Condition, Grid, Stencil }
import /tests/common { eighth_order_laplacian, float_sums }

const steps = 100

fn main() {
  laplacian = eighth_order_laplacian(3)

  free: Condition<F64> = :sides(:free, :free)
  values: Condition<F64> = :sides(:value(0.1), :value(0.7))
  slopes: Condition<F64> = :sides(:slope(0.3), :slope(98.1))
  without = time_steps(laplacian, "free", [free, free, free])
  times = [
    time_steps(laplacian, "wraps", [:wrap, :wrap, :wrap]),
    time_steps(laplacian, "values", [values, values, values]),
    time_steps(laplacian, "slopes", [slopes, slopes, slopes]),
    time_steps(laplacian, "mixed", [
      :sides(:value(0.1), :slope(0.3)),
      :sides(:slope(0.7), :free),
      :wrap,
    ]),
  ]

  // The limit is relative, so that a slow machine can meet it.
  if times.any(time => time > without * 6) { panic("conditions cost far more than free sides") }
}

// The walls are set before each step, as they would be if they changed.
fn time_steps(laplacian: Stencil, name: Str, conditions: [Condition<F64>]) -> Duration {
  bowl = Grid.sampled([50, 50, 50], at => F64(at.sum(step => step * step)))

  start = Clock.monotonic()
  var prepared = laplacian.prepare(bowl.shape(), spacing: 0.02, conditions: conditions)
  var applied = copy bowl
  for _ in 0..steps {
    prepared.set_conditions(conditions)
    applied = prepared.apply(bowl)
  }

  stepped = Clock.monotonic()
  entries = prepared.matrix()
  listing = Clock.monotonic() - stepped
  Console.print("{name}: {steps} steps in {stepped - start}, {entries.size} entries in {listing}")

  sums = float_sums(entries, bowl.values, prepared.constants())
  if sums != applied.values { panic("the matrix doesn't give what applying gives") }

  stepped - start
}
