// Prepares an eighth-order Laplacian for a grid of 50^3, and applies it 100 times.

import stencil { Grid }
import /tests/common { eighth_order_laplacian }

const steps = 100

fn main() {
  laplacian = eighth_order_laplacian(3)
  bowl = Grid.sampled([50, 50, 50], at => F64(at.sum(step => step * step)))

  start = Clock.monotonic()
  prepared = laplacian.prepare(bowl.shape(), spacing: 1.0)
  ready = Clock.monotonic()
  for _ in 0..steps {
    if not prepared.apply(bowl).values.all(value => (value - 6.0).abs() < 1e-7) {
      panic("the bowl's Laplacian isn't 6 at every point")
    }
  }

  (preparing, applying) = (ready - start, Clock.monotonic() - ready)
  Console.print("prepared in {preparing}, and applied {steps} times in {applying}")

  // The limit is relative, so that a slow machine can meet it.
  if applying / steps > preparing / 4 { panic("applying costs nearly as much as preparing") }
}
