// Prepares an eighth-order Laplacian for a grid of 50^3, and applies it 100 times.

import stencil { Derivative, Grid, Stencil, box }

const steps = 100

fn main() {
  bend = Stencil.approximating(Derivative.partial([2]), box([-4], [4]), accuracy: 8)
  laplacian = bend.along(0, 3).add(bend.along(1, 3)).add(bend.along(2, 3))
  bowl = Grid.sampled([50, 50, 50], at => F64(at.sum(step => step * step)))

  start = Clock.monotonic()
  prepared = laplacian.prepare(bowl.shape(), spacing: 1.0)
  ready = Clock.monotonic()
  for _ in 0..steps {
    if not prepared.apply(bowl).values.all(value => (value - 6.0).abs() < 1e-7) {
      panic("the bowl's Laplacian isn't 6 at every point")
    }
  }

  (preparing, applying) = (ready - start, Clock.monotonic() - ready)
  Console.print("prepared in {preparing}, and applied {steps} times in {applying}")

  // The limit is relative, so that a slow machine can meet it.
  if applying / steps > preparing / 4 { panic("applying costs nearly as much as preparing") }
}
