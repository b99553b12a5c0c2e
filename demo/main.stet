// A tour of the package.

import math { tau }
import stencil { Derivative, Grid, Room, Stencil, box }

fn main() {
  write_and_combine()
  ask_for_stencils()
  compare_on_waves()
  converge_up_to_the_edges()
}

fn show(name: Str, shown: Stencil) {
  Console.print("  {name.pad_end(11)}{shown}")
  Console.print("           = {shown.analyze()}")
}

fn write_and_combine() {
  forward = Stencil.line(0, ["-1", "1"]).over_h(1)
  curvature = forward.compose(forward.shift([-1]))
  laplacian = curvature.along(0, 2).add(curvature.along(1, 2))

  Console.print("Stencils combine, and say what they approximate:")
  show("forward", forward)
  show("curvature", curvature)
  show("Laplacian", laplacian)
  show("at an edge", curvature.one_sided([Room { before: 0 }]))
}

fn central_slope(reach: Int) -> Stencil {
  Stencil.approximating(Derivative.partial([1]), box([-reach], [reach]), accuracy: 2 * reach)
}

fn ask_for_stencils() {
  Console.print("\nAsk for a slope from five points:")
  for accuracy in [4, 6] {
    found = Stencil.approximating(Derivative.partial([1]), box([-2], [2]), accuracy) catch problem {
      Console.print("  order {accuracy}    {problem}")
      continue
    }

    show("order {accuracy}", found)
  }
}

fn compare_on_waves() {
  Console.print("\nHow much of a wave's slope is seen, at orders 2, 4 and 6:")
  slopes = [1, 2, 3].map(central_slope)
  for points in [16, 8, 4, 2] {
    shares = slopes.map(slope => {
      effect = slope.effect_on_wave([tau / F64(points)], spacing: 1.0)
      share = effect.amplitude_ratio() else panic("these waves have a slope")
      share.to_fixed(4)
    })

    Console.print("  {"{points}".pad_start(2)} points a wavelength  {shares.join("  ")}")
  }
}

fn converge_up_to_the_edges() {
  Console.print("\nThe worst error in the slope of sin(x) at order 4, edges included:")
  for cells in [10, 20, 40] {
    h = tau / F64(cells)
    samples = Grid.sampled([cells + 1], point => (F64(point[0]) * h).sin())
    slopes = central_slope(2).apply_with_edges(samples, h)

    var worst = 0.0
    for at, slope in slopes.values { worst = max(worst, (slope - (F64(at) * h).cos()).abs()) }
    Console.print("  {cells} cells  {worst.to_fixed(6)}")
  }
}
