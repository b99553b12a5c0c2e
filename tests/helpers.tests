// Stencils for the tests to share, both familiar and generated.

import random
import stencil { Fraction, Grid, Stencil }

pub fn forward() -> Stencil { Stencil.line(0, ["-1", "1"]).over_h(1) }
pub fn backward() -> Stencil { Stencil.line(-1, ["-1", "1"]).over_h(1) }
pub fn slope() -> Stencil { Stencil.line(-1, ["-1/2", "0", "1/2"]).over_h(1) }
pub fn curvature() -> Stencil { Stencil.line(-1, ["1", "-2", "1"]).over_h(2) }
pub fn laplacian() -> Stencil { curvature().along(0, 2).add(curvature().along(1, 2)) }

pub type Near = Int where -2 <= it <= 2
pub type Few = Int where 0 <= it <= 2

// Random weights would seldom cancel, so each piece is a point that's been differenced a few times.
pub data Piece { x: Near, y: Near, thirds: Near, along_x: Few, along_y: Few, over_h: Few }

// Describes a stencil of two dimensions.
pub data Drawn { pieces: [Piece?; 3] }

pub fn Drawn.stencil(self) -> Stencil {
  var sum = Stencil.zero(2)
  for slot in @pieces {
    piece = slot else continue
    var next = Stencil.of([([piece.x, piece.y], Fraction(piece.thirds, 3))]).over_h(piece.over_h)
    for _ in 0..piece.along_x { next = next.sub(next.shift([-1, 0])) }
    for _ in 0..piece.along_y { next = next.sub(next.shift([0, -1])) }
    sum = sum.add(next)
  }

  sum
}

pub fn noise(shape: [Int], seed: u64) -> Grid<Fraction> {
  var rng = random.new(seed)
  Grid.sampled(shape, _ => Fraction(rng.below(2001) - 1000, rng.below(5) + 1))
}
