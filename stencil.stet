// Finite-difference stencils as values.
//
// A stencil estimates something about a function f at a point x by weighting nearby samples on a
// grid whose spacing is h. Each of its terms is weight * f(x + offset * h) / h^n. The weights are
// exact fractions, and h stays a symbol until the stencil is applied.

pub module

part src/derivative
part src/analysis
part src/series
part src/design
part src/edges
part src/spacing
part src/grid
part src/apply
part src/prepared
part src/conditions
part src/zones
part src/plan
part src/sweep
part src/ring
part src/matrix
part src/wave
part src/proofs/stencil
part src/proofs/prepared

import big { Integer }
import ./src/decimals { checked_places }
import ./src/fraction
import ./src/integers
import ./src/notation { Style }
import ./src/polynomial { Monomial, Polynomial, sample, sum_in_turn, weighted_sum }
import ./src/problem { check_dimensions }
import ./src/interpolation
import ./src/ratio { total }
import ./src/overflow { ExactSum }
import ./src/scalar
import ./src/region { Region, Span }
import ./src/taylor
import ./src/trigonometry { Phasor }
import ./src/weight { Weight }

pub type Fraction = fraction.Fraction
pub trait Scalar = scalar.Scalar
pub type Problem = problem.Problem
pub type Shortfall = problem.Shortfall
pub type Dimensions = Int where it >= 1

// Each monomial's first exponent is its power of 1/h, and the others are its offset.
pub type Stencil { polynomial: Polynomial } where polynomial.variables >= 2

pub Stencil is Equal

// Stands for weight * f(x + offset * h) / h^over_h.
pub data Term { offset: List<Int>, weight: Fraction, over_h: Int = 0 }

// Makes a stencil from offsets and their weights. The weights of a repeated offset add up.
pub fn Stencil.of(weights: [(List<Int>, Fraction)]) -> Stencil fails Problem {
  claim succeeds
    == (weights.size > 0
      and every (offset, _) in weights { offset.size == weights[0].0.size and offset.size > 0 })
  claim if succeeds { result.dimensions() == weights[0].0.size }
  claim if succeeds {
    every samples: Samples {
      result.value(samples).is_same(value_of_weights(weights, samples))
    }
  }

  (first, _) = weights.first() else fail :no_dimensions
  dimensions = Dimensions.of(first.size) else fail :no_dimensions
  for (offset, _) in weights { check_dimensions(dimensions, offset.size) }
  from_terms(dimensions, weights.map(((offset, weight)) => Term { offset, weight }))
}

// Makes a stencil in one dimension, whose weights are at the offsets first, first + 1 and so on.
pub fn Stencil.line(first: Int, weights: [Fraction]) -> Stencil fails Problem {
  claim if succeeds {
    every samples: Samples {
      result.value(samples).is_same(value_of_line(first, weights, samples))
    }
  }

  terms = List.filled_by(weights.size, at => Term { offset: [at], weight: weights[at] })
  from_zero = from_terms(1, terms)
  shifted = from_zero.shift([first])
  prove every samples: Samples {
    shifted.value(samples).is_same(value_of_line(first, weights, samples))
  } by {
    moved: Samples = :around([0, first], samples)
    prove every at in 0..weights.size {
      sample(moved, terms[at].point()) == sample(samples, [0, first + at])
    }

    prove value_of_terms(terms, moved) == value_of_line(first, weights, samples)
  }

  shifted
}

pub fn Stencil.zero(dimensions: Dimensions) -> Stencil {
  claim result.dimensions() == dimensions
  claim every samples: Samples { result.top(samples) == 0 }

  from_terms(dimensions, [])
}

// Returns the stencil that leaves every sample as it is.
pub fn Stencil.identity(dimensions: Dimensions) -> Stencil {
  claim result.dimensions() == dimensions
  claim every samples: Samples {
    result.gives(samples, sample(samples, [0] + origin(dimensions)), 1)
  }

  from_terms(dimensions, [Term { offset: List.filled(dimensions, 0), weight: "1" }])
}

fn from_terms(dimensions: Dimensions, terms: [Term]) -> Stencil {
  claim every key, _ in result.polynomial.numerators {
    any term in terms { term.point() == key }
  }

  claim result.dimensions() == dimensions
  claim every samples: Samples {
    result.value(samples).is_same(value_of_terms(terms, samples))
  }

  monomials =
    terms.map(term => Monomial { exponents: [term.over_h] + term.offset, coefficient: term.weight })
  Stencil { polynomial: Polynomial.of(dimensions + 1, monomials) }
}

pub fn Stencil.dimensions(self) -> Dimensions { @polynomial.variables - 1 }
pub fn Stencil.is_zero(self) -> Bool { @polynomial.is_zero() }

// Returns the terms whose weights aren't zero, sorted by their power of 1/h and then by offset.
pub fn Stencil.terms(self) -> List<Term> {
  claim every term in result { @polynomial.numerators.has(term.point()) }
  claim every samples: Samples { @value(samples).is_same(value_of_terms(result, samples)) }
  claim every term in result { term.offset.size == @dimensions() and term.weight.top() != 0 }
  claim every at in 1..result.size { result[at - 1].point() < result[at].point() }

  @polynomial.monomials().map(monomial => Term {
    offset: monomial.exponents[1..],
    weight: monomial.coefficient,
    over_h: monomial.exponents[0],
  })
}

pub fn Stencil.add(self, other: Stencil) -> Stencil fails Problem {
  claim fails == (@dimensions() != other.dimensions())
  claim if succeeds {
    every samples: Samples {
      result.gives(
        samples,
        @top(samples) * other.bottom() + other.top(samples) * @bottom(),
        @bottom() * other.bottom(),
      )
    }
  }

  check_dimensions(@dimensions(), other.dimensions())
  Stencil { polynomial: @polynomial.add(other.polynomial) }
}

pub fn Stencil.sub(self, other: Stencil) -> Stencil fails Problem {
  claim fails == (@dimensions() != other.dimensions())
  claim if succeeds {
    every samples: Samples {
      result.value(samples).is_same(@value(samples).plus(other.value(samples).times(-1)))
    }
  }

  negated = other.scale("-1")
  difference = @add(negated)
  prove every samples: Samples {
    difference.value(samples).is_same(@value(samples).plus(other.value(samples).times(-1)))
  } by {
    ratio.plus_same(@value(samples), negated.value(samples), other.value(samples).times(-1))
    ratio.same_in_turn(
      difference.value(samples),
      @value(samples).plus(negated.value(samples)),
      @value(samples).plus(other.value(samples).times(-1)),
    )
  }

  difference
}

pub fn Stencil.scale(self, factor: Fraction) -> Stencil {
  claim result.dimensions() == @dimensions()
  claim every samples: Samples {
    result.gives(samples, @top(samples) * factor.top(), @bottom() * factor.bottom())
  }

  Stencil { polynomial: @polynomial.scale(factor) }
}

// Returns the stencil that applies `inner` and then this one. The order makes no difference.
pub fn Stencil.compose(self, inner: Stencil) -> Stencil fails Problem {
  claim if succeeds {
    every samples: Samples {
      result.gives(samples, @top_after(inner, samples), @bottom() * inner.bottom())
    }
  }

  check_dimensions(@dimensions(), inner.dimensions())
  Stencil { polynomial: @polynomial.mul(inner.polynomial) }
}

// Adds `distance` to every offset.
pub fn Stencil.shift(self, distance: [Int]) -> Stencil fails Problem {
  claim if succeeds {
    every samples: Samples {
      result.value(samples).is_same(@value(:around([0] + distance, samples)))
    }
  }

  check_dimensions(@dimensions(), distance.size)
  @moved_by(distance, 0)
}

// Divides by h^power. A negative power multiplies.
pub fn Stencil.over_h(self, power: Int) -> Stencil fails Problem {
  claim if succeeds {
    every samples: Samples {
      result.value(samples).is_same(@value(:around([power] + origin(@dimensions()), samples)))
    }
  }

  center = List.filled(@dimensions(), 0)
  @moved_by(center, power)
}

fn Stencil.moved_by(self, offset: [Int], over_h: Int) -> Stencil fails Problem {
  claim if succeeds {
    every samples: Samples {
      result.value(samples).is_same(@value(:around([over_h] + offset, samples)))
    }
  }

  step = from_terms(@dimensions(), [Term { offset, weight: "1", over_h }])
  prove every samples: Samples {
    step.polynomial.gives(samples, sample(samples, [over_h] + offset), 1)
  }

  moved = @compose(step)
  prove every samples: Samples {
    moved.value(samples).is_same(@value(:around([over_h] + offset, samples)))
  } by {
    polynomial.times_one_point(
      @polynomial,
      step.polynomial,
      [over_h] + offset,
      moved.polynomial,
      samples,
    )
  }

  moved
}

// Lays a stencil of one dimension along an axis of a larger space. Axes are counted from 0.
pub fn Stencil.along(self, axis: Int, dimensions: Dimensions) -> Stencil fails Problem {
  claim succeeds == (@dimensions() == 1 and 0 <= axis < dimensions)
  claim if succeeds { result.dimensions() == dimensions }
  claim if succeeds {
    every samples: Samples {
      result.value(samples).is_same(value_along(@terms(), axis, dimensions, samples))
    }
  }

  check_dimensions(1, @dimensions())
  if not (0 <= axis < dimensions) { fail :no_such_axis(axis) }

  from_terms(dimensions, @terms()
    .map(term => Term { ..term, offset: on_axis(term.offset[0], axis, dimensions) }))
}

fn on_axis(coordinate: Int, axis: Int, dimensions: Dimensions) -> List<Int> {
  claim if 0 <= axis < dimensions {
    result == origin(axis) + [coordinate] + origin(dimensions - axis - 1)
  }

  List.filled_by(dimensions, other => if other == axis { coordinate } else { 0 })
}

// A stencil prints as its formula, such as "(f[-1] - 2 f[0] + f[1]) / h^2".
pub Stencil is Shown {
  fn text(self) -> Text { @formula(:fractions) }
}

// Writes the formula with each weight rounded to `places` decimal places, from 0 to 100. A tie goes
// away from zero, and a weight that rounds to 0 is left out.
pub fn Stencil.in_decimals(self, places: Int) -> Text fails Problem {
  claim succeeds == (0 <= places <= 100)

  @formula(:decimals(checked_places(places)))
}

fn Stencil.formula(self, style: Style) -> Text {
  terms = @terms()
  notation.added(terms.chunks_by(term => term.over_h).filter_map(layer => layer_text(layer, style)))
}

// A layer is the terms that have the same power of h. It has no text if none of them is shown.
fn layer_text(layer: [Term], style: Style) -> Text? {
  sum = try notation.sum(layer, style, term => term.weight, term => "f{term.offset}")
  notation.times_h(sum, -i128(layer[0].over_h))
}

// The rest is only for claims.
pub type Sample = polynomial.Sample
pub type Samples = polynomial.Samples
pub type Ratio = ratio.Ratio

// On some samples, a stencil gives `top(samples) / bottom()`. Since the samples may be anything,
// what holds at the origin holds at every point, and for every h.
pub spec fn Stencil.top(self, samples: Samples) -> Int {
  weighted_sum(@polynomial.numerators, samples)
}

pub spec fn Stencil.bottom(self) -> Int { @polynomial.bottom() }

// The same as `top`, once each sample has been replaced by the `top` of `inner` at that point.
pub spec fn Stencil.top_after(self, inner: Stencil, samples: Samples) -> Int {
  sum_in_turn(@polynomial.numerators, inner.polynomial.numerators, samples)
}

// Whether the stencil gives exactly top / bottom.
pub spec fn Stencil.gives(self, samples: Samples, top: Int, bottom: Int) -> Bool {
  @polynomial.gives(samples, top, bottom)
}

pub spec fn Stencil.value(self, samples: Samples) -> Ratio { @polynomial.value(samples) }

// Each power of h has samples of its own, so a term's power is part of the point that it reads.
pub spec fn Term.point(self) -> [Int] { [@over_h] + @offset }

// These add up each weight times its sample, for each way that a user writes or reads a stencil.
// Two lists that give the same on all samples have the same total weight at each point.
pub spec fn value_of_terms(terms: [Term], samples: Samples) -> Ratio {
  total(terms.map(term => term.weight.value().times(sample(samples, term.point()))))
}

pub spec fn value_of_weights(weights: [(List<Int>, Fraction)], samples: Samples) -> Ratio {
  total(weights.map(((offset, weight)) => weight.value().times(sample(samples, [0] + offset))))
}

pub spec fn value_of_line(first: Int, weights: [Fraction], samples: Samples) -> Ratio {
  total(range_list(0, weights.size)
    .map(at => weights[at].value().times(sample(samples, [0, first + at]))))
}

// Reads each offset as a step along the axis, with zeros before and after it.
pub spec fn value_along(terms: [Term], axis: Int, dimensions: Int, samples: Samples) -> Ratio {
  (before, after) = (origin(axis), origin(dimensions - axis - 1))
  total(
    terms.map(
      term => term.weight.value()
        .times(sample(samples, [term.over_h] + before + term.offset + after))
    )
  )
}

// The term's weight / h^over_h.
pub spec fn Term.weight_when(self, h: Fraction) -> Ratio {
  require h.top() > 0

  @weight.value().mul(h.value().power(-@over_h))
}

pub spec fn value_with_spacing(terms: [Term], h: Fraction, samples: Samples) -> Ratio {
  require h.top() > 0

  total(terms.map(term => term.weight_when(h).times(sample(samples, [0] + term.offset))))
}

pub spec fn origin(dimensions: Int) -> [Int] { range_list(0, dimensions).map(_ => 0) }
