import stencil { Derivative, Stencil }
import ./helpers { Drawn, backward, curvature, forward, laplacian, most_dimensions, slope }
import ./model

test "familiar stencils have their textbook errors" {
  expect "{forward().analyze()}" == "Dx + (1/2 Dx^2) h + ..."
  expect "{slope().analyze()}" == "Dx + (1/6 Dx^3) h^2 + ..."
  expect "{curvature().analyze()}" == "Dx^2 + (1/12 Dx^4) h^2 + ..."
  expect "{curvature().shift([1]).analyze()}" == "Dx^2 + (Dx^3) h + ..."
  expect "{laplacian().analyze()}" == "Dx^2 + Dy^2 + (1/12 Dx^4 + 1/12 Dy^4) h^2 + ..."
  expect "{laplacian().compose(laplacian()).analyze().derivative}" == "Dx^4 + 2 Dx^2 Dy^2 + Dy^4"
}

test "a sum of different orders approximates the sum of their derivatives" {
  analysis = slope().scale("-2").add(curvature().scale("0.1")).analyze()
  expect "{analysis}" == "-2 Dx + 1/10 Dx^2 + (-1/3 Dx^3 + 1/120 Dx^4) h^2 + ..."
  expect analysis.accuracy() == 2
}

test "a missing or a surplus power of h is reported" {
  expect "{forward().sub(backward()).analyze()}" == "(Dx^2 + (1/12 Dx^4) h^2 + ...) h"
  expect "{forward().over_h(2).analyze()}" == "(Dx + (1/2 Dx^2) h + ...) / h^2"
}

test "an error counts however small it is" {
  nudge = forward().sub(backward()).scale("1/1000000000000000000000000000000000000000")
  expect slope().add(nudge).analyze().accuracy() == 1
}

test "a long run of zero terms doesn't end the search" {
  var high = Stencil.identity(1)
  for _ in 0..20 { high = high.compose(curvature()) }
  expect "{high.analyze()}" == "Dx^40 + (5/3 Dx^42) h^2 + ..."
}

test "only a stencil that reads just its center is exact" {
  expect Stencil.identity(2).scale("3").analyze().accuracy() is none
  expect "{Stencil.identity(2).scale("3").analyze()}" == "3"
  expect "{Stencil.identity(2).shift([0, -1]).analyze()}" == "1 + (-Dy) h + ..."
  expect Stencil.zero(2).analyze() fails :zero_stencil
}

test "a second power of h is an error, even at the center" {
  expect "{Stencil.identity(1).add(Stencil.identity(1).over_h(-1)).analyze()}" == "1 + (1) h + ..."
}

test "many dimensions are analyzed" {
  var sum = Stencil.zero(30)
  for axis in 0..30 { sum = sum.add(curvature().along(axis, 30)) }
  analysis = sum.analyze()
  expect analysis.derivative == Derivative.laplacian(30) and analysis.accuracy() == 2
  expect "{slope().along(2, 3).analyze()}" == "Dz + (1/6 Dz^3) h^2 + ..."
  expect "{slope().along(3, 4).analyze()}" == "D3 + (1/6 D3^3) h^2 + ..."
}

test "the report is the first two nonzero terms of the plain series" (drawn: Drawn) {
  subject = drawn.stencil(each(1..=most_dimensions))
  if subject.is_zero() { return }

  analysis = subject.analyze()
  last_power = analysis.h_power + (analysis.accuracy() else 3)
  for h_power in -2..=last_power {
    partials = model.series_term(subject.terms(), h_power)
    if h_power == analysis.h_power {
      expect partials == analysis.derivative.partials() and not partials.is_empty()
    } else if h_power == last_power and analysis.error is some(error) {
      expect partials == error.derivative.partials() and not partials.is_empty()
    } else {
      expect partials.is_empty()
    }
  }
}

test "orders and powers out of range are refused" {
  expect Derivative.partial([]) fails :no_dimensions
  expect Derivative.partial([1, -1]) fails :negative_order
  expect Derivative.partial([Int.max_value(), 1]) fails :out_of_range
  expect Stencil.identity(1).over_h(Int.min_value()).analyze() fails :out_of_range
}
