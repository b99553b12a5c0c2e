import stencil { Analysis, Derivative, ErrorTerm, Fraction, Problem, Room, Stencil }
import ./common { central }
import ./helpers { backward, curvature, forward, lax_wendroff, slope }

fn partial(orders: [Int], coefficient: Fraction) -> Derivative {
  Derivative.partial(orders).scale(coefficient)
}

test "a formula's weights are rounded to the places that were asked for" {
  expect central(1, 2).in_decimals(4)
    == "(0.0833 f[-2] - 0.6667 f[-1] + 0.6667 f[1] - 0.0833 f[2]) / h"

  edge = central(2, 4).one_sided([Room { before: 0 }])
  expect "{edge}".starts_with("(6515/1008 f[0] - 4609/140 f[1] + ")
  expect edge.in_decimals(3).starts_with("(6.463 f[0] - 32.921 f[1] + ")
}

test "a tie goes away from zero, and zeros at the end are dropped" {
  expect lax_wendroff().in_decimals(2) == "0.38 f[-1] + 0.75 f[0] - 0.13 f[1]"
  expect lax_wendroff().in_decimals(6) == "0.375 f[-1] + 0.75 f[0] - 0.125 f[1]"
  expect Stencil.line(0, ["-1/2", "1/2", "-5/2"]).in_decimals(0) == "-f[0] + f[1] - 3 f[2]"
}

test "a weight is rounded once, from its exact value" {
  subject = Stencil.line(0, ["1/3", "201/200"])
  expect subject.in_decimals(2) == "0.33 f[0] + 1.01 f[1]"
  expect subject.in_decimals(25) == "0.3333333333333333333333333 f[0] + 1.005 f[1]"
  expect subject.in_decimals(100) == "0.{"3".repeat(100)} f[0] + 1.005 f[1]"
  expect Stencil.line(0, ["0.44999999999999999999999"]).in_decimals(1) == "0.4 f[0]"
}

test "a weight that rounds to 1 isn't written, and one that rounds to 0 takes its sample along" {
  subject = Stencil.line(0, ["-999/1000", "1/1000", "25/2", "100"])
  expect subject.in_decimals(2) == "-f[0] + 12.5 f[2] + 100 f[3]"
  expect subject.in_decimals(0) == "-f[0] + 13 f[2] + 100 f[3]"
  expect Stencil.line(0, ["-1/1000", "9.999"]).in_decimals(2) == "10 f[1]"
}

test "a power of h with no weights left is left out" {
  faint = curvature().scale("1/1000")
  subject = Stencil.identity(1).add(faint)
  expect subject.in_decimals(3) == "f[0] + (0.001 f[-1] - 0.002 f[0] + 0.001 f[1]) / h^2"
  expect subject.in_decimals(2) == "f[0]"
  expect faint.over_h(-3).sub(Stencil.identity(1)).in_decimals(2) == "-f[0]"
}

test "a formula with nothing left is 0" {
  expect Stencil.line(0, ["1/3"]).in_decimals(0) == "0"
  expect curvature().scale("-1/1000").in_decimals(2) == "0"
  expect Stencil.zero(2).in_decimals(2) == "0"
}

test "a derivative is written in the same style" {
  mixed = partial([2, 0], "1/3").add(partial([1, 1], "-2/3")).add(partial([0, 2], "1/1000"))
  expect mixed.in_decimals(2) == "0.33 Dx^2 - 0.67 Dx Dy"
  expect mixed.in_decimals(0) == "-Dx Dy"
  expect partial([0], "999/1000").add(partial([1], "-1/8")).in_decimals(2) == "1 - 0.13 Dx"
  expect partial([0], "-999/1000").in_decimals(2) == "-1"
  expect partial([0], "-1/1000").in_decimals(2) == "0"
}

test "a report is written in the same style" {
  expect central(1, 2).analyze().in_decimals(4) == "Dx + (-0.0333 Dx^5) h^4 + ..."
  expect lax_wendroff().analyze().in_decimals(2) == "1 + (-0.5 Dx) h + ..."
  expect curvature().over_h(1).analyze().in_decimals(2) == "(Dx^2 + (0.08 Dx^4) h^2 + ...) / h"

  uneven = curvature().along(0, 2).add(curvature().along(1, 2).scale("1/100"))
  expect uneven.analyze().in_decimals(2) == "Dx^2 + 0.01 Dy^2 + (0.08 Dx^4) h^2 + ..."
  expect uneven.analyze().in_decimals(1) == "Dx^2 + (0.1 Dx^4) h^2 + ..."
}

test "a report's error gets more places if it would round away" {
  expect curvature().analyze().in_decimals(0) == "Dx^2 + (0.1 Dx^4) h^2 + ..."
  expect central(1, 4).analyze().in_decimals(2) == "Dx + (-0.002 Dx^9) h^8 + ..."

  nudge = forward()
    .sub(backward())
    .scale(Fraction.parse("0.{"0".repeat(200)}7") else panic("it's a number"))
  expect slope().add(nudge).analyze().in_decimals(each(0, 100))
    == "Dx + (0.{"0".repeat(199)}1 Dx^2) h + ..."
}

test "the derivative that an error is counted from gets more places too" {
  expect Stencil.line(0, ["-0.999", "1"]).analyze().in_decimals(2) == "0.001 + (Dx) h + ..."
  expect slope().scale("1/200").analyze().in_decimals(1) == "0.01 Dx + (0.001 Dx^3) h^2 + ..."
}

test "an exact stencil's report may round to 0" {
  third = Stencil.line(0, ["1/3"]).over_h(2).analyze()
  expect third.in_decimals(1) == "(0.3) / h^2"
  expect third.in_decimals(0) == "0"
}

test "a report keeps its leftover power of h, unless nothing else is left" {
  faint = curvature().over_h(-3).scale("1/1000").analyze()
  expect "{faint}" == "(1/1000 Dx^2 + (1/12000 Dx^4) h^2 + ...) h^3"
  expect faint.in_decimals(1) == "(0.001 Dx^2 + (0.0001 Dx^4) h^2 + ...) h^3"

  third = Stencil.line(0, ["1/3"]).over_h(-1).analyze()
  expect "{third}" == "(1/3) h"
  expect third.in_decimals(1) == "(0.3) h" and third.in_decimals(0) == "0"
}

test "a report of zero that was built by hand keeps its power of h only in fractions" {
  report = Analysis { derivative: partial([1], "0"), h_power: 1, error: none }
  expect "{report}" == "(0) h" and report.in_decimals(2) == "0"
}

test "a report that was built by hand with a zero error reads as it does in fractions" {
  error = ErrorTerm { order: 2, derivative: partial([3], "0") }
  report = Analysis { derivative: partial([1], "1"), h_power: 0, error }
  expect report.in_decimals(2) == "{report}"
}

test "writing in decimals leaves the printing in fractions as it was" {
  report = curvature().analyze()
  expect report.in_decimals(3) == "Dx^2 + (0.083 Dx^4) h^2 + ..."
  expect "{report}" == "Dx^2 + (1/12 Dx^4) h^2 + ..."

  step = lax_wendroff()
  expect step.in_decimals(0) == "f[0]"
  expect step == lax_wendroff() and "{step}" == "3/8 f[-1] + 3/4 f[0] - 1/8 f[1]"
}

test "only 0 to 100 places can be asked for" {
  places = each(-1, 101, Int.min_value(), Int.max_value())
  expect curvature().in_decimals(places) fails :bad_places(_)
  expect Stencil.zero(1).in_decimals(places) fails :bad_places(_)
  expect Derivative.laplacian(2).in_decimals(places) fails :bad_places(_)
  expect curvature().analyze().in_decimals(places) fails :bad_places(_)
  expect "{Problem.bad_places(101)}" == "expected 0 to 100 decimal places, but found 101"
}
