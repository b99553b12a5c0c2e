import stencil { Stencil, Term }
import ./helpers {
  Drawn, Near, Point, backward, curvature, cut, forward, laplacian, most_dimensions, slope,
}

test "familiar stencils are built from the one-sided differences" {
  expect forward().compose(backward()) == curvature()
  expect forward().add(backward()).scale("1/2") == slope()
  expect forward().sub(backward()).over_h(1) == curvature()
  expect forward().shift([-1]) == backward()
}

test "a stencil prints as its formula" {
  expect "{laplacian()}" == "(f[-1, 0] + f[0, -1] - 4 f[0, 0] + f[0, 1] + f[1, 0]) / h^2"
  expect "{Stencil.identity(1).add(slope())}" == "f[0] + (-1/2 f[-1] + 1/2 f[1]) / h"
  expect "{forward().over_h(-3)}" == "(-f[0] + f[1]) h^2"
  expect "{Stencil.zero(3)}" == "0"
}

test "a minus after another power of h takes the place of the plus" {
  center = Stencil.identity(1)
  expect "{center.over_h(-1).sub(center)}" == "(f[0]) h - f[0]"
  expect "{center.over_h(-1).add(Stencil.line(0, ["-1", "2"]))}" == "(f[0]) h - f[0] + 2 f[1]"
  expect "{center.sub(center.shift([1]).over_h(1))}" == "f[0] + (-f[1]) / h"
}

test "repeated offsets add up, and zero weights are dropped" {
  written = Stencil.of([([1], "1/3"), ([0], "0"), ([1], "1/6"), ([2], "1"), ([2], "-1")])
  expect written.terms() == [Term { offset: [1], weight: "1/2" }]
}

test "weights stay exact far beyond 64 bits" {
  average = Stencil.line(0, ["1/2", "1/2"])
  var smoothing = Stencil.identity(1)
  for _ in 0..100 { smoothing = smoothing.compose(average) }
  expect "{smoothing.terms()[50].weight}"
    == "12611418068195524166851562157/158456325028528675187087900672"
}

test "each operation can be undone exactly" (first: Drawn, second: Drawn, to: Point, power: Near) {
  dimensions = each(1..=most_dimensions)
  (a, b, distance) = (first.stencil(dimensions), second.stencil(dimensions), cut(to, dimensions))
  expect a.add(b).sub(b) == a
  expect a.scale("-7/11").scale("-11/7") == a
  expect a.shift(distance).shift(distance.map(step => -step)) == a
  expect a.over_h(power).over_h(-power) == a
}

test "dimensions have to agree" {
  expect Stencil.of([]) fails :no_dimensions
  expect Stencil.of([([], "1")]) fails :no_dimensions
  expect Stencil.of([([0], "1"), ([0, 1], "1")]) fails :dimensions_differ(1, 2)
  expect slope().add(laplacian()) fails :dimensions_differ(1, 2)
  expect laplacian().compose(slope()) fails :dimensions_differ(2, 1)
  expect slope().shift([]) fails :dimensions_differ(1, 0)
  expect laplacian().along(0, 3) fails :dimensions_differ(1, 2)
  expect slope().along(each(-1, 2), 2) fails :no_such_axis(_)
}

test "an offset or a power that would overflow is refused" {
  expect slope().shift([each(Int.min_value(), Int.max_value())]) fails :out_of_range
  expect slope().over_h(Int.max_value()) fails :out_of_range
}
