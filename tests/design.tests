import random
import stencil { Derivative, Fraction, Partial, Shortfall, Stencil, box }
import ./common { central, eighth_order_laplacian }
import ./helpers {
  Axis, Drawn, Few, Near, Point, curvature, cut, laplacian, most_dimensions, slope,
}
import ./model

fn weights(order: Int, low: Int, high: Int) -> Text {
  found = Stencil.approximating(Derivative.partial([order]), box([low], [high]), 1)
  found.terms().map(term => "{term.weight}").join(" ")
}

test "the weights are those of Fornberg's tables" {
  expect weights(1, -2, 2) == "1/12 -2/3 2/3 -1/12"
  expect weights(2, -4, 4) == "-1/560 8/315 -1/5 8/5 -205/72 8/5 -1/5 8/315 -1/560"
  expect weights(4, -3, 3) == "-1/6 2 -13/2 28/3 -13/2 2 -1/6"
  expect weights(1, 0, 4) == "-25/12 4 -3 4/3 -1/4"
  expect weights(0, -1, 1) == "1"
}

test "a square of offsets gives the textbook stencils" {
  square = box([-1, -1], [1, 1])
  expect Stencil.approximating(Derivative.laplacian(2), square, 2) == laplacian()
  expect Stencil.approximating(Derivative.partial([1, 1]), square, 2)
    == slope().along(0, 2).compose(slope().along(1, 2))
}

fn nine_to_the_fourth() -> List<List<Int>> { box([-4, -4, -4, -4], [4, 4, 4, 4]) }

test "the Laplacian on a box in four dimensions is the sum of the bends" {
  found = Stencil.approximating(Derivative.laplacian(4), nine_to_the_fourth(), 8)
  expect found == eighth_order_laplacian(4) and found.terms().size == 33
  expect found.terms().any(term => term.offset == [0, 0, 0, 0] and term.weight == "-205/18")
  expect Stencil.approximating(Derivative.laplacian(4), nine_to_the_fourth(), 9) fails problem
    and problem == :too_few_points(Shortfall { wanted: 9, best: 8 })
}

test "a mixed derivative on a box that's listed backward is two slopes composed" {
  found =
    Stencil.approximating(Derivative.partial([1, 1, 0, 0]), nine_to_the_fourth().reversed(), 8)
  expect found == central(1, 4).along(0, 4).compose(central(1, 4).along(1, 4))
  expect found.terms().size == 64
}

test "a sum can be possible where its parts aren't" {
  cross: List<List<Int>> = [[0, 0], [1, 1], [1, -1], [-1, 1], [-1, -1]]
  expect "{Stencil.approximating(Derivative.laplacian(2), cross, 2)}"
    == "(1/2 f[-1, -1] + 1/2 f[-1, 1] - 2 f[0, 0] + 1/2 f[1, -1] + 1/2 f[1, 1]) / h^2"
  expect Stencil.approximating(Derivative.partial([2, 0]), cross, 1) fails :too_few_points(
    Shortfall { wanted: 1, best: none }
  )
}

test "derivatives of different orders can be asked for together" {
  wanted = Derivative.partial([1]).scale("-2/3").add(Derivative.partial([2]).scale("0.1"))
  expect Stencil.approximating(wanted, box([-1], [1]), 2)
    == slope().scale("-2/3").add(curvature().scale("0.1"))
}

test "a tie goes to the stencil that's exact along the earliest axis" {
  // Any weights that add up to 1 have accuracy 1. They can be exact on x or on y, but not on both.
  expect Stencil.approximating(Derivative.partial([0, 0]), [[1, 0], [0, 1]], 1)
    == Stencil.of([([0, 1], "1")])
  expect Stencil.approximating(Derivative.partial([0, 0, 0]), [[0, 0, 1], [0, 1, 0], [1, 0, 0]], 1)
    == Stencil.of([([0, 0, 1], "1")])
}

test "too few points are refused, with the accuracy that they do allow" {
  second = Derivative.partial([2])
  expect Stencil.approximating(second, [[-1], [0], [1]], 2) == curvature()
  expect Stencil.approximating(second, [[-1], [0], [1]], 3) fails :too_few_points(Shortfall {
    wanted: 3,
    best: some(2),
  })

  expect Stencil.approximating(second, [[0], [1], [2]], 2) fails :too_few_points(Shortfall {
    wanted: 2,
    best: some(1),
  })

  expect Stencil.approximating(second, [[0], [1], [1]], 1) fails :too_few_points(Shortfall {
    wanted: 1,
    best: none,
  })

  expect Stencil.approximating(second, [], 1) fails :too_few_points(Shortfall {
    wanted: 1,
    best: none,
  })
}

test "extreme requests are answered at once" {
  (least, most) = (Int.min_value(), Int.max_value())
  expect Stencil.approximating(Derivative.partial([most]), box([-1], [1]), 1) fails :too_few_points(
    _
  )
  expect Stencil.approximating(Derivative.partial([1]), box([-1], [1]), most) fails :too_few_points(
    _
  )
  expect Stencil.approximating(Derivative.partial([1]), [[least], [0], [most]], 2).terms().size == 3
}

test "an empty box is listed at once, however long its other axes are" {
  expect box([0, 0], [1 << 40, -1]).is_empty()
}

test "a box that's empty along any axis is listed at once" (
  low: [Int; most_dimensions],
  high: [Int; most_dimensions],
) {
  axis = each(0..most_dimensions)
  var from = low.list(), to = high.list()
  if from[axis] < to[axis] { swap(edit from[axis], edit to[axis]) }
  if from[axis] > to[axis] { expect box(from, to).is_empty() }
}

test "a box lists each offset between its corners once, in order" (low: Point, high: Point) {
  dimensions = each(1..=most_dimensions)
  offsets = box(cut(low, dimensions), cut(high, dimensions))
  var count = 1
  for axis in 0..dimensions {
    count *= max(high[axis] - low[axis] + 1, 0)
    expect offsets.all(
      offset => offset.size == dimensions and low[axis] <= offset[axis] <= high[axis]
    )
  }

  expect offsets.size == count and offsets.is_sorted() and Set.of(offsets).size == count
}

test "a malformed request is refused" {
  expect Stencil.approximating(Derivative.laplacian(2), [[0]], 1) fails :dimensions_differ(2, 1)
  expect Stencil.approximating(Derivative.laplacian(1).scale("0"), [[0]], 1) fails :zero_derivative
  expect box([0], [1, 1]) fails :dimensions_differ(1, 2)
}

test "a request is refused exactly when no weights could meet it" (
  x: Few,
  y: Few,
  drawn: [(Near, Near)],
  extra: Few,
) {
  expect_as_modeled(
    Derivative.partial([x, y]),
    drawn.map(point => [point.0, point.1].list()),
    extra + 1,
  )
}

test "each subset of a small square is refused just when no weights could meet the request" {
  square = box([-1, -1], [1, 1])
  (x, y, accuracy) = each((1, 0, 2), (1, 1, 1), (0, 2, 2))
  for mask in 0..1 << square.size {
    subset = square.filter(point => ((mask >> (3 * point[0] + point[1] + 4)) & 1) == 1)
    expect_as_modeled(Derivative.partial([x, y]), subset, accuracy)
  }
}

// A multiple of a partial derivative, with an axis for each time that it differentiates.
data Summand { thirds: Near, axes: [Axis?; 3] }

fn sum_of(summands: [Summand], dimensions: Int) -> Derivative {
  var sum = Derivative.laplacian(dimensions).scale("0")
  for summand in summands {
    var orders = List.filled(dimensions, 0)
    for axis in summand.axes { orders[(axis else continue) % dimensions] += 1 }
    sum = sum.add(Derivative.partial(orders).scale(Fraction(summand.thirds, 3)))
  }

  sum
}

test "a request for a sum is refused just when no weights could meet it, in any dimensions" (
  summands: [Summand; 3],
  drawn: [Point],
  extra: Few,
) {
  dimensions = each(1..=most_dimensions)
  sum = sum_of(summands, dimensions)
  if sum.partials().is_empty() { return }
  expect_as_modeled(sum, drawn.map(point => cut(point, dimensions)), extra + 1)
}

// In many dimensions, random offsets are nearly always too few. These are always enough for some
// accuracy, unless one is left out.
test "a request on nearly a known stencil's offsets is answered or refused as modeled" (
  drawn: Drawn,
  added: [Point?; 3],
  left_out: u8?,
  extra: Few,
) {
  dimensions = each(1..=most_dimensions)
  known = drawn.stencil(dimensions)
  if known.is_zero() { return }

  var offsets = known.terms().map(term => term.offset)
  if left_out is some(at) { offsets.remove(Int(at) % offsets.size) }
  for point in added { offsets.push(cut(point else continue, dimensions)) }
  expect_as_modeled(known.analyze().derivative, offsets, extra + 1)
}

type LineSize = Int where 1 <= it <= 9
type Gap = Int where 1 <= it <= 3

// The points of a box along one axis. They needn't be next to each other.
data Line { first: Near, size: LineSize, gap: Gap }

fn Line.steps(self) -> List<Int> {
  List.filled_by(@size, at => @first + (at - @size / 2) * @gap)
}

fn shuffled_box(lines: [List<Int>], seed: u64) -> List<List<Int>> {
  var offsets: List<List<Int>> = [[]], rng = random.new(seed)
  for line in lines {
    offsets = offsets.flat_map(start => line.map(step => start + [step]))
  }

  rng.shuffle(edit offsets)
  offsets
}

test "a request on a small box, whole or less a point, is answered or refused as modeled" (
  summands: [Summand; 3],
  lines: [Line; most_dimensions],
  extra: Few,
  seed: u64,
) {
  (dimensions, longest) = each((1, 9), (2, 4), (3, 3), (4, 2))
  sum = sum_of(summands, dimensions)
  if sum.partials().is_empty() { return }

  offsets =
    shuffled_box(lines[..dimensions].map(line => line.steps().first_items(longest).list()), seed)
  expect_as_modeled(sum, offsets[each(0, 1)..], extra + 1)
}

// This is too large for the model. A test that runs too long fails, so it also limits the work.
test "on any box up to 9^4, each partial derivative is composed from its lines" (
  summands: [Summand; 3],
  lines: [Line; most_dimensions],
  seed: u64,
) {
  sum = sum_of(summands, most_dimensions)
  if sum.partials().is_empty() { return }

  offsets = shuffled_box(lines.map(line => line.steps()), seed)
  var expected = Stencil.zero(most_dimensions)
  for Partial { orders, coefficient } in sum.partials() {
    var product = Stencil.identity(most_dimensions).scale(coefficient)
    for axis, line in lines {
      if orders[axis] >= line.size {
        expect Stencil.approximating(sum, offsets, 1) fails :too_few_points(Shortfall {
          wanted: 1,
          best: none,
        })

        return
      }

      points = line.steps().map(step => [step].list())
      along = Stencil.approximating(Derivative.partial([orders[axis]]), points, 1)
      product = product.compose(along.along(axis, most_dimensions))
    }

    expected = expected.add(product)
  }

  expect Stencil.approximating(sum, offsets, 1) == expected
}

fn expect_as_modeled(derivative: Derivative, offsets: [List<Int>], wanted: Int) {
  partials = derivative.partials()
  if not model.is_possible(partials, offsets, wanted) {
    var best: Int? = none
    for accuracy in 1..wanted {
      if model.is_possible(partials, offsets, accuracy) { best = accuracy }
    }

    expect Stencil.approximating(derivative, offsets, wanted) fails :too_few_points(shortfall)
      and shortfall == Shortfall { wanted, best }
    return
  }

  found = Stencil.approximating(derivative, offsets, wanted)
  terms = found.terms()
  expect terms.all(term => offsets.has(term.offset))
  expect terms == model.preferred_terms(partials, Set.of(offsets).keys().sorted())

  // The answer has the accuracy that it reports, and the offsets allow no more.
  reached = found.analyze().accuracy()
  if reached is some(accuracy) {
    expect accuracy >= wanted and not model.is_possible(partials, offsets, accuracy + 1)
  } else {
    expect terms.all(term => term.offset.all(step => step == 0))
  }

  for h_power in -partials[partials.size - 1].order()..(reached else wanted) {
    expect model.series_term(terms, h_power) == if h_power == 0 { partials } else { [] }
  }
}
