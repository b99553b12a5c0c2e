import stencil { Room, Shortfall, Stencil, box }
import ./common { central }
import ./helpers { Drawn, EdgeOrder, Near, curvature, laplacian, most_dimensions, slope }
import ./model

const first_point = Room { before: 0 }

test "central differences become the textbook one-sided ones" {
  expect "{slope().one_sided([first_point])}" == "(-3/2 f[0] + 2 f[1] - 1/2 f[2]) / h"
  expect "{slope().one_sided([Room { after: 0 }])}" == "(1/2 f[-2] - 2 f[-1] + 3/2 f[0]) / h"
  expect "{curvature().one_sided([first_point])}" == "(2 f[0] - 5 f[1] + 4 f[2] - f[3]) / h^2"

  expect central(1, 2).one_sided([Room { before: 1 }])
    == Stencil.line(-1, ["-1/4", "-5/6", "3/2", "-1/2", "1/12"]).over_h(1)
}

test "a corner is one-sided along both axes" {
  corner = [first_point, first_point]
  bend = curvature().one_sided([first_point])
  expect laplacian().one_sided(corner) == bend.along(0, 2).add(bend.along(1, 2))

  rise = slope().one_sided([first_point])
  mixed = slope().along(0, 2).compose(slope().along(1, 2))
  expect mixed.one_sided(corner) == rise.along(0, 2).compose(rise.along(1, 2))
}

test "a stencil that fits is left alone" {
  expect slope().one_sided([Room { before: 1, after: 1 }]) == slope()
  expect Stencil.zero(1).one_sided([Room { before: 0, after: 0 }]) == Stencil.zero(1)
}

test "a grid that's too short for the accuracy is refused" {
  expect curvature().one_sided([Room { before: 0, after: 2 }]) fails :too_few_points(Shortfall {
    wanted: 2,
    best: some(1),
  })

  expect curvature().one_sided([Room { before: 0, after: 1 }]) fails :too_few_points(Shortfall {
    wanted: 2,
    best: none,
  })

  expect laplacian().one_sided([first_point]) fails :dimensions_differ(2, 1)
}

test "an edge version doesn't keep a part that shrinks with h as fast as the error" {
  // These are steps of the heat equation, whose time step is h^2 / 4 and then just 1/4.
  identity = Stencil.identity(1)
  change = curvature().scale("1/4")
  expect identity.add(change.over_h(-2)).one_sided([first_point]) == identity
  expect identity.add(change).one_sided([first_point])
    == identity.add(change.one_sided([first_point]))
}

test "the most distant sample is brought in" {
  distant = Stencil.identity(1).shift([Int.min_value()])
  expect distant.one_sided([first_point]) == Stencil.identity(1)
}

type StepsToEdge = Int where 0 <= it <= 4

test "a side with no edge is the same as one whose edge is far away" (
  drawn: Drawn,
  power: Near,
  order: EdgeOrder,
  before: [StepsToEdge?; most_dimensions],
  after: [StepsToEdge?; most_dimensions],
) {
  dimensions = each(1..=most_dimensions)
  subject = drawn.stencil(dimensions).over_h(power)
  open = List.filled_by(dimensions, axis => Room { before: before[axis], after: after[axis] })
  wide = open.map(room => Room { before: room.before else 100, after: room.after else 100 })
  edge_order = each(1, order)
  expected = subject.one_sided(wide, edge_order) catch :too_few_points(shortfall) {
    expect subject.one_sided(open, edge_order) fails :too_few_points(same) and same == shortfall
    return
  }

  expect subject.one_sided(open, edge_order) == expected
}

test "an edge version stays inside and keeps the series, or else none could" (
  drawn: Drawn,
  before: [StepsToEdge; most_dimensions],
  after: [StepsToEdge; most_dimensions],
) {
  dimensions = each(1..=most_dimensions)
  subject = drawn.stencil(dimensions)
  if subject.is_zero() { return }

  analysis = subject.analyze()
  accuracy = analysis.accuracy() else return
  rooms = List.filled_by(dimensions, axis => Room { before: before[axis], after: after[axis] })
  inside = box(
    List.filled_by(dimensions, axis => -before[axis]),
    List.filled_by(dimensions, axis => Int(after[axis])),
  )

  folded = subject.one_sided(rooms) catch :too_few_points(shortfall) {
    // Accuracy is about polynomials of a lower degree than this, so more points than this along an
    // axis can't help. They would only make the request slow.
    useful =
      (analysis.derivative.partials().map(partial => partial.order()).max() else 0) + accuracy
    enough = inside.filter(point => every axis, step in point { step + before[axis] < useful })
    expect Stencil.approximating(analysis.derivative, enough, accuracy) fails :too_few_points(same)
      and same == shortfall
    return
  }

  expect folded.terms().all(term => inside.has(term.offset))
  for h_power in -2..analysis.h_power + accuracy {
    expect model.series_term(folded.terms(), h_power) == model.series_term(subject.terms(), h_power)
  }
}
