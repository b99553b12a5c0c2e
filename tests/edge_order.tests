import stencil { Fraction, Room, Shortfall, Stencil, box }
import ./helpers {
  Drawn, EdgeOrder, Few, Near, curvature, laplacian, lax_wendroff, most_dimensions, shortfall_of,
  smoother,
}
import ./model

const first_point = Room { before: 0 }

test "a higher order keeps more of a time step" {
  step = lax_wendroff()
  expect "{step.one_sided([first_point])}" == "9/8 f[0] - 1/8 f[1]"
  expect "{step.one_sided([first_point], edge_order: 1)}" == "9/8 f[0] - 1/8 f[1]"
  expect "{step.one_sided([first_point], edge_order: 2)}" == "3/2 f[0] - 1/2 f[1]"
  expect "{step.one_sided([first_point], edge_order: 3)}" == "15/8 f[0] - 5/4 f[1] + 3/8 f[2]"
}

test "the order is a minimum, and a higher one keeps the error too" {
  expect "{curvature().one_sided([first_point], 1)}" == "(2 f[0] - 5 f[1] + 4 f[2] - f[3]) / h^2"

  third_order = curvature().one_sided([first_point], 3)
  expect "{third_order}" == "(3 f[0] - 9 f[1] + 10 f[2] - 5 f[3] + f[4]) / h^2"
  expect "{third_order.analyze()}" == "Dx^2 + (1/12 Dx^4) h^2 + ..."
}

test "a room that can't keep the order is refused" {
  two_points = Room { before: 0, after: 1 }
  expect shortfall_of(smoother(), [two_points], 3) == Shortfall { wanted: 3, best: 2 }
  expect smoother().one_sided([two_points], 2) == Stencil.identity(1)
  expect shortfall_of(curvature(), [two_points], 1) == Shortfall { wanted: 2, best: none }
  expect shortfall_of(curvature(), [two_points], 3) == Shortfall { wanted: 3, best: none }
}

test "samples that cancel let a room keep more than its size suggests" {
  // On two points, x (x - 1) is lost unless its values at -1 and at 3 cancel, as they do here.
  balanced = Stencil.of([([-1], "3"), ([3], "-1")])
  two_points = Room { before: 0, after: 1 }
  expect balanced.one_sided([two_points], 3) == Stencil.line(0, ["8", "-6"])
  expect shortfall_of(balanced, [two_points], 4) == Shortfall { wanted: 4, best: 3 }
}

test "a stencil that fits is left alone, whatever the order" {
  order = each(1, 4, Int.max_value())
  expect smoother().one_sided([Room { before: 1, after: 1 }], order) == smoother()
  expect Stencil.zero(1).one_sided([Room { before: 0, after: 0 }], order) == Stencil.zero(1)
}

test "a huge order is refused at once, even if an axis is long or has no end" {
  wanted = each(1 << 50, Int.max_value())
  subject = laplacian().over_h(each(-5, 0, 5))
  long = Room { before: 0, after: 1 << 40 }
  expect shortfall_of(subject, [each(first_point, long), Room { before: 0, after: 5 }], wanted)
    == Shortfall { wanted, best: 4 }
  expect shortfall_of(subject, [long, long], wanted) == Shortfall { wanted, best: (1 << 40) - 1 }
}

test "a version with more samples than a list can hold is refused" {
  expect curvature().one_sided([first_point], Int.max_value()) fails :out_of_range
}

test "the most distant samples are brought in at any order" {
  distant = Stencil.identity(1).shift([each(Int.min_value(), Int.max_value())])
  room = Room { before: 1, after: 1 }
  for h_power in 0..3 {
    expect model.series_term(distant.one_sided([room], 3).terms(), h_power)
      == model.series_term(distant.terms(), h_power)
  }

  expect shortfall_of(distant, [room], 4) == Shortfall { wanted: 4, best: 3 }
  expect distant.one_sided([Room { before: 1 << 40, after: 1 << 40 }]).terms().size == 1
}

test "a version stays inside and keeps the order, or else no weights could" (
  drawn: Drawn,
  power: Near,
  order: EdgeOrder,
  before: [Few; most_dimensions],
  after: [Few; most_dimensions],
) {
  dimensions = each(1..=most_dimensions)
  expect_kept_or_impossible(
    drawn.stencil(dimensions).over_h(power),
    List.filled_by(dimensions, axis => (Int(before[axis]), Int(after[axis]))),
    order,
  )
}

// Drawn stencils seldom have samples that cancel on both sides of a room.
test "every small line of weights keeps its order inside a room, or else no weights could" {
  weights = List.filled_by(5, _ => Fraction(each(-1, 0, 1)))
  line = Stencil.line(-2, weights).add(Stencil.identity(1).shift([3]))
  for before in 0..=2 {
    for after in 0..=2 {
      for order in 1..=6 { expect_kept_or_impossible(line, [(before, after)], order) }
    }
  }
}

fn expect_kept_or_impossible(subject: Stencil, sides: [(Int, Int)], order: Int) {
  if subject.is_zero() { return }

  (analysis, terms) = (subject.analyze(), subject.terms())
  wanted = max(order, analysis.accuracy() else 1)
  rooms = sides.map(((before, after)) => Room { before, after })
  inside = box(sides.map(side => -side.0), sides.map(side => side.1))
  version = subject.one_sided(rooms, order) catch :too_few_points(shortfall) {
    best = shortfall.best else 0
    expect shortfall.wanted == wanted and best < wanted and shortfall.best != 0
    expect model.can_keep(terms, inside, analysis.h_power + best)
    expect not model.can_keep(terms, inside, analysis.h_power + best + 1)
    return
  }

  expect version.terms().all(term => inside.has(term.offset))
  for h_power in -4..analysis.h_power + wanted {
    expect model.series_term(version.terms(), h_power) == model.series_term(terms, h_power)
  }

  if order <= (analysis.accuracy() else order) { expect version == subject.one_sided(rooms) }
}
