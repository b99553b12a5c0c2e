// A slow, plain version of Taylor's theorem, in any number of dimensions. It shares only Fraction
// with the code.

import stencil { Fraction, Grid, Partial, Term }

// Returns the product of step^order / order! over the axes.
pub fn taylor_factor(offset: [Int], orders: [Int]) -> Fraction {
  var factor = Fraction(1)
  for axis, order in orders {
    for n in 1..=order { factor = factor.mul(Fraction(offset[axis], n)) }
  }

  factor
}

// Returns every way to share a degree among the axes. Those that favor earlier axes come first.
pub fn orders_of_degree(dimensions: Int, degree: Int) -> List<List<Int>> {
  if dimensions == 0 {
    return if degree == 0 { [[]] } else { [] }
  }

  var all = List<List<Int>>()
  for first in reverse 0..=degree {
    for rest in orders_of_degree(dimensions - 1, degree - first) { all.push([first] + rest) }
  }

  all
}

// Returns what multiplies h^h_power in the series of the terms.
pub fn series_term(terms: [Term], h_power: Int) -> List<Partial> {
  var partials = List<Partial>()
  for over_h in Set.of(terms.map(term => term.over_h)).keys().sorted() {
    layer = terms.filter(term => term.over_h == over_h)
    for orders in orders_of_degree(layer[0].offset.size, h_power + over_h) {
      var coefficient = Fraction(0)
      for term in layer {
        coefficient = coefficient.add(term.weight.mul(taylor_factor(term.offset, orders)))
      }

      if not coefficient.is_zero() { partials.push(Partial { orders, coefficient }) }
    }
  }

  partials
}

// Whether any weights on these points give the sum of the partials with this accuracy. Each order
// of derivative has its own power of h, and so its own weights.
pub fn is_possible(partials: [Partial], points: [List<Int>], accuracy: Int) -> Bool {
  partials.group_by(partial => partial.orders.sum()).all((order, same_order) => {
    var rows = List<List<Fraction>>()
    for degree in 0..order + accuracy {
      for orders in orders_of_degree(same_order[0].orders.size, degree) {
        rows.push(condition(same_order, points, orders))
      }
    }

    can_all_hold(rows, points.size)
  })
}

// Whether any weights on these points have the same series as the terms, before h^h_power.
pub fn can_keep(terms: [Term], points: [List<Int>], h_power: Int) -> Bool {
  terms.group_by(term => term.over_h).all((over_h, layer) => {
    var rows = List<List<Fraction>>()
    for degree in 0..h_power + over_h {
      wanted = series_term(layer, degree - over_h)
      for orders in orders_of_degree(layer[0].offset.size, degree) {
        rows.push(condition(wanted, points, orders))
      }
    }

    can_all_hold(rows, points.size)
  })
}

// Returns the terms that NOTES.md says a request gets. It goes through every monomial in turn, and
// makes the weights exact on it unless the earlier ones have settled what they give there.
pub fn preferred_terms(partials: [Partial], points: [List<Int>]) -> List<Term> {
  var terms = List<Term>()
  for order, same_order in partials.group_by(partial => partial.orders.sum()) {
    // Each row is kept under the point whose weight it ends up giving.
    var rows = Map<Int, List<Fraction>>(), degree = 0
    while rows.size < points.size {
      for orders in orders_of_degree(points[0].size, degree) {
        var row = condition(same_order, points, orders)
        for column, earlier in rows { clear(edit row, column, earlier) }
        column = row[..points.size].find_where(entry => not entry.is_zero()) else continue
        for earlier in rows.keys() { clear(edit rows[earlier], column, row) }
        rows[column] = row
      }

      degree += 1
    }

    for at, offset in points {
      weight = rows[at][points.size].div(rows[at][at]) else panic("that entry isn't zero")
      if not weight.is_zero() { terms.push(Term { offset, weight, over_h: order }) }
    }
  }

  terms
}

// The equation that gives one derivative of the series its wanted coefficient. It has an entry for
// each point's weight, and then the right side.
fn condition(wanted: [Partial], points: [List<Int>], orders: [Int]) -> List<Fraction> {
  right_side = wanted.first_where(partial => partial.orders == orders)?.coefficient else "0"
  points.map(point => taylor_factor(point, orders)) + [right_side]
}

// Looks for a contradiction by Gaussian elimination.
fn can_all_hold(take equations: List<List<Fraction>>, unknowns: Int) -> Bool {
  var rows = equations
  while rows.pop() is some(row) {
    column = row.find_where(entry => not entry.is_zero()) else continue
    if column == unknowns { return false }

    for edit other in rows { clear(edit other, column, row) }
  }

  true
}

// Subtracts the multiple of `other` that leaves a zero in the column.
fn clear(edit row: List<Fraction>, column: Int, other: [Fraction]) {
  ratio = row[column].div(other[column]) else panic("that entry isn't zero")
  if ratio.is_zero() { return }
  for at, entry in other { row[at] = row[at].sub(entry.mul(ratio)) }
}

// Returns what the terms give at a point when h is 2/3, or none if a sample is missing.
pub fn value_at(terms: [Term], grid: Grid<Fraction>, point: [Int]) -> Fraction? {
  var sum = Fraction(0)
  for term in terms {
    sample = try grid.get(List.filled_by(point.size, axis => point[axis] + term.offset[axis]))
    var part = term.weight.mul(sample)
    for _ in 0..term.over_h { part = part.mul("3/2") }
    sum = sum.add(part)
  }

  sum
}
