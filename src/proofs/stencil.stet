// Lemmas for the claims in stencil.stet and its parts.

part of stencil

proof fn spacing_keeps_value(terms: [Term], plain: [Term], h: Fraction, samples: Samples) {
  require h.top() > 0, plain.size == terms.size
  require every at, term in plain {
    term.offset == terms[at].offset
      and term.over_h == 0
      and term.weight.value().is_same(terms[at].weight_when(h))
  }

  claim value_of_terms(plain, samples).is_same(value_with_spacing(terms, h, samples))

  ratio.total_same(
    plain.map(term => term.weight.value().times(sample(samples, term.point()))),
    terms.map(term => term.weight_when(h).times(sample(samples, [0] + term.offset))),
  )
}

spec fn value_without_h(terms: [Term], samples: Samples) -> Ratio {
  total(terms.map(term => term.weight.value().times(sample(samples, term.offset))))
}

// The coefficient that has been gathered so far.
spec fn gathered(by_power: Map<Int, Derivative>, h_power: Int, orders: [Int]) -> Ratio {
  if by_power.has(h_power) {
    by_power[h_power].coefficient(orders)
  } else {
    Ratio { top: 0, bottom: 1 }
  }
}

// Whether two lower powers have been found, so that this one no longer matters.
spec fn is_late(by_power: Map<Int, Derivative>, h_power: Int) -> Bool {
  any first, _ in by_power {
    any second, _ in by_power { first < second < h_power }
  }
}

proof fn layer_is_read_alone(terms: [Term], over_h: Int, samples: Samples) {
  claim value_of_terms(terms, :layer(over_h, samples))
    .is_same(value_without_h(terms.filter(term => term.over_h == over_h), samples))

  if terms.last() is some(last) {
    earlier = terms[..terms.size - 1]
    layer = earlier.filter(term => term.over_h == over_h)
    added = last.weight.value().times(sample(:layer(over_h, samples), last.point()))
    layer_is_read_alone(earlier, over_h, samples)
    prove last.point()[1..] == last.offset
    prove sample(:layer(over_h, samples), last.point())
      == if last.over_h == over_h { sample(samples, last.offset) } else { 0 }
    prove value_of_terms(terms, :layer(over_h, samples))
      == value_of_terms(earlier, :layer(over_h, samples)).plus(added)
    ratio.plus_same(
      added,
      value_of_terms(earlier, :layer(over_h, samples)),
      value_without_h(layer, samples),
    )
    if last.over_h == over_h {
      prove identical(terms.filter(term => term.over_h == over_h), layer + [last])
      prove value_without_h(layer + [last], samples) == value_without_h(layer, samples).plus(added)
    } else {
      prove identical(terms.filter(term => term.over_h == over_h), layer)
    }
  }
}

proof fn layer_has_its_series(
  whole: Stencil,
  terms: [Term],
  over_h: Int,
  weights: Polynomial,
  orders: [Int],
) {
  spec layer = terms.filter(term => term.over_h == over_h)

  require every samples: Samples { whole.value(samples).is_same(value_of_terms(terms, samples)) }
  require weights.value(:monomial(orders)).is_same(value_without_h(layer, :monomial(orders)))
  require weights.variables == whole.dimensions()

  claim taylor.coefficient(weights, orders).is_same(whole.series(orders.sum() - over_h, orders))

  layered: Samples = :layer(over_h, :monomial(orders))
  layer_is_read_alone(terms, over_h, :monomial(orders))
  ratio.same_in_turn(
    whole.value(layered),
    value_without_h(layer, :monomial(orders)),
    weights.value(:monomial(orders)),
  )
}

proof fn no_layer_has_no_series(whole: Stencil, terms: [Term], h_power: Int, orders: [Int]) {
  require every samples: Samples { whole.value(samples).is_same(value_of_terms(terms, samples)) }
  require every term in terms { term.over_h != orders.sum() - h_power }
  claim whole.series(h_power, orders).top == 0

  layered: Samples = :layer(orders.sum() - h_power, :monomial(orders))
  layer_is_read_alone(terms, orders.sum() - h_power, :monomial(orders))
  prove whole.value(layered).top == 0
}

spec fn has_degree(weights: Polynomial, degree: Int) -> Bool {
  any orders: List<Int> {
    orders.sum() == degree and taylor.coefficient(weights, orders).top != 0
  }
}

proof fn part_has_degree(found: taylor.Part, weights: Polynomial) {
  require taylor.is_part(found.partials, weights, found.degree), not found.partials.is_zero()
  claim has_degree(weights, found.degree)

  orders = found.partials.numerators.entry_list()[0].key
  prove found.partials.coefficient(orders).top != 0
}

proof fn layer_gives_term(whole: Stencil, weights: Polynomial, over_h: Int, h_power: Int) {
  require every orders: List<Int> {
    taylor.coefficient(weights, orders).is_same(whole.series(orders.sum() - over_h, orders))
  }

  require has_degree(weights, h_power + over_h)
  claim not whole.has_no_term(h_power)

  prove every orders: List<Int> {
    if orders.sum() == h_power + over_h and taylor.coefficient(weights, orders).top != 0 {
      whole.series(h_power, orders).top != 0
    }
  }
}

// Whether the series has this term, and no other before h^limit.
spec fn Stencil.has_only(self, h_power: Int, derivative: Derivative, limit: Int) -> Bool {
  @has_term(h_power, derivative) and every other: Int {
    if other != h_power and other < limit { @has_no_term(other) }
  }
}

// Two series that have the same first term agree until one of them has its error.
proof fn same_start_agrees(a: Stencil, b: Stencil, first: Int, derivative: Derivative, limit: Int) {
  require a.has_only(first, derivative, limit), b.has_only(first, derivative, limit)
  claim a.agrees_before(b, limit)

  prove every h_power: Int {
    every orders: List<Int> {
      if h_power < limit { a.series(h_power, orders).is_same(b.series(h_power, orders)) }
    }
  } by {
    if h_power == first {
      ratio.same_in_turn(
        a.series(h_power, orders),
        derivative.coefficient(orders),
        b.series(h_power, orders),
      )
    }
  }
}

proof fn no_difference_is_same_series(
  a: Stencil,
  b: Stencil,
  difference: Stencil,
  h_power: Int,
  orders: [Int],
) {
  spec samples = Samples.layer(orders.sum() - h_power, :monomial(orders))

  require a.dimensions() == b.dimensions() and difference.dimensions() == a.dimensions()
  require difference.value(samples).is_same(a.value(samples).plus(b.value(samples).times(-1)))

  claim if difference.series(h_power, orders).top == 0 {
    a.series(h_power, orders).is_same(b.series(h_power, orders))
  }

  if taylor.are_orders(orders, a.dimensions()) and difference.top(samples) == 0 {
    ratio.no_difference(
      difference.value(samples),
      a.value(samples),
      b.value(samples),
      integers.factorial_product(orders),
    )
  }
}
