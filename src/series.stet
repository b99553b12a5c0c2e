// Finds the start of a stencil's Taylor series. A layer is the terms that have the same power of h,
// and the series is the sum of its layers' series.

part of stencil

data SeriesTerm { h_power: Int, derivative: Derivative }

// Two layers reach the same power of h by derivatives of different orders, so they can't cancel.
// The first two terms of the whole series are therefore among the first two of each layer's.
fn Stencil.series_start(self) -> List<SeriesTerm> fails Problem {
  claim never fails :zero_stencil
  claim if succeeds {
    result.size <= 2 and every term in result { @has_term(term.h_power, term.derivative) }
  }

  claim if succeeds and result.size == 2 { result[0].h_power < result[1].h_power }
  claim if succeeds {
    every h_power: Int {
      (any term in result { term.h_power == h_power })
        or (result.size == 2 and h_power > result[1].h_power)
        or @has_no_term(h_power)
    }
  }

  var by_power = Map<Int, Derivative>()
  terms = @terms()
  layers = terms.group_by(term => term.over_h)
  for over_h, layer in layers {
    invariant every h_power, derivative in by_power {
      derivative.dimensions() == @dimensions() and not @has_no_term(h_power)
    }

    // Each coefficient comes from just one layer, and is in place once that layer is done.
    invariant every h_power: Int {
      every orders: List<Int> {
        if _rest.has(orders.sum() - h_power) or not layers.has(orders.sum() - h_power) {
          gathered(by_power, h_power, orders).top == 0
        } else {
          is_late(by_power, h_power)
            or gathered(by_power, h_power, orders).is_same(@series(h_power, orders))
        }
      }
    }

    weights = weights_of(@dimensions(), layer)
    prove every orders: List<Int> {
      taylor.coefficient(weights, orders).is_same(@series(orders.sum() - over_h, orders))
    } by {
      layer_has_its_series(self, terms, over_h, weights, orders)
    }

    prove every h_power: Int {
      if has_degree(weights, h_power + over_h) { not @has_no_term(h_power) }
    } by {
      layer_gives_term(self, weights, over_h, h_power)
    }

    spec before = by_power
    add_layer(edit by_power, over_h, weights)
    prove every h_power: Int {
      every orders: List<Int> {
        if orders.sum() - h_power == over_h {
          is_late(by_power, h_power)
            or gathered(by_power, h_power, orders).is_same(@series(h_power, orders))
        } else {
          if gathered(before, h_power, orders).is_same(@series(h_power, orders)) {
            gathered(by_power, h_power, orders).is_same(@series(h_power, orders))
          }
        }
      }
    }
  }

  prove every h_power: Int {
    every orders: List<Int> {
      if not layers.has(orders.sum() - h_power) { @series(h_power, orders).top == 0 }
    }
  } by {
    if not layers.has(orders.sum() - h_power) {
      no_layer_has_no_series(self, terms, h_power, orders)
    }
  }

  prove every h_power: Int {
    every orders: List<Int> {
      is_late(by_power, h_power)
        or gathered(by_power, h_power, orders).is_same(@series(h_power, orders))
    }
  }

  prove every h_power, derivative in by_power {
    is_late(by_power, h_power) or @has_term(h_power, derivative)
  }

  first_two(by_power)
}

// Returns the terms with the two lowest powers, or all if there are fewer.
fn first_two(by_power: Map<Int, Derivative>) -> List<SeriesTerm> {
  claim result.size <= 2
  claim every term in result {
    by_power.has(term.h_power)
      and identical(term.derivative, by_power[term.h_power])
      and not is_late(by_power, term.h_power)
  }

  claim if result.size == 2 { result[0].h_power < result[1].h_power }
  claim every h_power, _ in by_power {
    (any term in result { term.h_power == h_power })
      or (result.size == 2 and h_power > result[1].h_power)
  }

  powers = by_power.keys().sorted()
  proof permutation_distinct(powers, by_power.keys(), key => key)

  powers.first_items(2).map(h_power => SeriesTerm { h_power, derivative: by_power[h_power] })
}

// Adds the first two terms of a layer's series. The other layers' coefficients stay as they were.
fn add_layer(edit by_power: Map<Int, Derivative>, over_h: Int, weights: Polynomial) fails Problem {
  proved require weights.variables >= 1
  proved require every _, derivative in by_power { derivative.dimensions() == weights.variables }
  claim never fails :zero_stencil
  claim if succeeds {
    every h_power, _ in old by_power { by_power.has(h_power) }
  }

  claim if succeeds {
    every h_power, derivative in by_power {
      derivative.dimensions() == weights.variables
        and ((old by_power).has(h_power) or has_degree(weights, h_power + over_h))
    }
  }

  claim if succeeds {
    every h_power: Int {
      every orders: List<Int> {
        if orders.sum() - h_power != over_h {
          gathered(by_power, h_power, orders).is_same(gathered(old by_power, h_power, orders))
        } else {
          is_late(by_power, h_power)
            or gathered(old by_power, h_power, orders).top != 0
            or gathered(by_power, h_power, orders).is_same(taylor.coefficient(weights, orders))
        }
      }
    }
  }

  parts = first_two_parts(weights)
  for at, found in parts {
    invariant every h_power: Int {
      by_power.has(h_power)
        == ((old by_power).has(h_power)
          or any done in parts[..at] { done.degree - over_h == h_power })
    }

    invariant every h_power: Int {
      every orders: List<Int> {
        if orders.sum() - h_power == over_h
            and any done in parts[..at] { done.degree == orders.sum() } {
          gathered(old by_power, h_power, orders).top != 0
            or gathered(by_power, h_power, orders).is_same(taylor.coefficient(weights, orders))
        } else {
          gathered(by_power, h_power, orders).is_same(gathered(old by_power, h_power, orders))
        }
      }
    }

    h_power = found.degree.checked_sub(over_h) else fail :out_of_range
    add_term(edit by_power, h_power, Derivative { polynomial: found.partials })
  }

  prove every found in parts { has_degree(weights, found.degree) } by {
    part_has_degree(found, weights)
  }

  prove if parts.size == 2 {
    by_power.has(parts[0].degree - over_h) and by_power.has(parts[1].degree - over_h)
  }
}

// The claims only cover a sum in which one side is zero, since no two layers share a coefficient.
fn add_term(edit by_power: Map<Int, Derivative>, h_power: Int, derivative: Derivative)
    fails Problem {
  proved require every _, sum in by_power { sum.dimensions() == derivative.dimensions() }
  claim succeeds
  claim every _, sum in by_power { sum.dimensions() == derivative.dimensions() }
  claim every other: Int {
    by_power.has(other) == (other == h_power or (old by_power).has(other))
  }

  claim every other: Int {
    every orders: List<Int> {
      if other != h_power or derivative.coefficient(orders).top == 0 {
        gathered(by_power, other, orders).is_same(gathered(old by_power, other, orders))
      } else {
        gathered(old by_power, other, orders).top != 0
          or gathered(by_power, other, orders).is_same(derivative.coefficient(orders))
      }
    }
  }

  merged = if by_power.get(h_power) is some(sum) { sum.add(derivative) } else { derivative }

  prove every orders: List<Int> {
    (derivative.coefficient(orders).top != 0
        or merged.coefficient(orders).is_same(gathered(by_power, h_power, orders)))
      and (gathered(by_power, h_power, orders).top != 0
        or merged.coefficient(orders).is_same(derivative.coefficient(orders)))
  } by {
    ratio.plus_zero(
      merged.coefficient(orders),
      gathered(by_power, h_power, orders),
      derivative.coefficient(orders),
    )
  }

  by_power[h_power] = merged
}

fn first_two_parts(weights: Polynomial) -> List<taylor.Part> {
  proved require weights.variables >= 1
  claim result.size <= 2
  claim every found in result {
    taylor.is_part(found.partials, weights, found.degree) and not found.partials.is_zero()
  }

  claim if result.size == 2 { result[0].degree < result[1].degree }
  claim every orders: List<Int> {
    (any found in result { found.degree == orders.sum() })
      or (result.size == 2 and orders.sum() > result[1].degree)
      or taylor.coefficient(weights, orders).top == 0
  }

  first = taylor.first_part(weights) else return []
  second = taylor.first_part(weights, first.degree + 1) else return [first]
  [first, second]
}

// Leaves out the terms' power of h.
fn weights_of(dimensions: Dimensions, layer: [Term]) -> Polynomial {
  claim result.variables == dimensions
  claim every samples: Samples {
    result.value(samples).is_same(value_without_h(layer, samples))
  }

  Polynomial.of(dimensions, layer.map(term => Monomial {
    exponents: term.offset,
    coefficient: term.weight,
  }))
}
