// A slow, plain version of Taylor's theorem in two dimensions. It shares only Fraction with the
// code.

import stencil { Fraction, Partial, Term }

// Returns step^order / order!.
pub fn taylor_factor(step: Int, order: Int) -> Fraction {
  var factor = Fraction(1)
  for n in 1..=order { factor = factor.mul(Fraction(step, n)) }
  factor
}

// Returns what multiplies h^h_power in the series of the terms.
pub fn series_term(terms: [Term], h_power: Int) -> List<Partial> {
  var partials = List<Partial>()
  for over_h in Set.of(terms.map(term => term.over_h)).keys().sorted() {
    order = h_power + over_h
    for along_y in 0..=order {
      along_x = order - along_y
      var coefficient = Fraction(0)
      for term in terms.filter(term => term.over_h == over_h) {
        factor = taylor_factor(term.offset[0], along_x).mul(taylor_factor(term.offset[1], along_y))
        coefficient = coefficient.add(term.weight.mul(factor))
      }

      if not coefficient.is_zero() {
        partials.push(Partial { orders: [along_x, along_y], coefficient })
      }
    }
  }

  partials
}
