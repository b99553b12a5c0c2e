// Which derivative a stencil approximates, and how accurately.

part of stencil

// On a smooth function, the stencil gives
//
//     h^h_power * (derivative + error.derivative * h^error.order + higher powers of h).
//
// `h_power` is 0 if the stencil was divided by the right power of h. If there's no error, the
// stencil is exact on every function, which means that it reads only the point itself.
pub data Analysis { derivative: Derivative, h_power: Int, error: ErrorTerm? }
pub data ErrorTerm { order: Int, derivative: Derivative }

// Returns the order of accuracy, or none if the stencil is exact.
pub fn Analysis.accuracy(self) -> Int? { @error?.order }

// An analysis prints as the start of a series, such as "Dx^2 + (1/12 Dx^4) h^2 + ...".
pub Analysis is Shown {
  fn text(self) -> Text { @formula(:fractions) }
}

// Writes the analysis with its coefficients rounded as `Stencil.in_decimals` rounds weights. The
// accuracy is read from where the derivative and the error stand, so if either would round away
// altogether, it gets the fewest extra places that show it.
pub fn Analysis.in_decimals(self, places: Int) -> Text fails Problem {
  claim succeeds == (0 <= places <= 100)

  @formula(:decimals(checked_places(places)))
}

fn Analysis.formula(self, style: Style) -> Text {
  series = match @error {
    some(error) => {
      error_term = notation.times_h(error.derivative.kept_in_sight(style), error.order)
      "{@derivative.kept_in_sight(style)} + {error_term} + ..."
    }
    // An exact stencil has no accuracy to lose, so it may round away, along with its power of h.
    none if style is :decimals(_) => @derivative.shown(style) else return "0"
    none => @derivative.formula(style)
  }

  notation.times_h(series, @h_power)
}

fn Derivative.kept_in_sight(self, style: Style) -> Text {
  @formula(match style {
    :fractions => :fractions
    :decimals(places) => :decimals(places_to_show_any(@partials(), places))
  })
}

fn places_to_show_any(partials: [Partial], wanted: Size) -> Size {
  proved require every partial in partials { partial.coefficient.top() != 0 }
  claim result >= wanted
  claim if partials.size > 0 { shows_any(partials, result) }
  claim every fewer in wanted..result { not shows_any(partials, fewer) }

  needed = partials.map(partial => decimals.places_to_show(partial.coefficient)).min()
  max(wanted, needed else 0)
}

spec fn shows_any(partials: [Partial], places: Int) -> Bool {
  any partial in partials { decimals.is_half_a_unit_or_more(partial.coefficient, places) }
}

// Finds the first two terms of the stencil's Taylor series that aren't exactly zero.
pub fn Stencil.analyze(self) -> Analysis fails Problem {
  claim if succeeds { @has_term(result.h_power, result.derivative) }
  claim if succeeds and result.error is some(error) {
    error.order >= 1 and @has_term(result.h_power + error.order, error.derivative)
  }

  // There's no other term before the error, or at all if there's no error.
  claim if succeeds {
    every h_power: Int {
      if h_power != result.h_power
          and not (result.error is some(error) and h_power >= result.h_power + error.order) {
        @has_no_term(h_power)
      }
    }
  }

  claim if fails :zero_stencil {
    every h_power: Int { @has_no_term(h_power) }
  }

  series = @series_start()
  leading = series.first() else fail :zero_stencil
  error = series.get(1).map(next => ErrorTerm {
    order: next.h_power.checked_sub(leading.h_power) else fail Problem.out_of_range,
    derivative: next.derivative,
  })

  Analysis { derivative: leading.derivative, h_power: leading.h_power, error }
}

// Taylor's theorem: what multiplies h^h_power and the partial derivative with these orders, in the
// stencil's series. Only the terms that have the matching power of 1/h count. It's the sum of their
// weights times x^2 y / (2! 1!) at their offsets, if the orders are [2, 1].
pub spec fn Stencil.series(self, h_power: Int, orders: [Int]) -> Ratio {
  moment = @top(:layer(orders.sum() - h_power, :monomial(orders)))
  Ratio {
    top: if taylor.are_orders(orders, @dimensions()) { moment } else { 0 },
    bottom: @bottom() * integers.factorial_product(orders),
  }
}

pub spec fn Stencil.has_no_term(self, h_power: Int) -> Bool {
  every orders: List<Int> { @series(h_power, orders).top == 0 }
}

// Whether the series has a term in h^h_power, and it's exactly this derivative.
pub spec fn Stencil.has_term(self, h_power: Int, derivative: Derivative) -> Bool {
  not @has_no_term(h_power)
    and derivative.dimensions() == @dimensions()
    and every orders: List<Int> {
      derivative.coefficient(orders).is_same(@series(h_power, orders))
    }
}
