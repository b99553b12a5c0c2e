// Which derivative a stencil approximates, and how accurately.

part of stencil

// On a smooth function, the stencil gives
//
//     h^h_power * (derivative + error.derivative * h^error.order + higher powers of h).
//
// `h_power` is 0 if the stencil was divided by the right power of h. If there's no error, the
// stencil is exact on every function, which means that it reads only the point itself.
pub data Analysis { derivative: Derivative, h_power: Int, error: ErrorTerm? }
pub data ErrorTerm { order: Int, derivative: Derivative }

// Returns the order of accuracy, or none if the stencil is exact.
pub fn Analysis.accuracy(self) -> Int? { @error?.order }

// An analysis prints as the start of a series, such as "Dx^2 + (1/12 Dx^4) h^2 + ...".
pub Analysis is Shown {
  fn text(self) -> Text {
    series = match @error {
      some(error) => "{@derivative} + {notation.times_h("{error.derivative}", error.order)} + ..."
      none => "{@derivative}"
    }

    notation.times_h(series, @h_power)
  }
}

// Finds the first two terms of the stencil's Taylor series that aren't exactly zero.
pub fn Stencil.analyze(self) -> Analysis fails Problem {
  series = @series_start()
  leading = series.first() else fail :zero_stencil
  error = series.get(1).map(next => ErrorTerm {
    order: next.h_power.checked_sub(leading.h_power) else fail Problem.out_of_range,
    derivative: next.derivative,
  })

  Analysis { derivative: leading.derivative, h_power: leading.h_power, error }
}

data SeriesTerm { h_power: Int, derivative: Derivative }

// Two layers reach the same power of h by derivatives of different orders, so they can't cancel.
// The first two terms of the whole series are therefore among the first two of each layer's.
fn Stencil.series_start(self) -> List<SeriesTerm> fails Problem {
  var by_power = Map<Int, Derivative>()
  for over_h, layer in @terms().group_by(term => term.over_h) {
    for found in first_two_parts(weights_of(@dimensions(), layer)) {
      h_power = found.degree.checked_sub(over_h) else fail :out_of_range
      derivative = Derivative { polynomial: found.partials }
      by_power[h_power] = if by_power.get(h_power) is some(sum) {
        sum.add(derivative)
      } else {
        derivative
      }
    }
  }

  powers = by_power.keys().sorted()
  powers.first_items(2).map(h_power => SeriesTerm { h_power, derivative: by_power[h_power] })
}

fn first_two_parts(weights: Polynomial) -> List<taylor.Part> {
  first = taylor.first_part(weights) else return []
  second = taylor.first_part(weights, first.degree + 1) else return [first]
  [first, second]
}

// Leaves out the terms' power of h.
fn weights_of(dimensions: Dimensions, layer: [Term]) -> Polynomial {
  Polynomial.of(dimensions, layer.map(term => Monomial {
    exponents: term.offset,
    coefficient: term.weight,
  }))
}
