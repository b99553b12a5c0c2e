// Giving the symbol h a value, for a grid or a wave.

part of stencil

// Gives h a value, which leaves a plain weight for each offset. That suits a loop or a matrix of
// your own.
pub fn Stencil.weights_at(self, spacing: Fraction) -> List<(List<Int>, Fraction)> fails Problem {
  claim if spacing.top() <= 0 { fails :bad_spacing }
  claim if succeeds {
    every samples: Samples {
      value_of_weights(result, samples).is_same(value_with_spacing(@terms(), spacing, samples))
    }
  }

  claim if succeeds {
    every (offset, weight) in result { offset.size == @dimensions() and weight.top() != 0 }
  }

  claim if succeeds {
    every at in 1..result.size { result[at - 1].0 < result[at].0 }
  }

  if spacing.sign() <= 0 { fail :bad_spacing }

  terms = @terms()
  plain = terms.map(term => term.with_spacing(spacing))
  merged = from_terms(@dimensions(), plain)
  merged_terms = merged.terms()
  prove every term in merged_terms { term.over_h == 0 }
  weights = merged_terms.map(term => (term.offset, term.weight))
  prove every samples: Samples {
    value_of_weights(weights, samples).is_same(value_with_spacing(terms, spacing, samples))
  } by {
    prove value_of_weights(weights, samples) == value_of_terms(merged_terms, samples)
    ratio.same_in_turn(
      value_of_terms(merged_terms, samples),
      merged.value(samples),
      value_of_terms(plain, samples),
    )
    spacing_keeps_value(terms, plain, spacing, samples)
    ratio.same_in_turn(
      value_of_terms(merged_terms, samples),
      value_of_terms(plain, samples),
      value_with_spacing(terms, spacing, samples),
    )
  }

  weights
}

fn Term.with_spacing(self, h: Fraction) -> Term fails Problem {
  proved require h.top() > 0
  claim if succeeds { result.offset == @offset and result.over_h == 0 }
  claim if succeeds { result.weight.value().is_same(@weight_when(h)) }

  factor = power_of(h, -i128(@over_h))
  weight = @weight.mul(factor)
  proof ratio.same_in_turn(weight.value(), @weight.value().mul(factor.value()), @weight_when(h))
  Term { offset: @offset, weight }
}

fn power_of(base: Fraction, exponent: i128) -> Fraction fails Problem {
  claim if succeeds and base.top() > 0 { result.value().is_same(base.value().power(exponent)) }

  size = Size.of(exponent.abs()) else fail :out_of_range
  (above, below) = (base.numerator.pow(size), base.denominator.pow(size))
  if exponent >= 0 {
    Fraction.from_integers(above, below)
  } else {
    Fraction.from_integers(below, above)
  }
}

fn exact_spacing<T: Scalar>(spacing: T) -> Fraction fails Problem {
  if spacing.exact() is some(h) and h.sign() > 0 { h } else { fail :bad_spacing }
}
