// Lemmas for the claims in stencil.stet and its parts.

part of stencil

proof fn spacing_keeps_value(terms: [Term], plain: [Term], h: Fraction, samples: Samples) {
  require h.top() > 0, plain.size == terms.size
  require every at, term in plain {
    term.offset == terms[at].offset
      and term.over_h == 0
      and term.weight.value().is_same(terms[at].weight_when(h))
  }

  claim value_of_terms(plain, samples).is_same(value_with_spacing(terms, h, samples))

  ratio.total_same(
    plain.map(term => term.weight.value().times(sample(samples, term.point()))),
    terms.map(term => term.weight_when(h).times(sample(samples, [0] + term.offset))),
  )
}
