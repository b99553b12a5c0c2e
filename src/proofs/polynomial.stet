// Lemmas for the claims in ../polynomial.stet.

part of polynomial

proof fn one_more_monomial(
  monomials: [Monomial],
  at: Int,
  samples: Samples,
  sum: Int,
  top: Int,
  bottom: Int,
) {
  require 0 <= at < monomials.size
  require value_of(monomials[..at], samples).is_ratio(sum, bottom)
  require monomials[at].coefficient.is_ratio(top, bottom)
  claim value_of(monomials[..at + 1], samples)
    .is_ratio(sum + top * sample(samples, monomials[at].exponents), bottom)

  values = monomials[..at + 1].map(
    monomial => monomial.coefficient.value().times(sample(samples, monomial.exponents))
  )
  prove identical(
    values[..at],
    monomials[..at].map(
      monomial => monomial.coefficient.value().times(sample(samples, monomial.exponents))
    ),
  )
  multiple_over(
    monomials[at].coefficient.value(),
    sample(samples, monomials[at].exponents),
    top,
    bottom,
  )
  sum_over(
    total(values[..at]),
    values[at],
    sum,
    top * sample(samples, monomials[at].exponents),
    bottom,
  )
}

proof fn lists_every_key(
  numerators: Numerators,
  bottom: Int,
  keys: [List<Int>],
  monomials: [Monomial],
  samples: Samples,
) {
  require is_permutation(keys, numerators.keys()), monomials.size == keys.size
  require every at, monomial in monomials {
    monomial.exponents == keys[at]
      and monomial.coefficient.is_ratio(numerator_at(numerators, keys[at]), bottom)
  }

  claim value_of(monomials, samples).is_ratio(weighted_sum(numerators, samples), bottom)

  values = monomials.map(
    monomial => monomial.coefficient.value().times(sample(samples, monomial.exponents))
  )
  tops = keys.map(key => numerator_at(numerators, key) * sample(samples, key))
  prove every at, value in values { value.is_ratio(tops[at], bottom) } by {
    multiple_over(
      monomials[at].coefficient.value(),
      sample(samples, keys[at]),
      numerator_at(numerators, keys[at]),
      bottom,
    )
  }

  total_over(values, tops, bottom)
  prove tops.sum() == keys.sum(key => numerator_at(numerators, key) * sample(samples, key))
  prove keys.sum(key => numerator_at(numerators, key) * sample(samples, key))
    == numerators.keys().sum(key => numerator_at(numerators, key) * sample(samples, key))
  prove numerators.keys().sum(key => numerator_at(numerators, key) * sample(samples, key))
    == weighted_sum(numerators, samples)
}
