// Lemmas for the claims in ../polynomial.stet.

part of polynomial

proof fn one_more_monomial(
  monomials: [Monomial],
  at: Int,
  samples: Samples,
  sum: Int,
  top: Int,
  bottom: Int,
) {
  require 0 <= at < monomials.size
  require value_of(monomials[..at], samples).is_ratio(sum, bottom)
  require monomials[at].coefficient.is_ratio(top, bottom)
  claim value_of(monomials[..at + 1], samples)
    .is_ratio(sum + top * sample(samples, monomials[at].exponents), bottom)
}

proof fn lists_every_key(
  numerators: Numerators,
  bottom: Int,
  keys: [List<Int>],
  monomials: [Monomial],
  samples: Samples,
) {
  require is_permutation(keys, numerators.keys()), monomials.size == keys.size
  require every at, monomial in monomials {
    monomial.exponents == keys[at]
      and monomial.coefficient.is_ratio(numerator_at(numerators, keys[at]), bottom)
  }

  claim value_of(monomials, samples).is_ratio(weighted_sum(numerators, samples), bottom)

  values = monomials.map(
    monomial => monomial.coefficient.value().times(sample(samples, monomial.exponents))
  )
  tops = keys.map(key => numerator_at(numerators, key) * sample(samples, key))

  total_over(values, tops, bottom)
  prove numerators.keys().sum(key => numerator_at(numerators, key) * sample(samples, key))
    == weighted_sum(numerators, samples)
}

// Multiplying by a polynomial that only reads one point moves the samples by that much.
pub proof fn times_one_point(
  outer: Polynomial,
  inner: Polynomial,
  point: [Int],
  product: Polynomial,
  samples: Samples,
) {
  require every others: Samples { inner.gives(others, sample(others, point), 1) }
  require product.gives(
    samples,
    sum_in_turn(outer.numerators, inner.numerators, samples),
    outer.bottom() * inner.bottom(),
  )
  claim product.value(samples).is_same(outer.value(:around(point, samples)))

  moved: Samples = :around(point, samples)
  prove every entry in outer.numerators.entry_list() {
    sum_around(entry.key, inner.numerators, samples) == inner.bottom() * sample(moved, entry.key)
  } by {
    prove sum_around(entry.key, inner.numerators, samples)
      == weighted_sum(inner.numerators, :around(entry.key, samples))
    prove vector_sum(point, entry.key) == vector_sum(entry.key, point)
  }

  sum_scaled(
    outer.numerators.entry_list(),
    inner.bottom(),
    entry => entry.value.value() * sample(moved, entry.key),
    entry => entry.value.value() * sum_around(entry.key, inner.numerators, samples),
  )
  prove sum_in_turn(outer.numerators, inner.numerators, samples)
    == inner.bottom() * weighted_sum(outer.numerators, moved)
}

pub proof fn only_picks_one(numerators: Numerators, point: [Int]) {
  claim weighted_sum(numerators, only(point)) == numerator_at(numerators, point)

  prove every entry in numerators.entry_list() {
    sample(only(point), entry.key) == if entry.key == point { 1 } else { 0 }
  }
}
