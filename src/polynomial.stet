// Polynomials in several variables, whose coefficients are fractions and whose exponents may be
// negative. A stencil is such a polynomial in the steps along each axis, so composing two stencils
// multiplies them.

part proofs/polynomial

import big { Integer }
import ./fraction { Fraction }
import ./integers { divide_exactly, gcd }
import ./problem { Problem, check_dimensions }
import ./ratio { Ratio, same_as_third, total, total_over }

// The numerator for each list of exponents.
pub type Numerators = Map<List<Int>, Integer>

// All the coefficients share one denominator, which spares arithmetic a gcd for each product. It's
// the least one, and no numerator is zero, so `==` compares values.
pub type Polynomial {
  pub readonly variables: Size,
  pub readonly numerators: Numerators,
  pub readonly denominator: Integer,
} where denominator.sign() > 0
  claim is_sized(@numerators, @variables)
  claim every _, numerator in @numerators { numerator.value() != 0 }

pub data Monomial { exponents: List<Int>, coefficient: Fraction }

// Monomials that have the same exponents are added up.
pub fn Polynomial.of(variables: Size, monomials: [Monomial]) -> Polynomial {
  require monomials.all(monomial => monomial.exponents.size == variables)
  claim result.variables == variables
  claim every key, _ in result.numerators {
    any monomial in monomials { monomial.exponents == key }
  }

  claim every samples: Samples { result.value(samples).is_same(value_of(monomials, samples)) }

  denominator = fraction.common_denominator(monomials.map(monomial => monomial.coefficient))
  var numerators = Numerators()
  for at, monomial in monomials {
    invariant is_sized(numerators, variables)
    invariant every key, _ in numerators {
      any added in monomials { added.exponents == key }
    }

    invariant every samples: Samples {
      value_of(monomials[..at], samples)
        .is_ratio(weighted_sum(numerators, samples), denominator.value())
    }

    spec before = numerators
    numerator = monomial.coefficient.numerator_over(denominator)
    add_to(edit numerators, monomial.exponents, numerator)
    prove every samples: Samples {
      value_of(monomials[..at + 1], samples)
        .is_ratio(weighted_sum(numerators, samples), denominator.value())
    } by {
      one_more_monomial(
        monomials,
        at,
        samples,
        weighted_sum(before, samples),
        numerator.value(),
        denominator.value(),
      )
    }
  }

  reduced = in_lowest_terms(variables, numerators, denominator)
  prove every samples: Samples { reduced.value(samples).is_same(value_of(monomials, samples)) } by {
    same_as_third(
      reduced.value(samples),
      value_of(monomials, samples),
      weighted_sum(numerators, samples),
      denominator.value(),
    )
  }

  reduced
}

// Returns the monomials that aren't zero, sorted by their exponents.
pub fn Polynomial.monomials(self) -> List<Monomial> {
  claim every monomial in result {
    @numerators.has(monomial.exponents)
      and monomial.coefficient.value().is_same(@coefficient(monomial.exponents))
  }

  claim is_permutation(result.map(monomial => monomial.exponents), @numerators.keys())
  claim every samples: Samples { @value(samples).is_same(value_of(result, samples)) }
  claim every monomial in result {
    monomial.exponents.size == @variables and monomial.coefficient.top() != 0
  }

  claim every at in 1..result.size { result[at - 1].exponents < result[at].exponents }

  keys = @numerators.keys().sorted()
  prove every at in 1..keys.size { keys[at - 1] <= keys[at] }
  prove every at in 1..keys.size { keys[at - 1] != keys[at] }

  monomials = keys.map(exponents => Monomial {
    exponents,
    coefficient: Fraction.from_integers(@numerators[exponents], @denominator),
  })

  prove every samples: Samples { @value(samples).is_same(value_of(monomials, samples)) } by {
    lists_every_key(@numerators, @bottom(), keys, monomials, samples)
  }

  monomials
}

pub fn Polynomial.is_zero(self) -> Bool { @numerators.is_empty() }

pub fn Polynomial.add(self, other: Polynomial) -> Polynomial fails Problem {
  claim fails == (@variables != other.variables)
  claim if succeeds { result.variables == @variables }
  claim if succeeds {
    every samples: Samples {
      result.gives(
        samples,
        weighted_sum(@numerators, samples) * other.bottom()
          + weighted_sum(other.numerators, samples) * @bottom(),
        @bottom() * other.bottom(),
      )
    }
  }

  check_dimensions(@variables, other.variables)
  var sum = Numerators()
  add_multiple(edit sum, @numerators, other.denominator)
  add_multiple(edit sum, other.numerators, @denominator)
  in_lowest_terms(@variables, sum, @denominator.mul(other.denominator))
}

pub fn Polynomial.scale(self, factor: Fraction) -> Polynomial {
  claim result.variables == @variables
  claim every samples: Samples {
    result.gives(
      samples,
      weighted_sum(@numerators, samples) * factor.top(),
      @bottom() * factor.bottom(),
    )
  }

  var scaled = Numerators()
  add_multiple(edit scaled, @numerators, factor.numerator)
  in_lowest_terms(@variables, scaled, @denominator.mul(factor.denominator))
}

pub fn Polynomial.mul(self, other: Polynomial) -> Polynomial fails Problem {
  claim if succeeds { result.variables == @variables }
  claim if succeeds {
    every samples: Samples {
      result.gives(
        samples,
        sum_in_turn(@numerators, other.numerators, samples),
        @bottom() * other.bottom(),
      )
    }
  }

  check_dimensions(@variables, other.variables)
  var product = Numerators()
  for exponents, numerator in @numerators {
    invariant every samples: Samples {
      weighted_sum(product, samples)
        == sum_in_turn(@numerators, other.numerators, samples) - _rest.entry_list()
          .sum(entry => entry.value.value() * sum_around(entry.key, other.numerators, samples))
    }

    add_moved_multiple(edit product, other.numerators, exponents, numerator)
  }

  in_lowest_terms(@variables, product, @denominator.mul(other.denominator))
}

pub fn add_to(edit sum: Numerators, exponents: [Int], amount: Integer) {
  claim every other: List<Int> {
    sum.has(other) == (other == exponents or (old sum).has(other))
  }

  claim every other: List<Int> {
    numerator_at(sum, other)
      == numerator_at(old sum, other) + if other == exponents { amount.value() } else { 0 }
  }

  claim every samples: Samples {
    weighted_sum(sum, samples)
      == weighted_sum(old sum, samples) + amount.value() * sample(samples, exponents)
  }

  edit numerator = sum.get_or_insert(exponents, integers.zero)
  numerator = numerator.add(amount)
}

fn add_multiple(edit sum: Numerators, added: Numerators, factor: Integer) {
  claim every samples: Samples {
    weighted_sum(sum, samples)
      == weighted_sum(old sum, samples) + factor.value() * weighted_sum(added, samples)
  }

  for exponents, numerator in added {
    invariant every samples: Samples {
      weighted_sum(sum, samples)
        == weighted_sum(old sum, samples) + factor.value() * (
          weighted_sum(added, samples)
            - _rest.entry_list().sum(entry => entry.value.value() * sample(samples, entry.key))
        )
    }

    add_to(edit sum, exponents, numerator.mul(factor))
  }
}

fn add_moved_multiple(edit sum: Numerators, added: Numerators, distance: [Int], factor: Integer)
    fails Problem {
  claim if is_sized(old sum, distance.size) { is_sized(sum, distance.size) }
  claim if succeeds {
    every samples: Samples {
      weighted_sum(sum, samples)
        == weighted_sum(old sum, samples) + factor.value() * sum_around(distance, added, samples)
    }
  }

  for exponents, numerator in added {
    invariant every samples: Samples {
      weighted_sum(sum, samples)
        == weighted_sum(old sum, samples) + factor.value() * (
          sum_around(distance, added, samples) - _rest.entry_list()
            .sum(entry => entry.value.value() * sample(samples, vector_sum(entry.key, distance)))
        )
    }

    add_to(edit sum, moved(exponents, distance), numerator.mul(factor))
  }
}

pub fn moved(point: [Int], distance: [Int]) -> List<Int> fails Problem {
  require point.size == distance.size
  claim if succeeds { result == vector_sum(point, distance) }

  List.filled_by(
    point.size,
    axis => point[axis].checked_add(distance[axis]) else fail Problem.out_of_range,
  )
}

fn in_lowest_terms(variables: Size, numerators: Numerators, denominator: Integer) -> Polynomial {
  proved require is_sized(numerators, variables)
  claim result.variables == variables
  claim every key, _ in result.numerators { numerators.has(key) }
  claim every samples: Samples {
    result.gives(samples, weighted_sum(numerators, samples), denominator.value())
  }

  var common = copy denominator
  for _, numerator in numerators { common = gcd(common, numerator) }

  Polynomial {
    variables,
    numerators: divided(numerators, common),
    denominator: divide_exactly(denominator, common),
  }
}

// Leaves out the numerators that are zero.
fn divided(numerators: Numerators, factor: Integer) -> Numerators {
  claim every exponents, quotient in result { numerators.has(exponents) and quotient.value() != 0 }
  claim every samples: Samples {
    weighted_sum(result, samples) * factor.value() == weighted_sum(numerators, samples)
  }

  var quotients = Numerators()
  for exponents, numerator in numerators {
    invariant every done, quotient in quotients {
      numerators.has(done) and not _rest.has(done) and quotient.value() != 0
    }

    invariant every samples: Samples {
      weighted_sum(quotients, samples) * factor.value()
        == weighted_sum(numerators, samples)
          - _rest.entry_list().sum(entry => entry.value.value() * sample(samples, entry.key))
    }

    if not numerator.is_zero() {
      add_to(edit quotients, exponents, divide_exactly(numerator, factor))
    }
  }

  quotients
}

// The claims read a polynomial as a stencil: each list of exponents is a point, and its coefficient
// weights the sample there. Whole samples are enough, since any others are a multiple of them.
pub spec type Samples =
  // Any values at any points, and zero elsewhere.
  | listed(List<Sample>)
  // The values of a monomial with these exponents, such as x^2 y for [2, 1].
  | monomial(List<Int>)
  // Those samples where the first coordinate has this value, read by the other coordinates. They're
  // zero elsewhere.
  | layer(Int, Samples)
  // The same samples, with this point as their origin.
  | around(List<Int>, Samples)

pub spec data Sample { point: List<Int>, value: Int }

pub spec fn sample(samples: Samples, point: [Int]) -> Int {
  opaque
  match samples {
    :listed(all) => all.sum(known => if known.point == point { known.value } else { 0 })
    :monomial(exponents) => monomial_at(exponents, point)
    :layer(first, within) => if point.first() == first { sample(within, point[1..]) } else { 0 }
    :around(center, unmoved) => sample(unmoved, vector_sum(point, center))
  }
}

pub spec fn monomial_at(exponents: [Int], point: [Int]) -> Int {
  if exponents.is_empty() or point.is_empty() { return 1 }
  big.power(point[0], exponents[0]) * monomial_at(exponents[1..], point[1..])
}

pub spec fn vector_sum(a: [Int], b: [Int]) -> [Int] {
  range_list(0, min(a.size, b.size)).map(axis => a[axis] + b[axis])
}

// What the weights give at the origin.
pub spec fn weighted_sum(weights: Numerators, samples: Samples) -> Int {
  weights.entry_list().sum(entry => entry.value.value() * sample(samples, entry.key))
}

// What the weights give at `center`.
pub spec fn sum_around(center: [Int], weights: Numerators, samples: Samples) -> Int {
  weights.entry_list()
    .sum(entry => entry.value.value() * sample(samples, vector_sum(entry.key, center)))
}

// What `outer` gives at the origin, once `inner` has been applied at every point.
pub spec fn sum_in_turn(outer: Numerators, inner: Numerators, samples: Samples) -> Int {
  outer.entry_list().sum(entry => entry.value.value() * sum_around(entry.key, inner, samples))
}

pub spec fn Polynomial.bottom(self) -> Int { @denominator.value() }

// Whether the polynomial gives exactly top / bottom at the origin.
pub spec fn Polynomial.gives(self, samples: Samples, top: Int, bottom: Int) -> Bool {
  weighted_sum(@numerators, samples) * bottom == top * @bottom()
}

pub spec fn Polynomial.value(self, samples: Samples) -> Ratio {
  Ratio { top: weighted_sum(@numerators, samples), bottom: @bottom() }
}

// What a list of monomials gives at the origin.
pub spec fn value_of(monomials: [Monomial], samples: Samples) -> Ratio {
  total(
    monomials.map(
      monomial => monomial.coefficient.value().times(sample(samples, monomial.exponents))
    )
  )
}

pub spec fn is_sized(numerators: Numerators, variables: Int) -> Bool {
  every exponents, _ in numerators { exponents.size == variables }
}

pub spec fn numerator_at(numerators: Numerators, exponents: [Int]) -> Int {
  if numerators.has(exponents) { numerators[exponents].value() } else { 0 }
}

pub spec fn Polynomial.coefficient(self, exponents: [Int]) -> Ratio {
  Ratio { top: numerator_at(@numerators, exponents), bottom: @bottom() }
}

// The samples that are 1 at the point, and 0 elsewhere.
pub spec fn only(point: [Int]) -> Samples { :listed([Sample { point, value: 1 }]) }
