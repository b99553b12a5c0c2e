// Lemmas for the claims in ../taylor.stet.

part of taylor

// Whether some orders of this degree begin with the chosen ones.
spec fn Unfinished.is_start(self, axes: Int, degree: Int) -> Bool {
  @orders.size <= axes
    and is_sized(@rest, axes - @orders.size)
    and (every order in @orders { order >= 0 })
    and if @orders.size == axes { @orders.sum() == degree } else { @orders.sum() <= degree }
}

// What's still to be added to the moment with these orders.
spec fn Unfinished.share(self, orders: [Int]) -> Int { share_of(@orders, @rest, orders) }

spec fn share_of(chosen: [Int], rest: Numerators, orders: [Int]) -> Int {
  if chosen.is_prefix_of(orders) { moment(rest, orders[chosen.size..]) } else { 0 }
}

proof fn no_axes_left(rest: Numerators) {
  require is_sized(rest, 0)
  claim moment(rest, []) == numerator_at(rest, [])

  prove every entry in rest.entry_list() {
    sample(:monomial([]), entry.key) == sample(only([]), entry.key)
  }

  polynomial.only_picks_one(rest, [])
}

proof fn center_has_no_moment(weights: Polynomial, orders: [Int]) {
  require orders.sum() > 0,
    every offset, _ in weights.numerators {
      every step in offset { step == 0 }
    }

  claim coefficient(weights, orders).top == 0

  if orders.size == weights.variables {
    prove every entry in weights.numerators.entry_list() {
      sample(:monomial(orders), entry.key) == 0
    } by {
      monomial_is_zero_at_center(orders, entry.key)
    }
  }
}

proof fn monomial_is_zero_at_center(orders: [Int], point: [Int]) {
  require orders.size == point.size, orders.sum() > 0, every step in point { step == 0 }
  claim monomial_at(orders, point) == 0

  if orders[0] <= 0 { monomial_is_zero_at_center(orders[1..], point[1..]) }
}

proof fn over_factorials(
  moments: Numerators,
  bottom: Int,
  monomials: [Monomial],
  partials: Polynomial,
  orders: [Int],
) {
  require bottom > 0, monomials.size == moments.size
  require every at, entry in moments.entry_list() {
    monomials[at].exponents == entry.key
      and monomials[at].coefficient.is_ratio(
        entry.value.value(),
        bottom * factorial_product(entry.key),
      )
  }

  require partials.value(only(orders)).is_same(value_of(monomials, only(orders)))
  claim partials.coefficient(orders)
    .is_ratio(numerator_at(moments, orders), bottom * factorial_product(orders))

  values = monomials.map(
    monomial => monomial.coefficient.value().times(sample(only(orders), monomial.exponents))
  )
  tops = moments.entry_list().map(entry => entry.value.value() * sample(only(orders), entry.key))
  prove every at, value in values {
    value.is_ratio(tops[at], bottom * factorial_product(orders))
  } by {
    prove sample(only(orders), monomials[at].exponents)
      == if monomials[at].exponents == orders { 1 } else { 0 }
  }

  ratio.total_over(values, tops, bottom * factorial_product(orders))
  polynomial.only_picks_one(moments, orders)
  ratio.same_in_turn(partials.coefficient(orders), value_of(monomials, only(orders)), Ratio {
    top: tops.sum(),
    bottom: bottom * factorial_product(orders),
  })
}

proof fn first_axis_factors_out(order: Int, orders: [Int], point: [Int]) {
  require point.size > 0
  claim sample(:monomial([order] + orders), point)
    == big.power(point[0], order) * sample(:monomial(orders), point[1..])
}
