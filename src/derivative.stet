// What a stencil approximates.

part of stencil

// A sum of multiples of partial derivatives, such as Dx^2 + Dy^2. Each monomial's exponents are the
// orders of a partial derivative.
pub type Derivative { polynomial: Polynomial } where polynomial.variables >= 1

pub Derivative is Equal

// `orders` says how many times to differentiate along each axis, so [2, 1] is Dx^2 Dy.
pub data Partial { orders: List<Int>, coefficient: Fraction }

pub fn Derivative.partial(orders: [Int]) -> Derivative fails Problem {
  claim if succeeds { result.dimensions() == orders.size }
  claim if succeeds {
    every other: List<Int> {
      result.coefficient(other).is_ratio(if other == orders { 1 } else { 0 }, 1)
    }
  }

  if orders.is_empty() { fail :no_dimensions }
  if orders.any(order => order < 0) { fail :negative_order }
  if orders.sum(order => i128(order)) > Int.max_value() { fail :out_of_range }

  single = Polynomial.of(orders.size, [Monomial { exponents: orders, coefficient: "1" }])
  prove every other: List<Int> {
    single.coefficient(other).is_ratio(if other == orders { 1 } else { 0 }, 1)
  } by {
    polynomial.only_picks_one(single.numerators, other)
    prove single.gives(polynomial.only(other), sample(polynomial.only(other), orders), 1)
  }

  Derivative { polynomial: single }
}

pub fn Derivative.laplacian(dimensions: Dimensions) -> Derivative {
  monomials = List.filled_by(dimensions, axis => Monomial {
    exponents: on_axis(2, axis, dimensions),
    coefficient: "1",
  })

  Derivative { polynomial: Polynomial.of(dimensions, monomials) }
}

pub fn Derivative.dimensions(self) -> Dimensions { @polynomial.variables }

// Returns the partial derivatives whose coefficients aren't zero. Lower orders come first, and then
// earlier axes.
pub fn Derivative.partials(self) -> List<Partial> {
  claim every partial in result {
    partial.coefficient.top() != 0
      and partial.coefficient.value().is_same(@coefficient(partial.orders))
  }

  claim every orders: List<Int> {
    result.count(partial => partial.orders == orders)
      == if @coefficient(orders).top == 0 { 0 } else { 1 }
  }

  monomials = @polynomial.monomials()
  partials = monomials.reversed()
    .map(monomial => Partial { orders: monomial.exponents, coefficient: monomial.coefficient })
    .sorted_by(partial => partial.order())
  prove every orders: List<Int> {
    partials.count(partial => partial.orders == orders)
      == if @coefficient(orders).top == 0 { 0 } else { 1 }
  } by {
    keys = @polynomial.numerators.keys()
    prove partials.count(partial => partial.orders == orders)
      == monomials.reversed().count(monomial => monomial.exponents == orders)
    prove monomials.reversed().count(monomial => monomial.exponents == orders)
      == monomials.count(monomial => monomial.exponents == orders)
    prove monomials.count(monomial => monomial.exponents == orders)
      == monomials.map(monomial => monomial.exponents).count_of(orders)
    permutation_count_of(monomials.map(monomial => monomial.exponents), keys, orders)
    prove keys.count_of(orders) == if @polynomial.numerators.has(orders) { 1 } else { 0 }
  }

  partials
}

pub fn Partial.order(self) -> Int { @orders.sum() }

pub fn Derivative.add(self, other: Derivative) -> Derivative fails Problem {
  claim fails == (@dimensions() != other.dimensions())
  claim if succeeds { result.dimensions() == @dimensions() }
  claim if succeeds {
    every orders: List<Int> {
      result.coefficient(orders).is_same(@coefficient(orders).plus(other.coefficient(orders)))
    }
  }

  sum = Derivative { polynomial: @polynomial.add(other.polynomial) }
  prove every orders: List<Int> {
    sum.coefficient(orders).is_same(@coefficient(orders).plus(other.coefficient(orders)))
  } by {
    polynomial.only_picks_one(@polynomial.numerators, orders)
    polynomial.only_picks_one(other.polynomial.numerators, orders)
  }

  sum
}

pub fn Derivative.scale(self, factor: Fraction) -> Derivative {
  claim every orders: List<Int> {
    result.coefficient(orders).is_same(@coefficient(orders).mul(factor.value()))
  }

  scaled = Derivative { polynomial: @polynomial.scale(factor) }
  prove every orders: List<Int> {
    scaled.coefficient(orders).is_same(@coefficient(orders).mul(factor.value()))
  } by {
    polynomial.only_picks_one(@polynomial.numerators, orders)
  }

  scaled
}

// The axes print as Dx, Dy and Dz, or as D0, D1 and so on if there are more than three.
pub Derivative is Shown {
  fn text(self) -> Text { @formula(:fractions) }
}

// Writes the derivative with its coefficients rounded as `Stencil.in_decimals` rounds weights.
pub fn Derivative.in_decimals(self, places: Int) -> Text fails Problem {
  claim succeeds == (0 <= places <= 100)

  @formula(:decimals(checked_places(places)))
}

fn Derivative.formula(self, style: Style) -> Text { @shown(style) else "0" }

// Returns none if no coefficient is shown in this style.
fn Derivative.shown(self, style: Style) -> Text? {
  notation.sum(
    @partials(),
    style,
    partial => partial.coefficient,
    partial => notation.partial(partial.orders),
  )
}

// What multiplies the partial derivative with these orders.
pub spec fn Derivative.coefficient(self, orders: [Int]) -> Ratio { @polynomial.coefficient(orders) }
