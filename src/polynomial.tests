type Exponent = Int where -2 <= it <= 2
data Drawn { x: Exponent, y: Exponent, numerator: i8, denominator: u8 }

fn polynomial(drawn: [Drawn]) -> Polynomial {
  Polynomial.of(2, drawn.map(term => Monomial {
    exponents: [term.x, term.y],
    coefficient: Fraction(term.numerator, Int(term.denominator) + 1),
  }))
}

fn in_x(coefficients: [Fraction]) -> Polynomial {
  Polynomial.of(1, List.filled_by(coefficients.size, n => Monomial {
    exponents: [n],
    coefficient: coefficients[n],
  }))
}

test "terms that cancel leave no trace" {
  product = in_x(["1/2", "1/2"]).mul(in_x(["2", "-2"]))
  expect product.monomials() == [
    Monomial { exponents: [0], coefficient: "1" },
    Monomial { exponents: [2], coefficient: "-1" },
  ]
  expect product.denominator == integers.one
}

test "equal polynomials compare equal, however they were built" (
  first: [Drawn],
  second: [Drawn],
  third: [Drawn],
) {
  (a, b, c) = (polynomial(first), polynomial(second), polynomial(third))
  expect a.add(b) == polynomial(second + first)
  expect a.mul(b) == b.mul(a)
  expect a.mul(b.add(c)) == a.mul(b).add(a.mul(c))
  expect a.scale("3/7").scale("7/3") == a
  expect a.add(a.scale("-1")) == polynomial([])
}

test "an exponent that would overflow is refused" {
  huge = Polynomial.of(1, [Monomial { exponents: [Int.max_value()], coefficient: "1" }])
  expect huge.mul(in_x(["0", "1"])) fails :out_of_range
}

expect in_x([]).add(polynomial([])) fails :dimensions_differ(1, 2)
