// Compares formulas in decimals with a slow model, which rounds by long division, and leaves the
// layout to the printing in fractions.

import big { Integer }
import stencil { Analysis, Derivative, ErrorTerm, Fraction, Partial, Stencil }
import ./helpers { Drawn, Near, Point, cut, most_dimensions }

type Places = Int where 0 <= it <= 100
type Digit = Int where 0 <= it <= 9
type Shrink = Int where 0 <= it <= 6

// Halves and tenths make ties and carries, and the other divisors make digits that never end.
data Amount { top: Int, divisor: Digit, tenths: Shrink }
data Written { offset: Point, amount: Amount, over_h: Near }

fn Amount.exact(self) -> Fraction { Fraction(@top, (@divisor + 1) * Int(10).pow(@tenths)) }

fn unit(places: Int) -> Fraction {
  Fraction.from_integers(Integer.from_int(1), Integer.from_int(10).pow(places))
}

fn is_less(a: Fraction, b: Fraction) -> Bool { a.sub(b).sign() < 0 }

// Returns the whole part of the amount's size, and its first digits after the point.
fn long_division(amount: Fraction, places: Int) -> (Text, Text) {
  first = amount.numerator.abs().div_rem_floor(amount.denominator) else panic("it isn't zero")
  var left = copy first.remainder, digits = ""
  for _ in 0..places {
    next = left.mul_int(10).div_rem_floor(amount.denominator) else panic("it isn't zero")
    digits.add("{next.quotient}")
    left = next.remainder
  }

  ("{first.quotient}", digits)
}

// Cuts the digits off, and goes up by a unit if the first one that's lost is 5 or more.
fn rounded(amount: Fraction, places: Int) -> Fraction {
  (whole, digits) = long_division(amount, places + 1)
  kept = Fraction.parse("{whole}.{digits[..places]}") else panic("these are digits")
  size = if digits[places] >= '5' { kept.add(unit(places)) } else { kept }
  expect not is_less(unit(places).mul("1/2"), size.sub(amount.abs()).abs())
  size.mul(Fraction(amount.sign()))
}

// Rewrites each fraction in a formula with as many places as it takes.
fn spelled_out(formula: Str) -> Text {
  formula.split(' ')
    .map(word => {
      if word == "/" or not word.has('/') { return copy word }
      number = word.trim_chars(ascii_set("(-)"))
      amount = Fraction.parse(number) else panic("it's a fraction")
      var places = 1
      while rounded(amount, places) != amount { places += 1 }
      (whole, digits) = long_division(amount, places)
      word.replace(number, "{whole}.{digits}")
    })
    .join(" ")
}

fn rounded_stencil(exact: Stencil, places: Int) -> Stencil {
  var sum = Stencil.zero(exact.dimensions())
  for term in exact.terms() {
    sum = sum.add(Stencil.of([(term.offset, rounded(term.weight, places))]).over_h(term.over_h))
  }

  sum
}

fn rounded_derivative(exact: Derivative, places: Int) -> Derivative {
  var sum = exact.scale("0")
  for Partial { orders, coefficient } in exact.partials() {
    sum = sum.add(Derivative.partial(orders).scale(rounded(coefficient, places)))
  }

  sum
}

fn still_visible(exact: Derivative, places: Int) -> Derivative {
  var enough = places
  while rounded_derivative(exact, enough).partials().is_empty() { enough += 1 }
  rounded_derivative(exact, enough)
}

test "a stencil in decimals is its rounded weights, laid out as in fractions" (
  terms: [Written?; 6],
  few: Shrink,
  many: Places,
) {
  dimensions = each(1, most_dimensions)
  var subject = Stencil.zero(dimensions)
  for slot in terms {
    Written { offset, amount, over_h } = slot else continue
    subject = subject.add(Stencil.of([(cut(offset, dimensions), amount.exact())]).over_h(over_h))
  }

  for places in [Int(few), many] {
    expect subject.in_decimals(places) == spelled_out("{rounded_stencil(subject, places)}")
  }
}

test "a derivative in decimals is its rounded coefficients, laid out as in fractions" (
  partials: [(Point, Amount)?; 6],
  few: Shrink,
  many: Places,
) {
  dimensions = each(1, most_dimensions)
  var subject = Derivative.laplacian(dimensions).scale("0")
  for slot in partials {
    (point, amount) = slot else continue
    orders = cut(point, dimensions).map(order => order.abs())
    subject = subject.add(Derivative.partial(orders).scale(amount.exact()))
  }

  for places in [Int(few), many] {
    expect subject.in_decimals(places) == spelled_out("{rounded_derivative(subject, places)}")
  }
}

test "a report in decimals has both its terms, at their own powers of h" (
  drawn: Drawn,
  factor: Amount,
  places: Shrink,
) {
  subject = drawn.stencil(each(1..=most_dimensions)).scale(factor.exact())
  if subject.is_zero() { return }

  report = subject.analyze()
  expected = match report.error {
    some(error) => Analysis {
      ..report,
      derivative: still_visible(report.derivative, places),
      error: ErrorTerm { ..error, derivative: still_visible(error.derivative, places) },
    }
    none => Analysis { ..report, derivative: rounded_derivative(report.derivative, places) }
  }

  is_gone = expected.derivative.partials().is_empty()
  expect report.in_decimals(places) == if is_gone { "0" } else { spelled_out("{expected}") }
}

test "every thousandth from -1.1 to 1.1 is rounded as the model rounds it" {
  places = each(0..=3)
  for top in -1100..=1100 {
    subject = Stencil.line(0, [Fraction(top, 1000)])
    expect subject.in_decimals(places) == spelled_out("{rounded_stencil(subject, places)}")
  }
}
