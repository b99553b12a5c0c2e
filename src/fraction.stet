// Exact fractions of any size.

import big { Integer, Nat }
import type_parts { Nothing }
import ./integers { divide_exactly, gcd }
import ./ratio { Ratio }

// A fraction is kept in lowest terms, so `==` compares values. Where a Fraction is expected, a
// literal such as "-1/12", "3" or "0.25" is one, and a misspelled literal stops the build.
pub type Fraction { pub readonly numerator: Integer, pub readonly denominator: Integer }
  where denominator.sign() > 0

pub Fraction is Equal

pub Fraction is Shown {
  fn text(self) -> Text {
    if @denominator == integers.one { "{@numerator}" } else { "{@numerator}/{@denominator}" }
  }
}

pub Fraction is FromLiteral<()> {
  fn plan(pieces: [Str], _known: [Nothing?]) -> Fraction fails Refused {
    Fraction.parse(pieces[0]) else fail Refused { message: "write a fraction as 3, -1/12 or 0.25" }
  }

  fn fill(plan: Fraction, .._holes: ()) -> Fraction { plan }
}

pub fn Fraction.new(numerator: Int, denominator: Int = 1) -> Fraction {
  require denominator != 0
  claim result.is_ratio(numerator, denominator)

  Fraction.from_integers(Integer.from_int(numerator), Integer.from_int(denominator))
}

pub fn Fraction.from_integers(numerator: Integer, denominator: Integer) -> Fraction {
  require not denominator.is_zero()
  claim result.is_ratio(numerator.value(), denominator.value())

  common = gcd(numerator, denominator).mul_int(denominator.sign())
  Fraction {
    numerator: divide_exactly(numerator, common),
    denominator: divide_exactly(denominator, common),
  }
}

// Returns the float's exact value, so 0.1 isn't 1/10. An infinity or a NaN has none.
pub fn Fraction.from_float(number: F64) -> Fraction? {
  (digits, exponent) = try split_float(number)
  numerator = Integer.from_int(digits).shl(max(exponent, 0))
  Fraction.from_integers(numerator, integers.one.shl(max(-exponent, 0)))
}

// A finite float is exactly digits * 2^exponent, with at most 53 bits in the digits.
pub fn split_float(number: F64) -> (Int, Int)? {
  (mantissa, exponent) = number.frexp()
  (try (mantissa * F64(1 << 53)).to_int(), exponent - 53)
}

// Reads a whole number, a ratio such as "-1/12" or a decimal such as "0.25".
pub fn Fraction.parse(text: Str) -> Fraction? {
  if text.cut('/') is (above, some(below)) {
    denominator = (try Nat.parse_decimal(below, text.size)).to_integer()
    if denominator.is_zero() { return none }
    return Fraction.from_integers(try Integer.parse_decimal(above, text.size), denominator)
  }

  (whole, after_point) = text.cut('.')
  decimals = after_point else ""
  if not decimals.bytes.all(byte => byte.is_digit()) { return none }
  digits = try Integer.parse_decimal(whole + decimals, text.size)
  Fraction.from_integers(digits, Integer.from_int(10).pow(decimals.size))
}

// Returns the nearest float, or none if the fraction is too large for one.
pub fn Fraction.to_float(self) -> F64? { @numerator.divide_to_float(@denominator) }

// Unless the fraction is zero, its size is within a factor of 2 of 2 to this power.
internal fn Fraction.binary_exponent(self) -> Int {
  @numerator.magnitude.bit_length() - @denominator.magnitude.bit_length()
}

pub fn Fraction.is_zero(self) -> Bool { @numerator.is_zero() }

// Returns -1, 0 or 1.
pub fn Fraction.sign(self) -> Int { @numerator.sign() }

pub fn Fraction.neg(self) -> Fraction { Fraction { ..self, numerator: @numerator.neg() } }
pub fn Fraction.abs(self) -> Fraction { Fraction { ..self, numerator: @numerator.abs() } }

pub fn Fraction.add(self, other: Fraction) -> Fraction {
  claim result.is_ratio(
    @top() * other.bottom() + other.top() * @bottom(),
    @bottom() * other.bottom(),
  )

  numerator = @numerator.mul(other.denominator).add(other.numerator.mul(@denominator))
  Fraction.from_integers(numerator, @denominator.mul(other.denominator))
}

pub fn Fraction.sub(self, other: Fraction) -> Fraction {
  claim result.is_ratio(
    @top() * other.bottom() - other.top() * @bottom(),
    @bottom() * other.bottom(),
  )

  @add(other.neg())
}

pub fn Fraction.mul(self, other: Fraction) -> Fraction {
  claim result.is_ratio(@top() * other.top(), @bottom() * other.bottom())

  Fraction.from_integers(@numerator.mul(other.numerator), @denominator.mul(other.denominator))
}

// Returns none if `other` is zero.
pub fn Fraction.div(self, other: Fraction) -> Fraction? {
  claim (result is none) == (other.top() == 0)
  claim if result is some(quotient) {
    quotient.is_ratio(@top() * other.bottom(), @bottom() * other.top())
  }

  if other.is_zero() { return none }
  Fraction.from_integers(@numerator.mul(other.denominator), @denominator.mul(other.numerator))
}

// Returns the least denominator that all of the fractions can be written over.
pub fn common_denominator(fractions: [Fraction]) -> Integer {
  var common = integers.one
  for fraction in fractions {
    common = common.mul(divide_exactly(fraction.denominator, gcd(common, fraction.denominator)))
  }

  common
}

// Returns the numerator that the fraction has over a multiple of its denominator.
internal fn Fraction.numerator_over(self, multiple: Integer) -> Integer {
  claim @is_ratio(result.value(), multiple.value())

  @numerator.mul(divide_exactly(multiple, @denominator))
}

pub spec fn Fraction.top(self) -> Int { @numerator.value() }
pub spec fn Fraction.bottom(self) -> Int { @denominator.value() }

// Whether the fraction equals top / bottom.
pub spec fn Fraction.is_ratio(self, top: Int, bottom: Int) -> Bool {
  @top() * bottom == top * @bottom()
}

pub spec fn Fraction.value(self) -> Ratio { Ratio { top: @top(), bottom: @bottom() } }
