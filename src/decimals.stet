// Fractions, rounded to a number of decimal places.

import big { Integer }
import ./fraction { Fraction }
import ./problem { Problem, most_places }

pub fn checked_places(places: Int) -> Size fails Problem {
  claim if succeeds { result == places }

  if not (0 <= places <= most_places) { fail :bad_places(places) }
  places
}

// Rounds to a whole number of units in the last place. A tie goes away from zero.
pub fn units(amount: Fraction, places: Size) -> Integer {
  // Both are counted in units, and multiplied by the denominator.
  spec exact = amount.top() * big.power(10, places)
  spec shown = result.value() * amount.bottom()

  claim 2 * (shown - exact).abs() <= amount.bottom()
  claim if 2 * (shown - exact).abs() == amount.bottom() { shown.abs() > exact.abs() }
  claim (result.value() != 0) == is_half_a_unit_or_more(amount, places)

  scaled = amount.numerator.mul(Integer.from_int(10).pow(places))
  scaled.div_rounded(amount.denominator, :half_up) else panic("a denominator is never zero")
}

// Returns the fewest places at which the amount doesn't round to 0.
pub fn places_to_show(amount: Fraction) -> Size {
  require not amount.is_zero()
  claim every places: Size { is_half_a_unit_or_more(amount, places) == (places >= result) }

  var places: Size = 0, doubled = amount.numerator.abs().mul_int(2)
  while doubled.compare(amount.denominator) < 0 {
    invariant doubled.value() == 2 * amount.top().abs() * big.power(10, places)

    doubled = doubled.mul_int(10)
    places += 1
  }

  prove every more: Size {
    if more >= places { is_half_a_unit_or_more(amount, more) }
  } by {
    stays_in_sight(amount, places, more)
  }

  places
}

// Writes the rounded amount, as in "-0.25" or "100", or returns none if it rounds to 0.
pub fn numeral(amount: Fraction, places: Size) -> Text? {
  rounded = units(amount, places)
  if rounded.is_zero() { return none }

  sign = if rounded.negative { "-" } else { "" }
  digits = rounded.magnitude.decimal().pad_start(places + 1, '0')
  point = digits.size - places
  if places == 0 { return "{sign}{digits}" }
  "{sign}{digits[..point]}.{digits[point..]}".without_trailing_zeros()
}

pub spec fn is_half_a_unit_or_more(amount: Fraction, places: Int) -> Bool {
  2 * amount.top().abs() * big.power(10, places) >= amount.bottom()
}

proof fn stays_in_sight(amount: Fraction, places: Int, more: Int) {
  require places >= 0, is_half_a_unit_or_more(amount, places)
  claim if more >= places { is_half_a_unit_or_more(amount, more) }

  if more > places { stays_in_sight(amount, places, more - 1) }
}
