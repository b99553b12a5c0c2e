// Fractions, rounded to a number of decimal places.

import big { Integer }
import ./fraction { Fraction }
import ./problem { Problem, most_places }

pub fn checked_places(places: Int) -> Size fails Problem {
  if not (0 <= places <= most_places) { fail :bad_places(places) }
  places
}

// Rounds to a whole number of units in the last place. A tie goes away from zero.
pub fn units(amount: Fraction, places: Size) -> Integer {
  scaled = amount.numerator.mul(Integer.from_int(10).pow(places))
  scaled.div_rounded(amount.denominator, :half_up) else panic("a denominator is never zero")
}

// Returns the fewest places at which the amount doesn't round to 0.
pub fn places_to_show(amount: Fraction) -> Size {
  require not amount.is_zero()

  var places: Size = 0, doubled = amount.numerator.abs().mul_int(2)
  while doubled.compare(amount.denominator) < 0 {
    doubled = doubled.mul_int(10)
    places += 1
  }

  places
}

// Writes the rounded amount, as in "-0.25" or "100".
pub fn numeral(amount: Fraction, places: Size) -> Text {
  rounded = units(amount, places)
  sign = if rounded.negative { "-" } else { "" }
  digits = rounded.magnitude.decimal().pad_start(places + 1, '0')
  point = digits.size - places
  if places == 0 { return "{sign}{digits}" }
  "{sign}{digits[..point]}.{digits[point..]}".without_trailing_zeros()
}
