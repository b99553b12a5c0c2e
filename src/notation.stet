// How formulas are written.

import ./decimals
import ./fraction { Fraction }

// How numbers are written: exactly, or rounded to this many places.
pub type Style = fractions | decimals(Size)

// Whether the amount is written as anything but 0.
pub fn Style.shows(self, amount: Fraction) -> Bool {
  match self {
    :fractions => not amount.is_zero()
    :decimals(places) => not decimals.units(amount, places).is_zero()
  }
}

fn Style.numeral(self, amount: Fraction) -> Text {
  match self {
    :fractions => "{amount}"
    :decimals(places) => decimals.numeral(amount, places)
  }
}

// Writes multiples of some symbols, as in "a - 1/2 b". An empty symbol stands for 1.
pub fn sum(multiples: [(Fraction, Text)], style: Style) -> Text {
  added(multiples.map(((coefficient, symbol)) => multiple(style.numeral(coefficient), symbol)))
}

// Writes the sum of some formulas. One that begins with a minus needs no plus before it.
pub fn added(formulas: [Text]) -> Text {
  if formulas.is_empty() { return "0" }

  var text = ""
  for at, formula in formulas {
    text.add(sign(at == 0, formula.starts_with("-")))
    text.add(formula.trim_prefix("-"))
  }

  text
}

table sign(is_first: Bool, is_negative: Bool) -> Str {
  true  | false => ""
  true  | true  => "-"
  false | false => " + "
  false | true  => " - "
}

fn multiple(numeral: Str, symbol: Str) -> Text {
  if symbol.is_empty() { return numeral }
  if numeral == "-1" { return "-{symbol}" }
  if numeral == "1" { symbol } else { "{numeral} {symbol}" }
}

pub fn power(symbol: Str, exponent: i128) -> Text {
  if exponent == 1 { symbol } else { "{symbol}^{exponent}" }
}

pub fn times_h(formula: Str, exponent: i128) -> Text {
  if exponent == 0 { return formula }
  if exponent > 0 {
    "({formula}) {power("h", exponent)}"
  } else {
    "({formula}) / {power("h", -exponent)}"
  }
}

// Writes a partial derivative, as in "Dx^2 Dy". If all of the orders are 0, the text is empty.
pub fn partial(orders: [Int]) -> Text {
  var factors = List<Text>()
  for axis, order in orders {
    if order == 0 { continue }
    symbol = if orders.size <= 3 { "D{Char("xyz"[axis])}" } else { "D{axis}" }
    factors.push(power(symbol, order))
  }

  factors.join(" ")
}
