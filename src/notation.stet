// How formulas are written.

import ./decimals
import ./fraction { Fraction }

// How numbers are written: exactly, or rounded to this many places.
pub type Style = fractions | decimals(Size)

// Returns none if the amount is 0 in this style.
fn Style.numeral(self, amount: Fraction) -> Text? {
  match self {
    :fractions => if amount.is_zero() { none } else { "{amount}" }
    :decimals(places) => decimals.numeral(amount, places)
  }
}

// Writes each item as an amount times a symbol, as in "a - 1/2 b". An empty symbol stands for 1. An
// item whose amount is 0 in this style is left out, and the answer is none if they all are.
pub fn sum<Item>(
  items: [Item],
  style: Style,
  amount_of: fn(Item) -> Fraction,
  symbol_of: fn(Item) -> Text,
) -> Text? {
  shown = items.filter_map(item => multiple(try style.numeral(amount_of(item)), symbol_of(item)))
  if shown.is_empty() { none } else { added(shown) }
}

// Writes the sum of some formulas. One that begins with a minus needs no plus before it.
pub fn added(formulas: [Text]) -> Text {
  if formulas.is_empty() { return "0" }

  var text = ""
  for at, formula in formulas {
    text.add(sign(at == 0, formula.starts_with("-")))
    text.add(formula.trim_prefix("-"))
  }

  text
}

table sign(is_first: Bool, is_negative: Bool) -> Str {
  true  | false => ""
  true  | true  => "-"
  false | false => " + "
  false | true  => " - "
}

fn multiple(numeral: Str, symbol: Str) -> Text {
  if symbol.is_empty() { return numeral }
  if numeral == "-1" { return "-{symbol}" }
  if numeral == "1" { symbol } else { "{numeral} {symbol}" }
}

pub fn power(symbol: Str, exponent: i128) -> Text {
  if exponent == 1 { symbol } else { "{symbol}^{exponent}" }
}

pub fn times_h(formula: Str, exponent: i128) -> Text {
  if exponent == 0 { return formula }
  if exponent > 0 {
    "({formula}) {power("h", exponent)}"
  } else {
    "({formula}) / {power("h", -exponent)}"
  }
}

// Writes a partial derivative, as in "Dx^2 Dy". If all of the orders are 0, the text is empty.
pub fn partial(orders: [Int]) -> Text {
  var factors = List<Text>()
  for axis, order in orders {
    if order == 0 { continue }
    symbol = if orders.size <= 3 { "D{Char("xyz"[axis])}" } else { "D{axis}" }
    factors.push(power(symbol, order))
  }

  factors.join(" ")
}
