// Reads printed formulas back by the usual rules, which allow one sign between two summands.

import stencil { Fraction, Stencil }
import ./helpers { Near, Point, cut, most_dimensions }

// Unlike a `Drawn` stencil, a list of these usually has several powers of h.
data Written { offset: Point, halves: Near, over_h: Near }

fn stencil_of(terms: [Written], dimensions: Int) -> Stencil {
  var sum = Stencil.zero(dimensions)
  for Written { offset, halves, over_h } in terms {
    sum = sum.add(Stencil.of([(cut(offset, dimensions), Fraction(halves, 2))]).over_h(over_h))
  }

  sum
}

test "a printed stencil reads back as itself" (terms: List<Written>) {
  dimensions = each(1..=most_dimensions)
  subject = stencil_of(terms, dimensions)
  if not subject.is_zero() { expect read_stencil("{subject}", dimensions) == subject }
}

test "an analysis has no minus straight after a plus" (terms: List<Written>) {
  subject = stencil_of(terms, each(1..=most_dimensions))
  if not subject.is_zero() {
    expect not "{subject.analyze()}".replace(" ", "").contains("+-")
  }
}

fn read_stencil(formula: Str, dimensions: Int) -> Stencil {
  var sum = Stencil.zero(dimensions)
  for (sign, summand) in summands(formula) {
    expect not summand.starts_with("-")
    sum = sum.add(read_summand(summand, dimensions).scale(Fraction(sign)))
  }

  sum
}

// Splits a formula at the signs that are outside all brackets. It may begin with a minus.
fn summands(formula: Str) -> List<(Int, Text)> {
  var found = List<(Int, Text)>(), sign = 1, start = 0, depth = 0
  if formula.starts_with("-") { (sign, start) = (-1, 1) }
  for at, byte in formula.bytes {
    if byte is '(' | '[' { depth += 1 }
    if byte is ')' | ']' { depth -= 1 }
    if depth == 0 and (formula[at..].starts_with(" + ") or formula[at..].starts_with(" - ")) {
      found.push((sign, formula[start..at]))
      (sign, start) = (if formula[at + 1] == '-' { -1 } else { 1 }, at + 3)
    }
  }

  found + [(sign, formula[start..])]
}

// Reads a weighted sample such as "2/3 f[0, -1]", or a bracket and its power of h.
fn read_summand(summand: Str, dimensions: Int) -> Stencil {
  if summand.cut_last(')') is (bracket, some(after)) {
    (operator, exponent) = after.cut('^')
    expect operator == " h" or operator == " / h"
    power = whole(exponent else "1")
    return read_stencil(bracket[1..], dimensions)
      .over_h(if operator == " h" { -power } else { power })
  }

  (amount, some(offset)) = summand.trim_suffix("]").cut_text("f[") else panic("it has no sample")
  weight =
    Fraction.parse(if amount.is_empty() { "1" } else { amount.trim() }) else panic("no weight")
  Stencil.of([(offset.split_text(", ").map(whole), weight)])
}

fn whole(digits: Str) -> Int { digits.to_int() else panic("it isn't a whole number") }
