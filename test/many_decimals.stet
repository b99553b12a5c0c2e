// Writes a stencil of 50^3 weights, and a report whose error is 10^-50000, at the most places.

import stencil { Fraction, Stencil, box }

fn main() {
  wide = Stencil.of(box([1, 1, 1], [50, 50, 50]).map(offset => (offset, Fraction(2, 3))))
  if wide.in_decimals(100).count("0.{"6".repeat(99)}7 f[") != 50 * 50 * 50 {
    panic("a weight is missing, or is rounded wrongly")
  }

  tiny = "0.{"0".repeat(49_999)}1"
  weight = Fraction.parse(tiny) else panic("it's a number")
  report = Stencil.line(0, [Fraction(1).sub(weight), weight]).analyze()
  if report.in_decimals(100) != "1 + ({tiny} Dx) h + ..." { panic("the error isn't shown") }
}
