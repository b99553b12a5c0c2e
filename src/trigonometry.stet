// Weighted sums of sines and cosines, to a float's full precision.
//
// On a long wave, a stencil's terms cancel almost entirely, and adding them as floats would leave
// only rounding noise. So they're added in fixed point, with as many bits as the answer turns out
// to need.

import big { Integer }
import ./fraction { Fraction, common_denominator }
import ./integers

// Stands for weight * e^(i * angle), with the angle in radians.
pub data Phasor { weight: Fraction, angle: Fraction }

pub type Component = real | imaginary

// A sum is good enough once it's this many bits larger than its rounding errors.
const significant_bits = 64

// These absorb the rounding of each term of a series.
const guard_bits = 32

// Returns one component of the sum. It's exactly zero if the true one is.
pub fn sum(phasors: [Phasor], component: Component) -> Fraction {
  terms = independent(phasors, component)
  if terms.is_empty() { return "0" }

  denominator = common_denominator(terms.map(term => term.weight))
  var bits = 2 * significant_bits
  loop {
    var total = integers.zero, noise = integers.zero
    for term in terms {
      weight = term.weight.numerator_over(denominator)
      total = total.add(weight.mul(on_unit_circle(term.angle, component, bits)))
      noise = noise.add(weight.abs().mul_int(2))
    }

    if total.abs().compare(noise.shl(significant_bits)) > 0 {
      return Fraction.from_integers(total, denominator.shl(bits))
    }

    bits *= 2
  }
}

// Merges equal and opposite angles, and drops what adds nothing. If anything is left, its sum isn't
// zero, by the Lindemann-Weierstrass theorem. That's why the search for enough bits ends.
fn independent(phasors: [Phasor], component: Component) -> List<Phasor> {
  var weights = Map<Fraction, Fraction>()
  for Phasor { weight, angle } in phasors {
    sign = match component {
      :real => 1
      :imaginary => angle.sign()
    }

    edit merged = weights.get_or_insert(angle.abs(), "0")
    merged = merged.add(weight.mul(Fraction(sign)))
  }

  weights.map((angle, weight) => Phasor { weight, angle }).filter(term => not term.weight.is_zero())
}

// Returns the cosine or the sine of the angle, times 2^bits, to within 2.
fn on_unit_circle(angle: Fraction, component: Component, bits: Size) -> Integer {
  // The angle is halved until its series converges quickly. Each squaring that undoes that loses a
  // bit.
  halvings = max(0, angle.binary_exponent() + 2)
  scale = bits + guard_bits + halvings
  var point = exp_i(quotient(angle.numerator.shl(scale - halvings), angle.denominator), scale)
  for _ in 0..halvings { point = point.squared(scale) }

  coordinate = match component {
    :real => point.real
    :imaginary => point.imaginary
  }

  coordinate.shr(scale - bits)
}

// A complex number, times 2^scale.
data Fixed { real: Integer, imaginary: Integer }

// Sums the series of e^(i * angle), for an angle that's also times 2^scale.
fn exp_i(angle: Integer, scale: Size) -> Fixed {
  var real = integers.zero, imaginary = integers.zero
  var term = integers.one.shl(scale), degree = 0
  while not term.is_zero() {
    if degree % 2 == 0 { real = real.add(term) } else { imaginary = imaginary.add(term) }
    degree += 1
    term = quotient(term.mul(angle).shr(scale), Integer.from_int(degree))
    if degree % 2 == 0 { term = term.neg() }  // Every second factor of i makes a -1.
  }

  Fixed { real, imaginary }
}

fn Fixed.squared(self, scale: Size) -> Fixed {
  Fixed {
    real: @real.mul(@real).sub(@imaginary.mul(@imaginary)).shr(scale),
    imaginary: @real.mul(@imaginary).mul_int(2).shr(scale),
  }
}

fn quotient(number: Integer, divisor: Integer) -> Integer {
  division = number.div_rem_truncated(divisor) else panic("the divisor is positive")
  division.quotient
}
