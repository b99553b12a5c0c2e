// What a stencil does to a wave.

part of stencil

// A complex number in floats, as callers get it.
pub data Complex { real: F64, imaginary: F64 }

pub fn Complex.abs(self) -> F64 { @real.hypot(@imaginary) }

// In radians, from -pi to pi.
pub fn Complex.angle(self) -> F64 { @imaginary.atan2(@real) }

// A stencil multiplies the wave e^(i k.x) by `factor`. The derivative that it approximates, with
// any leftover power of h, would multiply it by `ideal`. There's no comparison if the ideal is
// exactly zero.
pub data WaveEffect { factor: Complex, ideal: Complex, comparison: Comparison? }
pub data Comparison { amplitude_ratio: F64, phase_error: F64? }

// Returns how strong the result is, where 1 is ideal. It's none if the ideal is zero.
pub fn WaveEffect.amplitude_ratio(self) -> F64? { @comparison?.amplitude_ratio }

// Returns how many radians the result's phase is ahead of the ideal's. It's none if either is zero.
pub fn WaveEffect.phase_error(self) -> F64? { (try @comparison).phase_error }

// `wavenumbers` has the wave's radians per unit of length along each axis.
pub fn Stencil.effect_on_wave(self, wavenumbers: [F64], spacing: F64) -> WaveEffect fails Problem {
  check_dimensions(@dimensions(), wavenumbers.size)
  h = exact_spacing(spacing)
  k = wavenumbers.map(wavenumber => Fraction.from_float(wavenumber) else fail Problem.not_finite)

  phasors = @weights_at(h).map(((offset, weight)) => Phasor { weight, offset })
  angles = k.map(wavenumber => wavenumber.mul(h))
  ideal = @ideal_factor(k, h)
  factor = precise_factor(phasors, angles, ideal)
  WaveEffect {
    factor: factor.rounded() else fail :not_finite,
    ideal: ideal.rounded() else fail :not_finite,
    comparison: factor.div(ideal).map(quotient => Comparison {
      amplitude_ratio: quotient.abs(),
      phase_error: quotient.angle(),
    }),
  }
}

// A float has 53 bits, and these leave some to spare.
const float_bits = 60

// Anything below 2^-1075 rounds to 0 as a float.
const underflow_bits = 1075

// Returns a factor that's precise enough to give its phase error to a float's precision too.
//
// Bits can cancel in two places, and each has its own search. A stencil's terms cancel within each
// component of the factor, so `trigonometry.sum` works with more bits until `bits` of them are
// left. Those cancel again when the factor is compared with the ideal, which that sum knows nothing
// of, so this search asks it for more until the comparison is settled.
fn precise_factor(
  phasors: [Phasor],
  angles: [Fraction],
  ideal: FractionComplex,
) -> FractionComplex {
  var bits = 64
  loop {
    factor = FractionComplex {
      real: trigonometry.sum(phasors, angles, :real, bits),
      imaginary: trigonometry.sum(phasors, angles, :imaginary, bits),
    }

    if is_phase_error_settled(factor, ideal, bits) { return factor }
    bits *= 2
  }
}

// Whether a factor whose components are right to this many bits gives the phase error in full.
//
// The error's sine is in proportion to the difference of two products, which on a long wave can
// cancel almost entirely. They cancel exactly only if both are zero, by the Lindemann-Weierstrass
// theorem, so some number of bits is enough.
fn is_phase_error_settled(factor: FractionComplex, ideal: FractionComplex, bits: Int) -> Bool {
  (ahead, behind) = (factor.imaginary.mul(ideal.real), factor.real.mul(ideal.imaginary))

  // Nothing can cancel against a product that's zero.
  if ahead.is_zero() { return true }

  // The bits beyond a float's can be lost without harm.
  spare_bits = bits - float_bits
  if not cancels_more_than(spare_bits, ahead, behind) { return true }

  // An error that's too small for a float is 0 whatever its digits are, unless the wave is
  // reversed. Then its sign decides between pi and -pi.
  is_too_small_for_a_float = spare_bits > underflow_bits
  is_reversed = factor.real.sign() != ideal.real.sign()
  is_too_small_for_a_float and not is_reversed
}

// Whether a - b is smaller in size than a / 2^bits.
fn cancels_more_than(bits: Size, a: Fraction, b: Fraction) -> Bool {
  difference = a.sub(b)
  scaled_up = difference.numerator.abs().mul(a.denominator).shl(bits)
  scaled_up.compare(a.numerator.abs().mul(difference.denominator)) < 0
}

// Each derivative along an axis multiplies the wave by i times that axis's wavenumber.
fn Stencil.ideal_factor(self, k: [Fraction], h: Fraction) -> FractionComplex fails Problem {
  series = @series_start()
  leading = series.first() else return FractionComplex { real: "0", imaginary: "0" }

  var real = Fraction(0), imaginary = Fraction(0)
  for partial in leading.derivative.partials() {
    sign = Fraction(if partial.order() % 4 < 2 { 1 } else { -1 })
    var product = sign.mul(partial.coefficient).mul(power_of(h, leading.h_power))
    for axis, order in partial.orders { product = product.mul(power_of(k[axis], order)) }
    if partial.order() % 2 == 0 {
      real = real.add(product)
    } else {
      imaginary = imaginary.add(product)
    }
  }

  FractionComplex { real, imaginary }
}

// A complex number in fractions. A factor and its ideal are compared in this form, since both may
// be too small for a float when their quotient isn't.
data FractionComplex { real: Fraction, imaginary: Fraction }

// Returns none if a part is too large for a float.
fn FractionComplex.rounded(self) -> Complex? {
  Complex { real: try @real.to_float(), imaginary: try @imaginary.to_float() }
}

// Returns none if `other` is zero.
fn FractionComplex.div(self, other: FractionComplex) -> FractionComplex? {
  square = other.real.mul(other.real).add(other.imaginary.mul(other.imaginary))
  FractionComplex {
    real: try @real.mul(other.real).add(@imaginary.mul(other.imaginary)).div(square),
    imaginary: try @imaginary.mul(other.real).sub(@real.mul(other.imaginary)).div(square),
  }
}

fn FractionComplex.abs(self) -> F64 { @rounded().map(number => number.abs()) else F64.infinity() }

// Returns none for zero.
fn FractionComplex.angle(self) -> F64? {
  size = @real.abs().add(@imaginary.abs())
  direction = FractionComplex { real: try @real.div(size), imaginary: try @imaginary.div(size) }
  (direction.rounded() else panic("neither part is larger than 1")).angle()
}
