// What a stencil does to a wave.

part of stencil

pub data Complex { real: F64, imaginary: F64 }

pub fn Complex.abs(self) -> F64 { @real.hypot(@imaginary) }

// In radians, from -pi to pi.
pub fn Complex.angle(self) -> F64 { @imaginary.atan2(@real) }

// A stencil multiplies the wave e^(i k.x) by `factor`. The derivative that it approximates, with
// any leftover power of h, would multiply it by `ideal`. There's no comparison if the ideal is
// exactly zero.
pub data WaveEffect { factor: Complex, ideal: Complex, comparison: Comparison? }
pub data Comparison { amplitude_ratio: F64, phase_error: F64? }

// Returns how strong the result is, where 1 is ideal. It's none if the ideal is zero.
pub fn WaveEffect.amplitude_ratio(self) -> F64? { @comparison?.amplitude_ratio }

// Returns how many radians the result's phase is ahead of the ideal's. It's none if either is zero.
pub fn WaveEffect.phase_error(self) -> F64? { (try @comparison).phase_error }

// `wavenumbers` has the wave's radians per unit of length along each axis.
pub fn Stencil.effect_on_wave(self, wavenumbers: [F64], spacing: F64) -> WaveEffect fails Problem {
  check_dimensions(@dimensions(), wavenumbers.size)
  h = exact_spacing(spacing)
  k = wavenumbers.map(wavenumber => Fraction.from_float(wavenumber) else fail Problem.not_finite)

  phasors = @weights_at(h).map(((offset, weight)) => Phasor { weight, offset })
  angles = k.map(wavenumber => wavenumber.mul(h))
  ideal = @ideal_factor(k, h)
  factor = precise_factor(phasors, angles, ideal)
  WaveEffect {
    factor: factor.rounded() else fail :not_finite,
    ideal: ideal.rounded() else fail :not_finite,
    comparison: factor.div(ideal).map(quotient => Comparison {
      amplitude_ratio: quotient.abs(),
      phase_error: quotient.angle(),
    }),
  }
}

// A float has 53 bits, and these leave some to spare.
const float_bits = 60

// Anything below 2^-1075 rounds to 0 as a float.
const underflow_bits = 1075

// Returns a factor that's precise enough to give its phase error to a float's precision too. That
// error comes from the difference of two products, which on a long wave can cancel almost entirely.
// They cancel exactly only if both are zero, by the Lindemann-Weierstrass theorem, so this ends.
fn precise_factor(phasors: [Phasor], angles: [Fraction], ideal: Unrounded) -> Unrounded {
  var bits = 64
  loop {
    factor = Unrounded {
      real: trigonometry.sum(phasors, angles, :real, bits),
      imaginary: trigonometry.sum(phasors, angles, :imaginary, bits),
    }

    (ahead, behind) = (factor.imaginary.mul(ideal.real), factor.real.mul(ideal.imaginary))
    share_left = ahead.sub(behind).div(ahead) else return factor
    spare_bits = bits - float_bits
    if share_left.numerator.abs().shl(spare_bits).compare(share_left.denominator) >= 0 {
      return factor
    }

    // A difference that's too small for a float matters only if it decides between pi and -pi.
    is_reversed = factor.real.sign() != ideal.real.sign()
    if spare_bits > underflow_bits and not is_reversed { return factor }
    bits *= 2
  }
}

// Each derivative along an axis multiplies the wave by i times that axis's wavenumber.
fn Stencil.ideal_factor(self, k: [Fraction], h: Fraction) -> Unrounded fails Problem {
  series = @series_start()
  leading = series.first() else return Unrounded { real: "0", imaginary: "0" }

  var real = Fraction(0), imaginary = Fraction(0)
  for partial in leading.derivative.partials() {
    sign = Fraction(if partial.order() % 4 < 2 { 1 } else { -1 })
    var product = sign.mul(partial.coefficient).mul(power_of(h, leading.h_power))
    for axis, order in partial.orders { product = product.mul(power_of(k[axis], order)) }
    if partial.order() % 2 == 0 {
      real = real.add(product)
    } else {
      imaginary = imaginary.add(product)
    }
  }

  Unrounded { real, imaginary }
}

// A factor and its ideal are compared before they're rounded, since both may be too small for a
// float when their quotient isn't.
data Unrounded { real: Fraction, imaginary: Fraction }

// Returns none if a part is too large for a float.
fn Unrounded.rounded(self) -> Complex? {
  Complex { real: try @real.to_float(), imaginary: try @imaginary.to_float() }
}

// Returns none if `other` is zero.
fn Unrounded.div(self, other: Unrounded) -> Unrounded? {
  square = other.real.mul(other.real).add(other.imaginary.mul(other.imaginary))
  Unrounded {
    real: try @real.mul(other.real).add(@imaginary.mul(other.imaginary)).div(square),
    imaginary: try @imaginary.mul(other.real).sub(@real.mul(other.imaginary)).div(square),
  }
}

fn Unrounded.abs(self) -> F64 { @rounded().map(number => number.abs()) else F64.infinity() }

// Returns none for zero.
fn Unrounded.angle(self) -> F64? {
  size = @real.abs().add(@imaginary.abs())
  direction = Unrounded { real: try @real.div(size), imaginary: try @imaginary.div(size) }
  (direction.rounded() else panic("neither part is larger than 1")).angle()
}
