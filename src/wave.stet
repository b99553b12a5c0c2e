// What a stencil does to a wave.

part of stencil

pub data Complex { real: F64, imaginary: F64 }

pub fn Complex.abs(self) -> F64 { @real.hypot(@imaginary) }

// In radians, from -pi to pi.
pub fn Complex.angle(self) -> F64 { @imaginary.atan2(@real) }

// A stencil multiplies the wave e^(i k.x) by `factor`. The derivative that it approximates, with
// any leftover power of h, would multiply it by `ideal`.
pub data WaveEffect { factor: Complex, ideal: Complex }

// Returns how strong the result is, where 1 is ideal. It's none if the ideal is zero.
pub fn WaveEffect.amplitude_ratio(self) -> F64? {
  if @ideal.abs() == 0.0 { none } else { @factor.abs() / @ideal.abs() }
}

// Returns how many radians the result's phase is ahead of the ideal's. It's none if either is zero.
pub fn WaveEffect.phase_error(self) -> F64? {
  size = @ideal.abs()
  if size == 0.0 or @factor.abs() == 0.0 { return none }

  (cosine, sine) = (@ideal.real / size, @ideal.imaginary / size)
  turned_back = Complex {
    real: @factor.real * cosine + @factor.imaginary * sine,
    imaginary: @factor.imaginary * cosine - @factor.real * sine,
  }

  turned_back.angle()
}

// `wavenumbers` has the wave's radians per unit of length along each axis.
pub fn Stencil.effect_on_wave(self, wavenumbers: [F64], spacing: F64) -> WaveEffect fails Problem {
  check_dimensions(@dimensions(), wavenumbers.size)
  h = exact_spacing(spacing)
  k = wavenumbers.map(wavenumber => Fraction.from_float(wavenumber) else fail Problem.not_finite)

  phasors = @weights_at(h)
    .map(((offset, weight)) => trigonometry.Phasor { weight, angle: dot(k, offset).mul(h) })
  WaveEffect {
    factor: nearest_complex(
      trigonometry.sum(phasors, :real),
      trigonometry.sum(phasors, :imaginary),
    ),
    ideal: @ideal_factor(k, h),
  }
}

fn dot(k: [Fraction], offset: [Int]) -> Fraction {
  var sum = Fraction(0)
  for axis, step in offset { sum = sum.add(k[axis].mul(Fraction(step))) }
  sum
}

// Each derivative along an axis multiplies the wave by i times that axis's wavenumber.
fn Stencil.ideal_factor(self, k: [Fraction], h: Fraction) -> Complex fails Problem {
  series = @series_start()
  leading = series.first() else return Complex { real: 0.0, imaginary: 0.0 }

  var real = Fraction(0), imaginary = Fraction(0)
  for partial in leading.derivative.partials() {
    sign = Fraction(if partial.order() % 4 < 2 { 1 } else { -1 })
    var product = sign.mul(partial.coefficient).mul(power_of(h, leading.h_power))
    for axis, order in partial.orders { product = product.mul(power_of(k[axis], order)) }
    if partial.order() % 2 == 0 {
      real = real.add(product)
    } else {
      imaginary = imaginary.add(product)
    }
  }

  nearest_complex(real, imaginary)
}

fn nearest_complex(real: Fraction, imaginary: Fraction) -> Complex fails Problem {
  Complex {
    real: real.to_float() else fail :not_finite,
    imaginary: imaginary.to_float() else fail :not_finite,
  }
}
