import math { pi }
import stencil { Complex, Fraction, Grid, Stencil }
import ./common { central }
import ./helpers {
  Drawn, Near, Point, backward, curvature, cut, extent, forward, laplacian, most_dimensions,
  shape_for, slope, smoother,
}
import ./model

fn is_close(found: F64?, expected: F64) -> Bool {
  found is some(value) and (value - expected).abs() <= 1e-14 * expected.abs()
}

test "familiar stencils have their textbook factors, on waves of any length" {
  k = each(1e-100, 1e-9, 0.01, 1.0, -2.5, 2.0 * pi, 1e22)
  central = slope().effect_on_wave([k], 0.5)
  expect central.factor.real == 0.0
    and is_close(central.factor.imaginary, 2.0 * (k / 2.0).sin_full_range())
  expect central.ideal == Complex { real: 0.0, imaginary: k }

  bend = curvature().effect_on_wave([k], 0.5)
  expect is_close(bend.factor.real, -16.0 * (k / 4.0).sin_full_range().powi(2))
    and bend.factor.imaginary == 0.0
  expect bend.ideal == Complex { real: -k * k, imaginary: 0.0 }

  // This is an upwind scheme's damping, which is tiny beside the imaginary part on a long wave.
  expect is_close(
    backward().effect_on_wave([k], 0.5).factor.real,
    4.0 * (k / 4.0).sin_full_range().powi(2),
  )
}

test "a high derivative isn't lost in rounding" {
  var high = Stencil.identity(1)
  for _ in 0..10 { high = high.compose(curvature()) }
  expect is_close(high.effect_on_wave([0.125], 1.0).factor.real, (2.0 * F64(0.0625).sin()).powi(20))
}

test "the factor is right to its last few bits, at each halving of the wavenumber" {
  for halvings in 0..200 {
    k = 1.3 / F64(2.0).powi(halvings)
    expected = -4.0 * (k / 2.0).sin().powi(2)
    found = curvature().effect_on_wave([k], 1.0).factor.real
    expect (found - expected).abs() <= 4.0 * F64.epsilon() * expected.abs()
  }
}

test "each derivative turns the ideal factor by a quarter" {
  axis = each(0, 4)
  var k = List.filled(5, 3.0)
  k[axis] = 2.0
  var subject = Stencil.identity(5), expected = Complex { real: 1.0, imaginary: 0.0 }
  for _ in 0..10 {
    expect subject.effect_on_wave(k, 0.5).ideal == expected
    subject = subject.compose(forward().along(axis, 5))
    expected = Complex { real: -2.0 * expected.imaginary, imaginary: 2.0 * expected.real }
  }
}

test "a wave that the stencil removes has no strength and no phase" {
  // This is (1 - h) f[0].
  effect = Stencil.identity(1).sub(Stencil.identity(1).over_h(-1)).effect_on_wave([1.0], 1.0)
  expect effect.amplitude_ratio() == 0.0 and effect.phase_error() is none
}

fn repeated(step: Stencil, times: Int) -> Stencil {
  var steps = Stencil.identity(step.dimensions())
  for _ in 0..times { steps = steps.compose(step) }
  steps
}

test "a thousand heat steps leave nothing of the shortest wave" {
  set_time_limit(120s)
  steps = repeated(smoother(), 1000)
  shortest = steps.effect_on_wave([pi], 1.0)
  expect shortest.factor == Complex { real: 0.0, imaginary: 0.0 }
  expect shortest.amplitude_ratio() == 0.0 and shortest.phase_error() == 0.0
  expect steps.effect_on_wave([1.0], 1.0).factor.real.is_near(3.766776944324e-114, 1e-126)
}

test "a wave that's too weak for a float still has its phase" {
  effect = repeated(Stencil.line(0, ["1/2", "1/2"]), 1000).effect_on_wave([3.0], 1.0)
  expect effect.factor == Complex { real: 0.0, imaginary: 0.0 }
  expect effect.phase_error() is some(error) and error.is_near(-1.681288415921, 1e-12)
}

type Width = Int where 2 <= it <= 3
type Doublings = Int where 0 <= it <= 8
type Closeness = Int where 1 <= it <= 53

// A mean of evenly spaced samples removes the wave that goes round once across them. The nearer a
// wave is to that one, the more of the sum cancels. A test that runs too long fails.
test "many steps do to a wave what one does in turn, however little they leave" (
  width: Width,
  doublings: Doublings,
  closeness: Closeness,
  direction: Point,
  eighths: [i8; most_dimensions],
) {
  dimensions = each(1, most_dimensions)
  var stride = cut(direction, dimensions)
  stride[0] = 1 + stride[0].abs()
  var k = List.filled_by(dimensions, axis => if axis == 0 { 0.0 } else { F64(eighths[axis]) / 8.0 })
  turn = (1.0 - F64(0.5).powi(closeness)) * 2.0 * pi / F64(width)
  k[0] = (turn - phase(k, stride)) / (0.5 * F64(stride[0]))

  step = Stencil.of(List.filled_by(width, at => (stride.map(by => by * at), Fraction(1, width))))
  var steps = copy step
  for _ in 0..doublings { steps = steps.compose(steps) }

  (once, at_once) = (step.effect_on_wave(k, 0.5), steps.effect_on_wave(k, 0.5))
  expected = once.factor.abs().powi(1 << doublings)
  expect at_once.amplitude_ratio() is some(ratio)
    and ratio.is_near(expected, 1e-12 * expected + 1e-320)
  expect at_once.phase_error() is some(error)
    and ((error - F64(1 << doublings) * once.factor.angle()) / 2.0).sin().abs() < 1e-12
}

test "a forward difference is half a step ahead, and a little weak" {
  effect = forward().over_h(each(-1, 0, 2)).effect_on_wave([2.0], 0.25)
  expect is_close(effect.phase_error(), 0.25)
  expect is_close(effect.amplitude_ratio(), F64(0.25).sin() / 0.25)
}

test "a wave's strength and phase don't depend on the unit of length" {
  spacing = each(1.0, 1e160, 3e161, 1e200)
  effect = forward().compose(forward()).effect_on_wave([0.5 / spacing], spacing)
  expect is_close(effect.amplitude_ratio(), (F64(0.25).sin() / 0.25).powi(2))
  expect is_close(effect.phase_error(), 0.5)
}

test "the amplitude ratio and phase error are right on the longest waves" {
  k = each(1e-100, 1e-161, 1e-300)
  effect = forward().compose(forward()).effect_on_wave([k], 1.0)
  expect is_close(effect.amplitude_ratio(), 1.0) and is_close(effect.phase_error(), k)
}

test "the phase error of a sum of derivatives falls as the grid is refined" {
  (spacing, expected) = each(
    (1e-3, 6.34920454545e-28),
    (1e-4, 6.34920633117e-36),
    (1e-6, 6.34920634920e-52),
    (1e-8, 6.34920634921e-68),
  )

  effect = central(1, 4).add(central(2, 4)).effect_on_wave([1.0], spacing)
  expect effect.phase_error() is some(error) and error.is_near(expected, 1e-12 * expected)
}

type Order = Int where 1 <= it <= 4
type Reach = Int where 2 <= it <= 4
data Summand { thirds: Near, order: Order, reach: Reach, is_along_y: Bool }

// From here on, each term of a series is far below the last bit of the one before it.
type Halvings = Int where 80 <= it <= 300

test "a phase error is what the stencil's series says, however small it is" (
  summands: [Summand; 3],
  quarters: [i8; 2],
  halvings: Halvings,
) {
  var subject = Stencil.zero(2)
  for Summand { thirds, order, reach, is_along_y } in summands {
    subject =
      subject.add(central(order, reach).along(Int(is_along_y), 2).scale(Fraction(thirds, 3)))
  }

  k = quarters.map(count => Fraction(Int(count), 4))
  (real, imaginary) = series_on_wave(subject, 0, k)
  square = real.mul(real).add(imaginary.mul(imaginary))
  if square.is_zero() { return }

  // The first term that turns the phase decides it. From h^15 on, that's too little for a float.
  var expected = 0.0
  for h_power in 1..15 {
    (along, across) = series_on_wave(subject, h_power, k)
    turn = across.mul(real).sub(along.mul(imaginary)).div(square) else panic("that isn't zero")
    if turn.is_zero() { continue }
    expected = (turn.to_float() else panic("it's small")).ldexp(-halvings * h_power)
    break
  }

  effect =
    subject.effect_on_wave(quarters.map(count => F64(count) / 4.0), F64(1.0).ldexp(-halvings))
  expect effect.phase_error() is some(error)
    and error.is_near(expected, 4.0 * F64.epsilon() * expected.abs() + F64.from_bits(1))
}

// Returns the real and imaginary parts of what multiplies h^h_power in a wave's factor.
fn series_on_wave(subject: Stencil, h_power: Int, k: [Fraction]) -> (Fraction, Fraction) {
  var real = Fraction(0), imaginary = Fraction(0)
  for partial in model.series_term(subject.terms(), h_power) {
    var product = (copy partial.coefficient, Fraction(0))
    for axis, order in partial.orders {
      for _ in 0..order {
        product = (product.1.mul(k[axis]).neg(), product.0.mul(k[axis]))
      }
    }

    real = real.add(product.0)
    imaginary = imaginary.add(product.1)
  }

  (real, imaginary)
}

test "the amplitude ratio is right on the largest factors" {
  // Both parts of the factor fit in a float, but its size doesn't.
  huge = Fraction.from_float(1.5e308) else panic("it's finite")
  effect = Stencil.identity(1).add(slope()).scale(huge).effect_on_wave([1.0], 1e-20)
  expect is_close(effect.amplitude_ratio(), 1.0)
}

test "the amplitude ratio and phase error compare the factor with the ideal, at any scale" (
  drawn: Drawn,
  eighths: [i8; most_dimensions],
) {
  dimensions = each(1..=most_dimensions)
  subject = drawn.stencil(dimensions)
  k = List.filled_by(dimensions, axis => F64(eighths[axis]) / 8.0)
  plain = subject.effect_on_wave(k, 0.5)
  (factor, ideal) = (plain.factor, plain.ideal)

  root = Fraction.from_float(each(1.0, 1e130, -1e-130, 1e-160, 1e-300)) else panic("it's finite")
  scaled = subject.scale(root.mul(root.abs())).effect_on_wave(k, 0.5)
  if ideal.abs() == 0.0 {
    expect scaled.amplitude_ratio() is none
  } else {
    expect is_close(scaled.amplitude_ratio(), factor.abs() / ideal.abs())
  }

  if ideal.abs() == 0.0 or factor.abs() == 0.0 {
    expect scaled.phase_error() is none
  } else {
    // Angles that differ by a whole turn are the same.
    expect scaled.phase_error() is some(error)
      and error.abs() <= pi
      and ((ideal.angle() + error - factor.angle()) / 2.0).sin().abs() < 1e-14
  }
}

test "a reversed wave is half a turn ahead" {
  expect slope().effect_on_wave([each(4.0, -4.0)], 1.0).phase_error() == pi
}

test "a wave that's nearly reversed is on the right side of half a turn" {
  spacing = each(1e-8, 1e-100, 1e-300)
  h = Fraction.from_float(spacing) else panic("it's finite")

  // At this spacing, the term in h along y is -2 times the derivative along x.
  both = central(1, 4).add(central(2, 4))
  weight = Fraction(-2).div(h) else panic("it isn't 0")
  subject = both.along(0, 2).add(both.along(1, 2).over_h(-1).scale(weight))

  // Alone, the sum is a little ahead for k = 1, and a little behind for k = -1.
  k = each(1.0, -1.0)
  expect subject.effect_on_wave([k, k], spacing).phase_error() == -k * pi
}

test "a ratio that's too large for a float is infinite" {
  // The wave runs almost along y, where there's only the error term.
  damped = slope().along(0, 2).add(curvature().along(1, 2).over_h(-1))
  effect = damped.effect_on_wave([1e-320, 1.0], 1.0)
  expect effect.amplitude_ratio() == F64.infinity() and is_close(effect.phase_error(), pi / 2.0)
}

test "a wave that the derivative removes has nothing to compare with" {
  effect = each(slope().along(0, 2), Stencil.zero(2)).effect_on_wave([0.0, 1.0], 1.0)
  expect effect.factor.abs() == 0.0
  expect effect.amplitude_ratio() is none and effect.phase_error() is none
}

test "the factor is what applying the stencil does" (drawn: Drawn, eighths: [i8; most_dimensions]) {
  dimensions = each(1..=most_dimensions)
  subject = drawn.stencil(dimensions)
  k = List.filled_by(dimensions, axis => F64(eighths[axis]) / 8.0)
  factor = subject.effect_on_wave(k, 0.5).factor

  wave = Grid.sampled(shape_for(subject, [3, 1, 1, 1]), point => phase(k, point).cos())
  applied = subject.apply(wave, 0.5)
  var point = extent(subject).0.map(step => -step)
  for _ in 0..3 {
    expected = factor.abs() * (phase(k, point) + factor.angle()).cos()
    expect applied.get(point) is some(value) and (value - expected).abs() < 1e-11
    point[0] += 1
  }
}

// The spacing is 0.5.
fn phase(k: [F64], point: [Int]) -> F64 {
  var sum = 0.0
  for axis, coordinate in point { sum += 0.5 * k[axis] * F64(coordinate) }
  sum
}

test "on a fine grid, the factor nears the ideal" (drawn: Drawn) {
  subject = drawn.stencil(each(1..=most_dimensions))
  if not subject.is_zero() { expect_near_ideal(subject) }
}

test "on a fine grid, the factor nears an ideal whose terms cancel" {
  expect_near_ideal(Stencil.identity(2).add(curvature().along(0, 2)))
}

fn expect_near_ideal(subject: Stencil) {
  k = [1.0, pi, -0.3, 7.0]
  effect = subject.effect_on_wave(k[..subject.dimensions()], 1e-20)
  if effect.ideal.abs() == 0.0 {
    expect effect.factor.abs() < 1e-14 * F64(1e-20).powi(subject.analyze().h_power)
    expect effect.amplitude_ratio() is none and effect.phase_error() is none
    return
  }

  expect is_close(effect.amplitude_ratio(), 1.0)
  expect effect.phase_error() is some(error) and error.abs() < 1e-14
}

test "a bad wave is refused" {
  expect laplacian().effect_on_wave([1.0], 1.0) fails :dimensions_differ(2, 1)
  expect slope().effect_on_wave([F64.infinity()], 1.0) fails :not_finite
  expect slope().effect_on_wave([1.0], 0.0) fails :bad_spacing
  expect curvature().effect_on_wave([1e200], 1.0) fails :not_finite
}
