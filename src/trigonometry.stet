// Weighted sums of sines and cosines, to a float's full precision.
//
// On a long wave, a stencil's terms cancel almost entirely, and adding them as floats would leave
// only rounding noise. So they're added in fixed point, with as many bits as the answer turns out
// to need. A wave that's damped away may need a hundred thousand, so only one series is summed for
// each axis, and the rest is done in as few long products as possible.

import big { Integer }
import ./fraction { Fraction, common_denominator }
import ./integers

// Stands for weight * e^(i * angle). Each step of the offset adds its axis's angle, in radians.
pub data Phasor { weight: Fraction, offset: List<Int> }

pub type Component = real | imaginary

// These absorb the rounding of each term of a series, and of each product.
const guard_bits = 32

// Returns one component of the sum, which errs by less than its size over 2^significant_bits. It's
// exactly zero if the true one is. It's quickest if the phasors are sorted by offset.
pub fn sum(
  phasors: [Phasor],
  angles: [Fraction],
  component: Component,
  significant_bits: Size,
) -> Fraction {
  terms = independent(phasors, angles, component)
  if terms.is_empty() { return "0" }

  denominator = common_denominator(terms.map(term => term.weight))
  whole = terms.map(term => (term.offset, term.weight.numerator_over(denominator)))
  var noise = integers.zero
  for (_, weight) in whole { noise = noise.add(weight.abs().mul_int(2)) }

  // A power's rounding errors grow in proportion to its number of steps.
  steps = terms.sum(term => term.offset.sum(step => i128(step).abs()))
  extra_bits = guard_bits + Integer.from_i128(steps).magnitude.bit_length()

  // How much of the sum cancels isn't known until it's been done. So the bits are doubled until the
  // total stands clear of the noise by as many as were asked for.
  var bits = 2 * significant_bits
  loop {
    var powers = Powers { angles, scale: bits + extra_bits }
    total = powers.weighted_sum(whole).coordinate(component).shr(extra_bits)
    if total.abs().compare(noise.shl(significant_bits)) > 0 {
      return Fraction.from_integers(total, denominator.shl(bits))
    }

    bits *= 2
  }
}

// Merges equal and opposite angles, and drops what adds nothing. If anything is left, its sum isn't
// zero, by the Lindemann-Weierstrass theorem. That's why the search for enough bits ends.
fn independent(phasors: [Phasor], angles: [Fraction], component: Component) -> List<Phasor> {
  var by_angle = Map<Fraction, Phasor>()
  for Phasor { weight, offset } in phasors {
    angle = dot(angles, offset)
    edit merged = by_angle.get_or_insert(angle.abs(), Phasor { weight: "0", offset })
    sign = match component {
      :real => 1
      :imaginary => angle.sign() * dot(angles, merged.offset).sign()
    }

    merged.weight = merged.weight.add(weight.mul(Fraction(sign)))
  }

  by_angle.values().filter(term => not term.weight.is_zero())
}

fn dot(angles: [Fraction], offset: [Int]) -> Fraction {
  var total = Fraction(0)
  for axis, step in offset { total = total.add(angles[axis].mul(Fraction(step))) }
  total
}

// Remembers e^(i * angle), times 2^scale, for each list of steps that it has been asked for.
type Powers { angles: [Fraction], scale: Size, known: Map<List<i128>, FixedComplex> = Map() }

// The weights are short beside the powers. So the terms are summed in blocks, each measured from
// its own first offset. On a lattice the blocks then share their powers, and each needs only one
// long product, which carries the total back to the block before it.
fn Powers.weighted_sum(edit self, terms: [(List<Int>, Integer)]) -> FixedComplex {
  var total = FixedComplex {}
  blocks = terms.chunks(terms.size.isqrt()).list()
  for at, block in reverse blocks {
    start = block[0].0
    for (offset, weight) in block { total = total.add(@between(start, offset).times(weight)) }

    before = if at == 0 { List.filled(start.size, 0) } else { blocks[at - 1][0].0 }
    total = total.mul(@between(before, start), @scale)
  }

  total
}

fn Powers.between(edit self, from: [Int], to: [Int]) -> FixedComplex {
  @after(List.filled_by(from.size, axis => i128(to[axis]) - from[axis]))
}

// allow(may-not-terminate): each call turns round, splits off an axis or halves a step.
fn Powers.after(edit self, steps: [i128]) -> FixedComplex {
  axis = steps.find_where(step => step != 0)
    else return FixedComplex { real: integers.one.shl(@scale) }
  if @known.get(steps) is some(power) { return power }

  is_alone = steps[axis + 1..].all(step => step == 0)
  power = if steps[axis] < 0 {
    @after(steps.map(step => -step)).conjugate()
  } else if is_alone and steps[axis] == 1 {
    on_unit_circle(@angles[axis], @scale)
  } else {
    var part = List.filled(steps.size, i128(0)), rest = copy steps
    part[axis] = if is_alone { steps[axis] / 2 } else { steps[axis] }
    rest[axis] -= part[axis]
    first = @after(part)
    first.mul(@after(rest), @scale)
  }

  @known[steps] = power
  power
}

// Returns the cosine and the sine of the angle, times 2^bits, each to within 2.
fn on_unit_circle(angle: Fraction, bits: Size) -> FixedComplex {
  // The angle is halved until its series converges quickly. Each squaring that undoes that loses a
  // bit.
  halvings = max(0, angle.binary_exponent() + 2)
  scale = bits + guard_bits + halvings
  var point = exp_i(angle.numerator, angle.denominator.shl(halvings), scale)
  for _ in 0..halvings { point = point.mul(point, scale) }
  point.shr(scale - bits)
}

// Sums the series of e^(i * above / below). The angle stays a ratio, which keeps each product
// short.
fn exp_i(above: Integer, below: Integer, scale: Size) -> FixedComplex {
  var real = integers.zero, imaginary = integers.zero
  var term = integers.one.shl(scale), degree = 0
  while not term.is_zero() {
    if degree % 2 == 0 { real = real.add(term) } else { imaginary = imaginary.add(term) }
    degree += 1
    term = quotient(term.mul(above), below.mul_int(degree))
    if degree % 2 == 0 { term = term.neg() }  // Every second factor of i makes a -1.
  }

  FixedComplex { real, imaginary }
}

// A complex number in fixed point, which is its value times 2^scale.
data FixedComplex { real: Integer = integers.zero, imaginary: Integer = integers.zero }

fn FixedComplex.coordinate(self, component: Component) -> Integer {
  match component {
    :real => @real
    :imaginary => @imaginary
  }
}

fn FixedComplex.conjugate(self) -> FixedComplex {
  FixedComplex { real: @real, imaginary: @imaginary.neg() }
}

fn FixedComplex.add(self, other: FixedComplex) -> FixedComplex {
  FixedComplex { real: @real.add(other.real), imaginary: @imaginary.add(other.imaginary) }
}

fn FixedComplex.times(self, factor: Integer) -> FixedComplex {
  FixedComplex { real: @real.mul(factor), imaginary: @imaginary.mul(factor) }
}

fn FixedComplex.mul(self, other: FixedComplex, scale: Size) -> FixedComplex {
  FixedComplex {
    real: @real.mul(other.real).sub(@imaginary.mul(other.imaginary)),
    imaginary: @real.mul(other.imaginary).add(@imaginary.mul(other.real)),
  }.shr(scale)
}

fn FixedComplex.shr(self, bits: Size) -> FixedComplex {
  FixedComplex { real: @real.shr(bits), imaginary: @imaginary.shr(bits) }
}

fn quotient(number: Integer, divisor: Integer) -> Integer {
  division = number.div_rem_truncated(divisor) else panic("the divisor is positive")
  division.quotient
}
