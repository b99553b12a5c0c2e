// A float's last bits can't show how much margin there is, so these look at the unrounded numbers.

// Sums the plain series of the cosine or the sine, in exact fractions, to within about 2^-400.
fn series(angle: Fraction, component: Component) -> Fraction {
  var total = Fraction(0), term = Fraction(1), degree = 0
  while not term.is_zero() and term.binary_exponent() > -402 {
    if (degree % 2 == 0) == (component is :real) {
      total = if degree % 4 < 2 { total.add(term) } else { total.sub(term) }
    }

    degree += 1
    term = term.mul(angle).mul(Fraction(1, degree))
  }

  total
}

fn half_to_the(power: Size) -> Fraction {
  Fraction.from_integers(integers.one, integers.one.shl(power))
}

fn is_within(found: Fraction, expected: Fraction, margin: Fraction) -> Bool {
  found.sub(expected).abs().sub(margin).sign() <= 0
}

test "a sine or a cosine is within 2 of its last place" {
  angle = Fraction(each(-170, -22, -1, 0, 1, 2, 3, 5, 11, 44, 100), 7)
  (component, bits) = (each(Component.all), each(128, 256))
  found = Fraction.from_integers(
    on_unit_circle(angle, bits).coordinate(component),
    integers.one.shl(bits),
  )
  expect is_within(found, series(angle, component), half_to_the(bits - 1))
}

test "a sum is right to the bits that are asked for, however many others cancel" {
  (angle, bits) = (half_to_the(each(0..110)).mul("9/7"), each(64, 128))
  phasors = [Phasor { weight: "1", offset: [1] }, Phasor { weight: "-1", offset: [0] }]
  found = sum(phasors, [angle], :real, bits)
  expected = series(angle, :real).sub("1")
  expect is_within(found, expected, expected.abs().mul(half_to_the(bits)))
}

test "a sum is right to the bits that are asked for, however far apart its offsets are" {
  (least, most) = (Int.min_value(), Int.max_value())
  angles = [half_to_the(62).mul("9/7"), half_to_the(63).mul("-2/3")]
  offsets: List<List<Int>> = [
    [least, most],
    [least + 1, least],
    [-5, most],
    [most, least],
    [most, 3],
  ]
  component = each(Component.all)

  // The last weight cancels the first 200 bits of the others.
  var expected = Fraction(0)
  for offset in offsets[..4] {
    expected = expected.add(series(dot(angles, offset), component))
  }

  last = series(dot(angles, offsets[4]), component)
  weight = half_to_the(200).sub(expected.div(last) else panic("it isn't zero"))
  expected = expected.add(weight.mul(last))

  phasors = offsets.map(offset => Phasor {
    weight: if offset == offsets[4] { weight } else { "1" },
    offset,
  })

  expect is_within(
    sum(phasors, angles, component, 64),
    expected,
    expected.abs().mul(half_to_the(64)),
  )
}
