// Fractions for claims to work with. They follow the schoolbook rules, and are never reduced.

import big

pub spec data Ratio { top: Int, bottom: Int } where bottom > 0

// These compare values, so 1/2 is the same as 2/4.
pub spec fn Ratio.is_ratio(self, top: Int, bottom: Int) -> Bool { @top * bottom == top * @bottom }
pub spec fn Ratio.is_same(self, other: Ratio) -> Bool { @is_ratio(other.top, other.bottom) }

pub spec fn Ratio.plus(self, other: Ratio) -> Ratio {
  Ratio { top: @top * other.bottom + other.top * @bottom, bottom: @bottom * other.bottom }
}

pub spec fn Ratio.times(self, factor: Int) -> Ratio {
  Ratio { top: @top * factor, bottom: @bottom }
}

pub spec fn Ratio.mul(self, other: Ratio) -> Ratio {
  Ratio { top: @top * other.top, bottom: @bottom * other.bottom }
}

pub spec fn Ratio.power(self, exponent: Int) -> Ratio {
  require @top > 0

  if exponent >= 0 {
    Ratio { top: big.power(@top, exponent), bottom: big.power(@bottom, exponent) }
  } else {
    Ratio { top: big.power(@bottom, -exponent), bottom: big.power(@top, -exponent) }
  }
}

pub spec fn total(ratios: [Ratio]) -> Ratio {
  last = ratios.last() else return Ratio { top: 0, bottom: 1 }
  total(ratios[..ratios.size - 1]).plus(last)
}

pub proof fn same_as_third(a: Ratio, b: Ratio, top: Int, bottom: Int) {
  require bottom != 0, a.is_ratio(top, bottom), b.is_ratio(top, bottom)
  claim a.is_same(b)
}

pub proof fn same_in_turn(a: Ratio, b: Ratio, c: Ratio) {
  require a.is_same(b), b.is_same(c)
  claim a.is_same(c)
}

pub proof fn plus_same(a: Ratio, b: Ratio, c: Ratio) {
  require b.is_same(c)
  claim a.plus(b).is_same(a.plus(c))
}

pub proof fn plus_zero(sum: Ratio, a: Ratio, b: Ratio) {
  require sum.is_same(a.plus(b))
  claim if b.top == 0 { sum.is_same(a) }
  claim if a.top == 0 { sum.is_same(b) }
}

pub proof fn no_difference(difference: Ratio, a: Ratio, b: Ratio, divisor: Int) {
  require difference.is_same(a.plus(b.times(-1))), difference.top == 0
  claim a.top * (b.bottom * divisor) == b.top * (a.bottom * divisor)
}

// Ratios that can be written over one denominator add up as their numerators do.
pub proof fn total_over(ratios: [Ratio], tops: [Int], bottom: Int) {
  require ratios.size == tops.size
  require every at, ratio in ratios { ratio.is_ratio(tops[at], bottom) }
  claim total(ratios).is_ratio(tops.sum(), bottom)

  if ratios.size > 0 {
    last = ratios.size - 1
    total_over(ratios[..last], tops[..last], bottom)
  }
}

pub proof fn total_same(a: [Ratio], b: [Ratio]) {
  require a.size == b.size, every at, ratio in a { ratio.is_same(b[at]) }
  claim total(a).is_same(total(b))

  if a.size > 0 {
    last = a.size - 1
    total_same(a[..last], b[..last])
  }
}
