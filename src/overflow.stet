// Sums of floats that overflow on the way.
//
// Products of large numbers can overflow even if their sum wouldn't. Testing each product would
// slow every grid down, so `Plan.run` sums in floats, and only looks for trouble if a sample or a
// weight is large. Then each point that came out infinite or NaN is summed again exactly.

import big { Integer }
import ./fraction { Fraction, common_denominator, split_float }

// A product of smaller numbers is less than half the last place of the largest float, so adding it
// to any float can't overflow.
pub fn is_large(number: F64) -> Bool { 1e145 < number.abs() <= F64.max_value() }

// A constant plus each weight times its sample, all over one denominator. It needs the exact
// weights, since even a weight's rounding error may overflow.
pub type ExactSum { constant: Integer, weights: List<Integer>, denominator: Integer }

pub fn ExactSum.new(constant: Fraction, weights: [Fraction]) -> ExactSum {
  denominator = common_denominator([constant] + weights)
  ExactSum {
    constant: constant.numerator_over(denominator),
    weights: weights.map(weight => weight.numerator_over(denominator)),
    denominator,
  }
}

// Counting 53 bits from its first, no float has more than this many after the point.
const fraction_bits = 1126

// Returns none if a sample isn't finite, and an infinity if the sum is too large for a float.
pub fn ExactSum.rounded_once(self, samples: [F64]) -> F64? {
  var total = @constant.shl(fraction_bits)
  for at, sample in samples {
    (digits, exponent) = try split_float(sample)
    total = total.add(@weights[at].mul_int(digits).shl(exponent + fraction_bits))
  }

  infinity = F64.infinity().copysign(F64(total.sign()))
  total.divide_to_float(@denominator.shl(fraction_bits)) else infinity
}
