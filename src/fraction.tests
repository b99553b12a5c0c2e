test "a fraction is kept in lowest terms, with its sign on top" {
  expect "{Fraction(6, -4)}" == "-3/2"
  expect "{Fraction(0, -7)}" == "0"
  expect "{Fraction(Int.min_value(), -1)}" == "9223372036854775808"
}

test "a literal is a fraction" {
  expect Fraction(1, 3).add("1/6") == Fraction(1, 2)
  expect Fraction(1, 3).mul("-0.75") == Fraction(-1, 4)
}

test "text that isn't a number is refused" {
  expect Fraction.parse(each("", ".", "-", "1/0", "1/", "/2", "1/-2", ".-5", "1.2.3", " 1", "1e3"))
    is none
}

test "what's printed reads back" (numerator: Int, denominator: Int) {
  if denominator == 0 { return }
  fraction = Fraction(numerator, denominator)
  expect Fraction.parse("{fraction}") == fraction
}

test "subtracting undoes adding, and dividing undoes multiplying" (a: Int, b: u32, c: Int, d: u32) {
  (left, right) = (Fraction(a, Int(b) + 1), Fraction(c, Int(d) + 1))
  expect left.add(right).sub(right) == left
  expect left.mul(right).div(right) == if c == 0 { none } else { some(left) }
}

test "a finite float converts exactly" (number: F64) {
  match Fraction.from_float(number) {
    some(exact) => expect exact.to_float() == number
    none => expect not number.is_finite()
  }
}

expect Fraction.from_float(-0.375) == Fraction(-3, 8)
expect Fraction.from_float(0.1) == Fraction(3602879701896397, 1 << 55)
