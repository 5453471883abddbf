type Numerator = Int where -1000 <= it <= 1000
type Denominator = Int where 1 <= it <= 1000

fn is_ratio(fraction: Fraction, numerator: Int, denominator: Int) -> Bool {
  fraction.compare(Fraction.ratio(numerator, denominator)) == 0
}

test "fractions follow school arithmetic" (
  a: Numerator,
  b: Denominator,
  c: Numerator,
  d: Denominator,
) {
  left = Fraction.ratio(a, b)
  right = Fraction.ratio(c, d)
  expect left.compare(right) == (a * d - c * b).sign()
  expect is_ratio(left.plus(right.negated()), a * d - c * b, b * d)
  expect is_ratio(left.times(right), a * c, b * d)
  expect is_ratio(left.ceiling(), a.ceil_div(b), 1)

  inverse = left.reciprocal() else {
    expect a == 0
    return
  }

  expect is_ratio(inverse.times(left), 1, 1)
  expect inverse.is_negative() == (a < 0)
}

test "money is rounded to the nearest cent, and half a cent goes up" {
  expect Fraction.ratio(1, 200).to_money() == 0.01
  expect Fraction.ratio(1, 201).to_money() == 0
  expect Fraction.ratio(5, 200).to_money() == 0.03
  expect Fraction.of(Money(12)).to_money() == 12
  expect Fraction.ratio(Int.max_value(), 1).to_money() is none
}
