// Exact fractions of any size, so that a surcharge is rounded only once, at the end.
import big { Integer }
import ./units { Money }

// Fractions aren't reduced, since a formula has no loops or variables, so their digits grow only in
// step with its length. Use `compare` and not ==.
pub type Fraction { numerator: Integer, denominator: Integer }
  claim @denominator.value() > 0

pub spec fn Fraction.top(self) -> Int { @numerator.value() }
pub spec fn Fraction.bottom(self) -> Int { @denominator.value() }

// Whether this has the value top / bottom, in whatever terms it's kept.
spec fn Fraction.is_worth(self, top: Int, bottom: Int) -> Bool {
  @top() * bottom == top * @bottom()
}

// Whether this is the nearest whole number of cents, with half a cent going away from 0.
pub spec fn Fraction.rounds_to(self, cents: Int) -> Bool {
  big.is_rounded_quotient(cents, 100 * @top(), @bottom(), :half_up)
}

pub fn Fraction.ratio(numerator: Int, denominator: Int) -> Fraction {
  require denominator > 0
  claim result.is_worth(numerator, denominator)

  Fraction { numerator: Integer.from_int(numerator), denominator: Integer.from_int(denominator) }
}

pub fn Fraction.of<D: Decimal>(number: D) -> Fraction {
  claim result.is_worth(number.units, 10.power(D.places))

  Fraction.ratio(number.units, 10.pow(D.places))
}

pub fn Fraction.is_negative(self) -> Bool {
  claim result == (@top() < 0)

  @numerator.sign() < 0
}

pub fn Fraction.plus(self, other: Fraction) -> Fraction {
  claim result.is_worth(
    @top() * other.bottom() + other.top() * @bottom(),
    @bottom() * other.bottom(),
  )

  Fraction {
    numerator: @numerator.mul(other.denominator).add(other.numerator.mul(@denominator)),
    denominator: @denominator.mul(other.denominator),
  }
}

pub fn Fraction.times(self, other: Fraction) -> Fraction {
  claim result.is_worth(@top() * other.top(), @bottom() * other.bottom())

  Fraction {
    numerator: @numerator.mul(other.numerator),
    denominator: @denominator.mul(other.denominator),
  }
}

pub fn Fraction.negated(self) -> Fraction {
  claim result.is_worth(-@top(), @bottom())

  Fraction { numerator: @numerator.neg(), denominator: @denominator }
}

// Returns none for 0.
pub fn Fraction.reciprocal(self) -> Fraction? {
  claim (result is none) == (@top() == 0)
  claim if result is some(inverse) { inverse.is_worth(@bottom(), @top()) }

  if @numerator.is_zero() { return none }
  Fraction { numerator: @denominator.mul_int(@numerator.sign()), denominator: @numerator.abs() }
}

// Returns -1, 0 or 1 as this is less than, equal to or greater than `other`.
pub fn Fraction.compare(self, other: Fraction) -> Int {
  spec difference = @top() * other.bottom() - other.top() * @bottom()
  claim result == if difference < 0 { -1 } else if difference == 0 { 0 } else { 1 }

  @numerator.mul(other.denominator).compare(other.numerator.mul(@denominator))
}

pub fn Fraction.ceiling(self) -> Fraction {
  claim result.bottom() == 1
  claim (result.top() - 1) * @bottom() < @top() <= result.top() * @bottom()

  Fraction { numerator: @rounded(:ceiling), denominator: Integer.from_int(1) }
}

// Rounds to the nearest cent, with half a cent going up. Returns none if that's too large to hold.
pub fn Fraction.to_money(self) -> Money? {
  claim if result is some(money) { @rounds_to(money.units) }
  claim if result is none {
    every cents: Int { not @rounds_to(cents) }
  }

  cents =
    Fraction { numerator: @numerator.mul_int(100), denominator: @denominator }.rounded(:half_up)
  prove @rounds_to(cents.value())
  prove every other: Int {
    if @rounds_to(other) { other == cents.value() }
  }

  Money.units(try cents.to_int())
}

fn Fraction.rounded(self, rounding: Round) -> Integer {
  @numerator.div_rounded(@denominator, rounding) else panic("a denominator is never 0")
}
