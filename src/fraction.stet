// Exact fractions of any size, so that a surcharge is rounded only once, at the end.
import big { Integer }
import ./units { Money }

// The denominator is above 0. Fractions aren't reduced, since a formula has no loops or variables,
// so their digits grow only in step with its length. Use `compare` and not ==.
pub type Fraction { numerator: Integer, denominator: Integer }

pub fn Fraction.ratio(numerator: Int, denominator: Int) -> Fraction {
  require denominator > 0

  Fraction { numerator: Integer.from_int(numerator), denominator: Integer.from_int(denominator) }
}

pub fn Fraction.of<D: Decimal>(number: D) -> Fraction {
  Fraction.ratio(number.units, 10.pow(D.places))
}

pub fn Fraction.is_negative(self) -> Bool { @numerator.sign() < 0 }

pub fn Fraction.plus(self, other: Fraction) -> Fraction {
  Fraction {
    numerator: @numerator.mul(other.denominator).add(other.numerator.mul(@denominator)),
    denominator: @denominator.mul(other.denominator),
  }
}

pub fn Fraction.times(self, other: Fraction) -> Fraction {
  Fraction {
    numerator: @numerator.mul(other.numerator),
    denominator: @denominator.mul(other.denominator),
  }
}

pub fn Fraction.negated(self) -> Fraction {
  Fraction { numerator: @numerator.neg(), denominator: @denominator }
}

// Returns none for 0.
pub fn Fraction.reciprocal(self) -> Fraction? {
  if @numerator.is_zero() { return none }
  Fraction { numerator: @denominator.mul_int(@numerator.sign()), denominator: @numerator.abs() }
}

// Returns -1, 0 or 1 as this is less than, equal to or greater than `other`.
pub fn Fraction.compare(self, other: Fraction) -> Int {
  @numerator.mul(other.denominator).compare(other.numerator.mul(@denominator))
}

pub fn Fraction.ceiling(self) -> Fraction {
  Fraction { numerator: @rounded(:ceiling), denominator: Integer.from_int(1) }
}

// Rounds to the nearest cent, with half a cent going up. Returns none if that's too large to hold.
pub fn Fraction.to_money(self) -> Money? {
  Money.units(try @times(Fraction.ratio(100, 1)).rounded(:half_up).to_int())
}

fn Fraction.rounded(self, rounding: Round) -> Integer {
  @numerator.div_rounded(@denominator, rounding) else panic("a denominator is never 0")
}
