// Exact fractions of any size, so that a surcharge is rounded only once, at the end.
import big { Integer }
import ./ratio { Ratio, whole }
import ./units { Money }

// Fractions aren't reduced, since a formula has no loops or variables, so their digits grow only in
// step with its length. Use `compare` and not ==.
pub type Fraction { numerator: Integer, denominator: Integer }
  claim @denominator.value() > 0

pub spec fn Fraction.terms(self) -> Ratio {
  Ratio { top: @numerator.value(), bottom: @denominator.value() }
}

// Whether this has that value, whatever terms the two are in.
pub spec fn Fraction.is_worth(self, value: Ratio) -> Bool {
  opaque
  @terms().equals(value)
}

pub fn Fraction.ratio(numerator: Int, denominator: Int) -> Fraction {
  require denominator > 0
  claim result.is_worth(Ratio { top: numerator, bottom: denominator })

  Fraction { numerator: Integer.from_int(numerator), denominator: Integer.from_int(denominator) }
}

pub fn Fraction.of<D: Decimal>(number: D) -> Fraction {
  claim result.is_worth(Ratio { top: number.units, bottom: 10.power(D.places) })

  Fraction.ratio(number.units, 10.pow(D.places))
}

pub fn Fraction.is_negative(self) -> Bool {
  claim every a: Ratio {
    if @is_worth(a) { result == (a.top < 0) }
  }

  @numerator.sign() < 0
}

pub fn Fraction.plus(self, other: Fraction) -> Fraction {
  claim every a: Ratio {
    every b: Ratio {
      if @is_worth(a) and other.is_worth(b) { result.is_worth(a.plus(b)) }
    }
  }

  Fraction {
    numerator: @numerator.mul(other.denominator).add(other.numerator.mul(@denominator)),
    denominator: @denominator.mul(other.denominator),
  }
}

pub fn Fraction.times(self, other: Fraction) -> Fraction {
  claim every a: Ratio {
    every b: Ratio {
      if @is_worth(a) and other.is_worth(b) { result.is_worth(a.times(b)) }
    }
  }

  Fraction {
    numerator: @numerator.mul(other.numerator),
    denominator: @denominator.mul(other.denominator),
  }
}

pub fn Fraction.negated(self) -> Fraction {
  claim every a: Ratio {
    if @is_worth(a) { result.is_worth(a.negated()) }
  }

  Fraction { numerator: @numerator.neg(), denominator: @denominator }
}

// Returns none for 0.
pub fn Fraction.reciprocal(self) -> Fraction? {
  claim every a: Ratio {
    if @is_worth(a) {
      if result is some(inverse) {
        a.top != 0 and inverse.is_worth(a.reciprocal())
      } else {
        a.top == 0
      }
    }
  }

  if @numerator.is_zero() { return none }
  Fraction { numerator: @denominator.mul_int(@numerator.sign()), denominator: @numerator.abs() }
}

// Returns -1, 0 or 1 as this is less than, equal to or greater than `other`.
pub fn Fraction.compare(self, other: Fraction) -> Int {
  claim every a: Ratio {
    every b: Ratio {
      if @is_worth(a) and other.is_worth(b) {
        result == if a.is_below(b) { -1 } else if b.is_below(a) { 1 } else { 0 }
      }
    }
  }

  prove every a: Ratio {
    every b: Ratio {
      if @is_worth(a) and other.is_worth(b) {
        a.is_below(b) == @terms().is_below(other.terms())
          and b.is_below(a) == other.terms().is_below(@terms())
      }
    }
  } by {
    // Change this side's terms first.
    ratio.compare_alike(@terms(), a, b)

    // Then change the other side's.
    ratio.compare_alike(other.terms(), b, @terms())
  }

  @numerator.mul(other.denominator).compare(other.numerator.mul(@denominator))
}

pub fn Fraction.ceiling(self) -> Fraction {
  claim every a: Ratio {
    if @is_worth(a) { result.is_worth(whole(a.ceiling())) }
  }

  prove every a: Ratio {
    if @is_worth(a) { a.ceiling() == @terms().ceiling() }
  } by {
    ratio.round_alike(@terms(), a)
  }

  numerator = @rounded(:ceiling)
  prove numerator.value() == @terms().ceiling()
  Fraction { numerator, denominator: Integer.from_int(1) }
}

// Rounds to the nearest cent, with half a cent going up. Returns none if that's too large to hold.
pub fn Fraction.to_money(self) -> Money? {
  claim every a: Ratio {
    if @is_worth(a) and a.top >= 0 {
      if result is some(money) { money.units == a.cents() } else { a.cents() > Int.max_value() }
    }
  }

  cents =
    Fraction { numerator: @numerator.mul_int(100), denominator: @denominator }.rounded(:half_up)
  prove if @terms().top >= 0 { cents.value() == @terms().cents() }
  prove every a: Ratio {
    if @is_worth(a) {
      a.cents() == @terms().cents() and (a.top < 0) == (@terms().top < 0)
    }
  } by {
    ratio.round_alike(@terms(), a)
  }

  Money.units(try cents.to_int())
}

fn Fraction.rounded(self, rounding: Round) -> Integer {
  @numerator.div_rounded(@denominator, rounding) else panic("a denominator is never 0")
}
