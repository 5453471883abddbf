// The quantities that tariffs and shipments are written in. All are exact, and none is negative.
import decimal

pub type Kilograms = Decimal(3)  // The units are grams.
pub type Weight = Kilograms where it >= 0

pub type CubicMeters = Decimal(6)  // The units are cubic centimeters.
pub type Volume = CubicMeters where it >= 0

pub type PerKilogram = Decimal(4)
pub type Rate = PerKilogram where it >= 0

pub type Money = Decimal(2)  // The units are cents, whatever the currency.
pub type Charge = Money where it >= 0

pub type Percent = Decimal(2)  // The units are hundredths of a percent.
pub type Percentage = Percent where 0 <= it <= 100

// A result doesn't fit in its type, which holds about 18 digits.
pub data TooLarge {}

pub type Flaw = not_a_number | negative | too_precise | too_large

// Reads a quantity exactly. It's never rounded to fit.
pub fn read<D: Decimal>(text: Str) -> D {
  claim if succeeds { result.units >= 0 }

  written = decimal.Unbounded.read(text) else fail Flaw.not_a_number
  if written.size().1 > D.places { fail Flaw.too_precise }
  number = written.to<D>() else fail Flaw.too_large
  if number.units < 0 { fail Flaw.negative }

  number
}

// Finishes a sentence that begins with the number.
pub fn Flaw.complaint(self, places: Int) -> Text {
  match self {
    :not_a_number => "isn't a number"
    :negative => "is negative"
    :too_precise if places == 0 => "isn't a whole number"
    :too_precise => "has more than {places} decimal places"
    :too_large => "is too large"
  }
}

expect read<Money>("12.500") == 12.50
expect read<Money>("12.505") fails :too_precise
expect read<Money>("1.2.3") fails :not_a_number
expect read<Money>("-1") fails :negative
expect read<Money>("99999999999999999999") fails :too_large

pub fn weight_text(weight: Weight) -> Text { "{weight.text().without_trailing_zeros()} kg" }

expect weight_text(45) == "45 kg"
expect weight_text(100.5) == "100.5 kg"
expect weight_text(0) == "0 kg"

// A rate has two decimal places, like money, unless it needs more.
pub fn rate_text(rate: Rate) -> Text { rate.text().trim_suffix("0").trim_suffix("0") }

expect rate_text(100) == "100.00"
expect rate_text(5) == "5.00"
expect rate_text(4.1) == "4.10"
expect rate_text(4.125) == "4.125"
