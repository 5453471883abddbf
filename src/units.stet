// The quantities that tariffs and shipments are written in. All are exact, and none is negative.

pub type Kilograms = Decimal(3)  // The units are grams.
pub type Weight = Kilograms where it >= 0

pub type CubicMeters = Decimal(6)  // The units are cubic centimeters.
pub type Volume = CubicMeters where it >= 0

pub type PerKilogram = Decimal(4)
pub type Rate = PerKilogram where it >= 0

pub type Money = Decimal(2)  // The units are cents, whatever the currency.
pub type Charge = Money where it >= 0

// A result doesn't fit in its type, which holds about 18 digits.
pub data TooLarge {}

pub fn weight_text(weight: Weight) -> Text { "{weight.text().without_trailing_zeros()} kg" }

expect weight_text(45) == "45 kg"
expect weight_text(100.5) == "100.5 kg"
expect weight_text(0) == "0 kg"
