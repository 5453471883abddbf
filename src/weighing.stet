// Works out the weight that a shipment is billed on.
import ./units { Kilograms, TooLarge, Volume, Weight }

pub type Divisor = Int where it >= 1  // in cubic centimeters for each kilogram
pub type Step = Kilograms where it > 0

// A tariff's rules for weighing.
pub data Scale { divisor: Divisor, step: Step }

pub data Weights { volumetric: Weight, chargeable: Weight }

const grams_per_kilogram = 1000

// Whether this many grams are at least the actual weight and the exact volumetric weight.
spec fn is_enough(grams: Int, actual: Weight, volume: Volume, divisor: Divisor) -> Bool {
  grams >= actual.units and grams * divisor >= volume.units * 1000
}

pub fn Scale.weigh(self, actual: Weight, volume: Volume) -> Weights {
  // The chargeable weight is the fewest whole steps that cover both weights.
  claim if succeeds {
    result.chargeable.units % @step.units == 0
      and is_enough(result.chargeable.units, actual, volume, @divisor)
      and not is_enough(result.chargeable.units - @step.units, actual, volume, @divisor)
  }

  // The volumetric weight that a quote shows is the exact one, rounded up to a gram.
  claim if succeeds {
    (result.volumetric.units - 1) * @divisor
      < volume.units * 1000
      <= result.volumetric.units * @divisor
  }

  // Only weights of trillions of tonnes are refused.
  claim if is_enough(Int.max_value() - @step.units, actual, volume, @divisor) { succeeds }

  // A step is a whole number of grams, so rounding up to a gram first doesn't change the result.
  volumetric = volume.units.mul_div(grams_per_kilogram, @divisor, :ceiling) else fail TooLarge {}
  steps = max(actual.units, volumetric).ceil_div(@step.units)
  chargeable = steps.checked_mul(@step.units) else fail TooLarge {}
  Weights { volumetric: Kilograms.units(volumetric), chargeable: Kilograms.units(chargeable) }
}
