const usual = Scale { divisor: 6000, step: 0.5 }

test "dense cargo is billed on its actual weight, and bulky cargo on its volume" {
  expect usual.weigh(120, 0.3) == Weights { volumetric: 50, chargeable: 120 }
  expect usual.weigh(120, 1.2) == Weights { volumetric: 200, chargeable: 200 }
  expect Scale { ..usual, divisor: 5000 }.weigh(120, 1.2).chargeable == 240
}

test "the least excess starts a new step" {
  expect usual.weigh(44.5, 0).chargeable == 44.5
  expect usual.weigh(44.501, 0).chargeable == 45
  expect usual.weigh(1, 0.060001) == Weights { volumetric: 10.001, chargeable: 10.5 }
}

test "a weight that can't be held is refused" {
  expect usual.weigh(Kilograms.units(Int.max_value()), 0) fails TooLarge {}
  expect Scale { ..usual, divisor: 1 }.weigh(1, 9_000_000_000_000) fails TooLarge {}
}
