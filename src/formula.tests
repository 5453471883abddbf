import ./syntax { Lane }

fn flowers() -> Shipment {
  lane = Lane { origin: "FRA", destination: "JFK" }
  Shipment { id: "A", lane, cargo: "perishable", weight: 30, volume: 0.24 }
}

fn number(whole: Int) -> Amount { :constant(Fraction.ratio(whole, 1)) }

test "an amount is worked out exactly from the shipment's facts" {
  shipment = flowers()
  facts = Facts { shipment, weight: 40, freight: 184.50 }
  expect Quantity.all.map(each => Amount.quantity(each).value(facts).to_money())
    == [40, 30, 0.24, 184.50]

  third = Amount.product([number(100), :reciprocal(number(3))])
  expect Amount.sum([third, third, third]).value(facts).to_money() == 100
  expect Amount.reciprocal(number(0)).value(facts) fails DivisionByZero {}
}

test "what a condition rules out isn't worked out" {
  shipment = flowers()
  facts = Facts { shipment, weight: 40, freight: 184.50 }
  broken = Amount.reciprocal(number(0))
  is_dangerous = Condition.one_of(:cargo, ["dangerous"])
  expect Amount.choice(is_dangerous, broken, number(5)).value(facts).to_money() == 5
  expect not Condition.all_of([is_dangerous, :comparison(broken, :below, broken)]).holds(facts)
}
