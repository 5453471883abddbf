import ./samples { flower_facts }

fn number(whole: Int) -> Amount { :constant(Fraction.ratio(whole, 1)) }

test "an amount is worked out exactly from the shipment's facts" {
  facts = flower_facts()
  expect Quantity.all.map(each => Amount.quantity(each).value(facts).to_money())
    == [40, 30, 0.24, 184.50]

  third = Amount.product([number(100), :reciprocal(number(3))])
  expect Amount.sum([third, third, third]).value(facts).to_money() == 100
  expect Amount.reciprocal(number(0)).value(facts) fails DivisionByZero {}
}

test "what a condition rules out isn't worked out" {
  facts = flower_facts()
  broken = Amount.reciprocal(number(0))
  is_dangerous = Condition.one_of(:cargo, ["dangerous"])
  expect Amount.choice(is_dangerous, broken, number(5)).value(facts).to_money() == 5
  expect not Condition.all_of([is_dangerous, :comparison(broken, :below, broken)]).holds(facts)
}
