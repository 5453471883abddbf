test "it's the discount that's rounded, with half a cent going up" {
  expect deduct(5, 184.50, 20) == Discount { amount: 9.23, net_freight: 175.27, is_limited: false }
  expect deduct(0.01, 49.99, 20).amount == 0
  expect deduct(0.01, 50, 20).amount == 0.01
}

test "a discount may reach the minimum, but can't pass it" {
  expect deduct(25, 100, 75) == Discount { amount: 25, net_freight: 75, is_limited: false }
  expect deduct(25.01, 100, 75) == Discount { amount: 25, net_freight: 75, is_limited: true }
  expect deduct(100, 75, 75) == Discount { amount: 0, net_freight: 75, is_limited: true }
  expect deduct(100, 75, 0) == Discount { amount: 75, net_freight: 0, is_limited: false }
}

test "the largest freight can be discounted" {
  largest = Money.units(Int.max_value())
  expect deduct(100, largest, 0).amount == largest
  expect deduct(50, largest, 0).amount == 46_116_860_184_273_879.04
}
