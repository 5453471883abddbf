import ./breaks { Break }

// Makes a ladder from each break's starting weight and rate.
fn ladder_of(rungs: [(Weight, Rate)], limit: Weight? = none) -> Ladder {
  Ladder.of(List.filled_by(rungs.size, at => {
    Break { start: rungs[at].0, end: rungs.get(at + 1)?.0 else limit, rate: rungs[at].1 }
  }))
}

fn usual() -> Ladder { ladder_of([(0, 5.20), (45, 4.10), (100, 3.40)]) }

test "a shipment pays its own break's rate" {
  expect price(usual(), 75, 20)
    == Freight { own: Offer { weight: 20, rate: 5.20, price: 104 }, heavier: none, charge: 104 }
  expect price(usual(), 75, 45).own == Offer { weight: 45, rate: 4.10, price: 184.50 }
}

test "the next break's starting weight is used if it's cheaper" {
  freight = price(usual(), 75, 38)
  expect freight.own.price == 197.60
  expect freight.heavier == Offer { weight: 45, rate: 4.10, price: 184.50 }
  expect freight.charge == 184.50
}

test "a far heavier break can win, even past a dearer one" {
  freight = price(ladder_of([(0, 10), (45, 9.50), (100, 9), (300, 1)]), 0, 40)
  expect freight.heavier == Offer { weight: 300, rate: 1, price: 300 }
}

test "a tie goes to the lighter break" {
  expect price(ladder_of([(0, 5), (50, 4)]), 0, 40).heavier is none
  expect price(ladder_of([(0, 5), (50, 4), (100, 2)]), 0, 41).best().weight == 50
}

test "the minimum holds, even against a cheaper heavier break" {
  expect price(usual(), 75, 2).charge == 75
  expect price(usual(), 190, 38).charge == 190
}

test "half a cent is rounded up" {
  expect price(ladder_of([(0, 0.01)]), 0, 0.5).charge == 0.01
  expect price(ladder_of([(0, 0.0099)]), 0, 0.5).charge == 0
}

test "a weight at the route's limit is refused" {
  expect price(ladder_of([(0, 5)], limit: 100), 0, 100) fails OverLimit { weight: 100, limit: 100 }
}

test "a price that can't be held matters only in the shipment's own break" {
  ladder = ladder_of([(0, 5), (1_000_000_000_000, 1_000_000_000_000)])
  expect price(ladder, 0, 10).charge == 50
  expect price(ladder, 0, 1_000_000_000_000) fails TooLarge {}
}
