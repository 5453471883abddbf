// Prices a weight at the cheapest break that the customer may use.
import ./breaks { Ladder }
import ./units { Charge, Money, Rate, TooLarge, Weight }

// A way to pay for a shipment: this weight at this rate, which comes to this price.
pub data Offer { weight: Weight, rate: Rate, price: Charge }

// `own` is the shipment's weight in its own break. `heavier` is the starting weight of a heavier
// break, and is there only if that's cheaper.
pub data Freight { own: Offer, heavier: Offer?, charge: Charge }

pub fn Freight.best(self) -> Offer { @heavier else @own }

pub data OverLimit { weight: Weight, limit: Weight }

// Weight times rate in cents, with half a cent rounded up.
spec fn cents(weight: Weight, rate: Rate) -> Int { (weight.units * rate.units + 50_000) / 100_000 }

// Grams times ten-thousandths of the currency give this many parts of a cent.
const parts_per_cent = 100_000

// Returns none if the price is too large to hold.
fn offer(weight: Weight, rate: Rate) -> Offer? {
  claim (result is none) == (cents(weight, rate) > Int.max_value())
  claim if result is some(made) {
    made.weight == weight and made.rate == rate and made.price.units == cents(weight, rate)
  }

  parts = i128(weight.units) * i128(rate.units)
  price = try Int.of((parts + parts_per_cent / 2) / parts_per_cent)
  Offer { weight, rate, price: Money.units(price) }
}

pub fn price(ladder: Ladder, minimum: Charge, weight: Weight) -> Freight {
  // The shipment's own price comes from the break that covers its weight.
  claim if succeeds {
    result.own.weight == weight
      and result.own.price.units == cents(weight, result.own.rate)
      and any each in ladder.breaks { each.covers(weight) and each.rate == result.own.rate }
  }

  // A heavier break is named only if it really is heavier and really is cheaper.
  claim if succeeds and result.heavier is some(named) {
    named.weight > weight
      and named.price < result.own.price
      and named.price.units == cents(named.weight, named.rate)
      and any each in ladder.breaks { each.start == named.weight and each.rate == named.rate }
  }

  // No heavier break would have been cheaper.
  claim if succeeds {
    every each in ladder.breaks {
      if each.start > weight { result.best().price.units <= cents(each.start, each.rate) }
    }
  }

  // Of heavier breaks that cost the same, the lightest is named.
  claim if succeeds and result.heavier is some(named) {
    every each in ladder.breaks {
      if weight < each.start < named.weight { named.price.units < cents(each.start, each.rate) }
    }
  }

  claim if succeeds { result.charge == max(result.best().price, minimum) }

  // A weight is refused only if no break covers it, or its price there is too large to hold.
  claim succeeds == any each in ladder.breaks {
    each.covers(weight) and cents(weight, each.rate) <= Int.max_value()
  }

  // The reason says which it was.
  claim if ladder.limit() is some(end) and weight >= end {
    fails OverLimit(over) and over.weight == weight and over.limit == end
  } else if fails {
    fails TooLarge {}
  }

  claim never panics

  index = ladder.find(weight) else fail OverLimit {
    weight,
    limit: ladder.limit() else panic("only a limit leaves a weight out"),
  }

  own = offer(weight, ladder.breaks[index].rate) else fail TooLarge {}
  heavier = cheapest_heavier(ladder, own)
  Freight { own, heavier, charge: max((heavier else own).price, minimum) }
}

// Of breaks that tie, the lightest wins, so a heavier one is named only if it saves a cent or more.
fn cheapest_heavier(ladder: Ladder, own: Offer) -> Offer? {
  var cheapest: Offer? = none
  for each in ladder.breaks {
    // A price that's too large to hold is above the shipment's own.
    if each.start > own.weight
        and offer(each.start, each.rate) is some(other)
        and other.price < (cheapest else own).price {
      cheapest = other
    }
  }

  cheapest
}

// The harm that the rule is there to prevent: nobody could pay less by declaring more weight.
pub proof fn more_weight_never_costs_less(
  ladder: Ladder,
  minimum: Charge,
  lighter: Weight,
  heavier: Weight,
) {
  require lighter <= heavier
  claim (price(ladder, minimum, lighter).charge <= price(ladder, minimum, heavier).charge) catch _ {
    true
  }
}
