// Takes a customer's percentage off the freight, as far as the minimum allows.
import ./units { Charge, Money, Percentage }

// `amount` is what comes off, and `net_freight` is what's left. A discount is limited if its whole
// percentage would have left less than the minimum.
pub data Discount { amount: Charge, net_freight: Charge, is_limited: Bool }

// The percentage of the freight in cents, with half a cent rounded up.
spec fn cents(percentage: Percentage, freight: Charge) -> Int {
  (freight.units * percentage.units + 5000) / 10_000
}

// Cents times hundredths of a percent give this many parts of a cent.
const parts_per_cent = 10_000

// Half a cent is rounded up.
fn share(percentage: Percentage, freight: Charge) -> Charge {
  parts = i128(freight.units) * i128(percentage.units)
  Money.units(Int((parts + parts_per_cent / 2) / parts_per_cent))
}

pub fn deduct(percentage: Percentage, freight: Charge, minimum: Charge) -> Discount {
  proved require freight >= minimum

  // The whole percentage comes off, unless that would leave less than the minimum.
  claim result.is_limited == (freight.units - cents(percentage, freight) < minimum.units)
  claim if result.is_limited {
    result.net_freight == minimum
  } else {
    result.amount.units == cents(percentage, freight)
  }

  claim result.net_freight.units + result.amount.units == freight.units
  claim never panics

  agreed = share(percentage, freight)
  amount = min(agreed, freight - minimum)
  Discount { amount, net_freight: freight - amount, is_limited: amount < agreed }
}

// The harm: a customer who agreed better terms pays more freight.
pub proof fn larger_discount_never_costs_more(
  smaller: Percentage,
  larger: Percentage,
  freight: Charge,
  minimum: Charge,
) {
  require smaller <= larger, freight >= minimum
  claim deduct(larger, freight, minimum).net_freight
    <= deduct(smaller, freight, minimum).net_freight
}

// The harm: a discount's rounding lets a customer pay less by declaring more weight.
pub proof fn dearer_freight_never_ends_cheaper(
  percentage: Percentage,
  cheaper: Charge,
  dearer: Charge,
  minimum: Charge,
) {
  require minimum <= cheaper <= dearer
  claim deduct(percentage, cheaper, minimum).net_freight
    <= deduct(percentage, dearer, minimum).net_freight
}
