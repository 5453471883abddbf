// Takes a customer's percentage off the freight, as far as the minimum allows.
import ./units { Charge, Money, Percentage }

// `amount` is what comes off, and `net_freight` is what's left. A discount is limited if its whole
// percentage would have left less than the minimum.
pub data Discount { amount: Charge, net_freight: Charge, is_limited: Bool }

// Cents times hundredths of a percent give this many parts of a cent.
const parts_per_cent = 10_000

// Half a cent is rounded up.
fn share(percentage: Percentage, freight: Charge) -> Charge {
  parts = i128(freight.units) * i128(percentage.units)
  Money.units(Int((parts + parts_per_cent / 2) / parts_per_cent))
}

pub fn deduct(percentage: Percentage, freight: Charge, minimum: Charge) -> Discount {
  require freight >= minimum

  agreed = share(percentage, freight)
  amount = min(agreed, freight - minimum)
  Discount { amount, net_freight: freight - amount, is_limited: amount < agreed }
}
