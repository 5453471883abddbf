// Words quotes and refusals for the clerk.
import printf
import unicode
import ./freight { Offer }
import ./periods { Day, day_text }
import ./quotes { Quote, Refusal }
import ./shipments { Shipment }
import ./units { Money, rate_text, weight_text }
import ./versions { Scope }

// Amounts line up from one quote to the next, unless one needs more room than this.
const label_width = 38
const amount_width = 12

// The lines that explain the price come first, and then the charges, which add up to the total.
pub fn quote_text(shipment: Shipment, quote: Quote, currency: Str) -> Text {
  var text = printf.replace_control_chars(shipment.id)
  text.add(": {shipment.lane.text()}, {shipment.cargo}{dated(", ", shipment.date)}\n")
  if quote.scope != Scope {} { text.add("  Rates{scope_text(quote.scope)}\n") }
  text.add("  Chargeable weight {weight_text(quote.weights.chargeable)} ")
  text.add("(actual {weight_text(shipment.weight)}, ")
  text.add("volumetric {weight_text(quote.weights.volumetric)})\n")

  if quote.freight.heavier is some(heavier) {
    text.add("  Heavier break is cheaper: {working(heavier)}, not {working(quote.freight.own)}\n")
  }

  best = quote.freight.best()
  is_minimum = quote.freight.charge > best.price
  if is_minimum { text.add("  Minimum applies: {working(best)} is below it\n") }
  if quote.discount.is_limited {
    // A limited discount leaves exactly the minimum, as `discounts.deduct` is proved to.
    minimum = quote.discount.net_freight
    text.add("  Discount is limited: the freight can't go below the minimum of {minimum}\n")
  }

  basis = if is_minimum { "minimum charge" } else { offer_text(best) }
  var rows = List<List<Text>>()
  rows.push(charge_row("Freight, {basis}", quote.freight.charge))
  if shipment.discount > 0 {
    percentage = shipment.discount.text().without_trailing_zeros()
    rows.push(charge_row("Discount, {percentage}%", -quote.discount.amount))
  }

  for item in quote.surcharges { rows.push(charge_row(item.name, item.amount)) }

  // A column is as wide as its widest cell, so padding one label sets the width for every row. It's
  // the total's, since that's always ASCII: `pad_end` counts characters and not the room they take,
  // so it would make a surcharge's name in Chinese too wide.
  rows.push(charge_row("Total {currency}".pad_end(label_width), quote.total))
  text + unicode.format_table(rows, [:left, :right])
}

fn scope_text(scope: Scope) -> Text {
  cargo = if scope.cargo_types.is_empty() { "" } else { " for {scope.cargo_types.join(", ")}" }
  cargo + dated(" from ", scope.period.first) + dated(" until ", scope.period.last)
}

// Returns the day after its lead-in, or nothing if there's no day.
fn dated(lead_in: Str, date: Day?) -> Text {
  if date is some(day) { "{lead_in}{day_text(day)}" } else { "" }
}

fn offer_text(offer: Offer) -> Text { "{weight_text(offer.weight)} at {rate_text(offer.rate)}" }

fn working(offer: Offer) -> Text { "{offer_text(offer)} = {offer.price}" }

fn charge_row(label: Str, amount: Money) -> List<Text> {
  ["  {label}", amount.text().pad_start(amount_width)]
}

pub fn refusal_text(shipment: Shipment, refusal: Refusal) -> Text {
  match refusal {
    :no_route => "the tariff has no route {shipment.lane.text()}"
    :unknown_cargo => "the tariff has no type of cargo named '{shipment.cargo}'"
    :no_rates =>
      "route {shipment.lane.text()} has no rates for {shipment.cargo}{dated(" on ", shipment.date)}"
    :over_limit(over) => {
      "its chargeable weight is {weight_text(over.weight)}, "
        + "and the route takes only weights under {weight_text(over.limit)}"
    }
    :division_by_zero(name) => "surcharge \"{name}\" divides by zero"
    :negative_surcharge(name) => "surcharge \"{name}\" comes to less than zero"
    :too_large => "its weight or its price is too large to work out"
  }
}
