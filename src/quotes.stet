// Prices one shipment by a checked tariff.
import ./formula { Facts, Surcharge }
import ./fraction { Fraction }
import ./freight { Freight, OverLimit }
import ./shipments { Shipment }
import ./tariff { Tariff }
import ./units { Charge, Money, TooLarge }
import ./weighing { Weights }

pub data Item { name: Text, amount: Charge }

pub data Quote { weights: Weights, freight: Freight, surcharges: List<Item>, total: Charge }

pub type Refusal =
  | no_route
  | unknown_cargo
  | over_limit(OverLimit)
  | division_by_zero(surcharge: Text)
  | negative_surcharge(surcharge: Text)
  | too_large

pub fn quote(rules: Tariff, shipment: Shipment) -> Quote fails Refusal {
  claim if succeeds { rules.cargo_types.has(shipment.cargo) }

  // The freight is for this shipment's chargeable weight, on its own route.
  claim if succeeds {
    (result.weights == rules.scale.weigh(shipment.weight, shipment.volume)) catch _ { false }
  }

  claim if succeeds {
    (rules.routes.get(shipment.lane) is some(route)
        and result.freight
          == freight.price(route.ladder, route.minimum, result.weights.chargeable)) catch _ {
      false
    }
  }

  claim if succeeds {
    result.total.units
      == result.freight.charge.units + result.surcharges.sum(item => item.amount.units)
  }

  // Whatever the surcharges say, nobody pays less than the minimum.
  claim if succeeds {
    rules.routes.get(shipment.lane) is some(route) and result.total >= route.minimum
  }

  route = rules.routes.get(shipment.lane) else fail Refusal.no_route
  if not rules.cargo_types.has(shipment.cargo) { fail Refusal.unknown_cargo }

  weights = rules.scale.weigh(shipment.weight, shipment.volume) catch _ { fail Refusal.too_large }
  carriage = freight.price(route.ladder, route.minimum, weights.chargeable) catch e {
    fail match e {
      OverLimit(over) => Refusal.over_limit(over)
      TooLarge(_) => Refusal.too_large
    }
  }

  facts = Facts { shipment, weight: weights.chargeable, freight: carriage.charge }
  surcharges = itemize(rules.surcharges, facts) + itemize(route.surcharges, facts)
  total = add_up(carriage.charge, surcharges)
  Quote { weights, freight: carriage, surcharges, total }
}

fn itemize(surcharges: [Surcharge], facts: Facts) -> List<Item> {
  var items = List<Item>()
  for surcharge in surcharges {
    name = surcharge.name
    due = exact_amount(surcharge, facts) catch _ { fail Refusal.division_by_zero(name) }
    exact = due else continue
    if exact.is_negative() { fail Refusal.negative_surcharge(name) }
    items.push(Item { name, amount: exact.to_money() else fail Refusal.too_large })
  }

  items
}

// Returns none if the surcharge doesn't apply.
fn exact_amount(surcharge: Surcharge, facts: Facts) -> Fraction? {
  if surcharge.condition is some(condition) and not condition.holds(facts) { return none }
  surcharge.amount.value(facts)
}

fn add_up(freight_charge: Charge, items: [Item]) -> Charge {
  var total: Money = freight_charge
  for item in items {
    total = total.checked_add(item.amount) else fail Refusal.too_large
  }

  total
}
