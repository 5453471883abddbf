// Prices one shipment by a checked tariff.
import ./freight { Freight, OverLimit }
import ./shipments { Shipment }
import ./tariff { Tariff }
import ./units { Charge, TooLarge }
import ./weighing { Weights }

pub data Quote { weights: Weights, freight: Freight, total: Charge }

pub type Refusal = no_route | unknown_cargo | over_limit(OverLimit) | too_large

pub fn quote(rules: Tariff, shipment: Shipment) -> Quote fails Refusal {
  route = rules.routes.get(shipment.lane) else fail Refusal.no_route
  if not rules.cargo_types.has(shipment.cargo) { fail Refusal.unknown_cargo }

  weights = rules.scale.weigh(shipment.weight, shipment.volume) catch _ { fail Refusal.too_large }
  carriage = freight.price(route.ladder, route.minimum, weights.chargeable) catch e {
    fail match e {
      OverLimit(over) => Refusal.over_limit(over)
      TooLarge(_) => Refusal.too_large
    }
  }

  Quote { weights, freight: carriage, total: carriage.charge }
}
