// Prices one shipment by a checked tariff.
import ./discounts { Discount }
import ./formula { Facts, Surcharge }
import ./fraction { Fraction }
import ./freight { Freight, OverLimit }
import ./meaning
import ./shipments { Shipment }
import ./tariff { Tariff, are_each_once }
import ./units { Charge, Money, TooLarge }
import ./versions { Scope, Version }
import ./weighing { Weights }

pub data Item { name: Text, amount: Charge }

// `scope` is that of the version which priced it.
pub data Quote {
  scope: Scope,
  weights: Weights,
  freight: Freight,
  discount: Discount,
  surcharges: List<Item>,
  total: Charge,
}

pub type Refusal =
  | no_route
  | unknown_cargo
  | no_rates
  | over_limit(OverLimit)
  | division_by_zero(surcharge: Text)
  | negative_surcharge(surcharge: Text)
  | too_large

spec fn applies(surcharge: Surcharge, facts: Facts) -> Bool {
  surcharge.period.covers(facts.shipment.date)
    and (surcharge.condition is not some(condition) or meaning.truth(condition, facts) == true)
}

// A name may be written once for each of several periods.
spec fn is_due(name: Text, surcharges: [Surcharge], facts: Facts) -> Bool {
  any each in surcharges { each.name == name and applies(each, facts) }
}

spec fn cents_due(surcharge: Surcharge, facts: Facts) -> Int {
  if meaning.amount(surcharge.amount, facts) is some(exact) { exact.cents() } else { 0 }
}

// The items are the surcharges that apply, in the order written, each with its own name and amount.
spec fn are_itemized(items: [Item], surcharges: [Surcharge], facts: Facts) -> Bool {
  due = surcharges.filter(each => applies(each, facts))
  items.size == due.size and every i in 0..due.size {
    items[i].name == due[i].name and items[i].amount.units == cents_due(due[i], facts)
  }
}

spec fn facts_of(shipment: Shipment, made: Quote) -> Facts {
  Facts { shipment, weight: made.weights.chargeable, freight: made.discount.net_freight }
}

// Why a surcharge has no sensible amount, if it has none.
spec fn objection(surcharge: Surcharge, facts: Facts) -> Refusal? {
  if not surcharge.period.covers(facts.shipment.date) { return none }
  if surcharge.condition is some(condition) and meaning.truth(condition, facts) is none {
    return :division_by_zero(surcharge.name)
  }

  if not applies(surcharge, facts) { return none }
  exact = meaning.amount(surcharge.amount, facts) else return :division_by_zero(surcharge.name)
  if exact.top < 0 { return :negative_surcharge(surcharge.name) }
  if exact.cents() > Int.max_value() { :too_large } else { none }
}

spec fn first_objection(surcharges: [Surcharge], facts: Facts) -> Refusal? {
  index = try surcharges.find_where(each => objection(each, facts) is not none)
  objection(surcharges[index], facts)
}

spec fn version_for(rules: Tariff, shipment: Shipment) -> Version? {
  versions.choose(try rules.routes.get(shipment.lane), shipment.cargo, shipment.date)
}

// All the reasons to refuse a shipment. Where several hold, the first is given.
pub spec fn reason_to_refuse(rules: Tariff, shipment: Shipment) -> Refusal? {
  if not rules.routes.has(shipment.lane) { return :no_route }
  if not rules.cargo_types.has(shipment.cargo) { return :unknown_cargo }
  version = version_for(rules, shipment) else return :no_rates

  weight = rules.scale.weigh(shipment.weight, shipment.volume).chargeable catch _ {
    return :too_large
  }

  if version.ladder.limit() is some(limit) and weight >= limit {
    return :over_limit(OverLimit { weight, limit })
  }

  charge = freight.price(version.ladder, version.minimum, weight).charge catch _ {
    return :too_large
  }

  net_freight = discounts.deduct(shipment.discount, charge, version.minimum).net_freight
  facts = Facts { shipment, weight, freight: net_freight }
  if (first_objection(rules.surcharges, facts) else first_objection(version.surcharges, facts))
      is some(reason) {
    return reason
  }

  due = (rules.surcharges + version.surcharges).filter(each => applies(each, facts))
  if net_freight.units + due.sum(each => cents_due(each, facts)) > Int.max_value() {
    :too_large
  } else {
    none
  }
}

pub fn quote(rules: Tariff, shipment: Shipment) -> Quote fails Refusal {
  // A shipment is priced unless there's a reason not to, and then that's the reason that it gets.
  claim if reason_to_refuse(rules, shipment) is some(reason) {
    fails given and given == reason
  } else {
    succeeds
  }

  claim if succeeds { rules.cargo_types.has(shipment.cargo) }

  // The harm: a shipment gets the rates of another season, or of other cargo.
  claim if succeeds { result.scope.covers(shipment.cargo, shipment.date) }
  claim if succeeds {
    version_for(rules, shipment) is some(version) and result.scope == version.scope
  }

  // The freight is for this shipment's chargeable weight, by its own route and version.
  claim if succeeds {
    (result.weights == rules.scale.weigh(shipment.weight, shipment.volume)) catch _ { false }
  }

  claim if succeeds {
    (version_for(rules, shipment) is some(version)
        and result.freight
          == freight.price(version.ladder, version.minimum, result.weights.chargeable)) catch _ {
      false
    }
  }

  // The discount is this shipment's, off that freight, and stops at that version's minimum.
  claim if succeeds {
    version_for(rules, shipment) is some(version)
      and result.discount
        == discounts.deduct(shipment.discount, result.freight.charge, version.minimum)
  }

  // The harm: a discount raises the freight, or takes it below the minimum.
  claim if succeeds {
    version_for(rules, shipment) is some(version)
      and version.minimum <= result.discount.net_freight <= result.freight.charge
  }

  claim if succeeds and shipment.discount == 0 {
    result.discount == Discount { amount: 0, net_freight: result.freight.charge, is_limited: false }
  }

  claim if succeeds {
    result.total.units
      == result.freight.charge.units
        - result.discount.amount.units
        + result.surcharges.sum(item => item.amount.units)
  }

  // Whatever the surcharges say, nobody pays less than the minimum.
  claim if succeeds {
    version_for(rules, shipment) is some(version) and result.total >= version.minimum
  }

  claim if succeeds {
    version_for(rules, shipment) is some(version)
      and are_itemized(
        result.surcharges,
        rules.surcharges + version.surcharges,
        facts_of(shipment, result),
      )
  }

  // The harm: a customer is charged for something twice, or for something that doesn't apply, or
  // isn't charged for something that does.
  claim if succeeds and version_for(rules, shipment) is some(version) {
    every surcharge in rules.surcharges + version.surcharges {
      result.surcharges.count(item => item.name == surcharge.name) == Int(
        is_due(surcharge.name, rules.surcharges + version.surcharges, facts_of(shipment, result))
      )
    }
  }

  claim if succeeds {
    every each in result.surcharges { result.surcharges.count(item => item.name == each.name) == 1 }
  }

  route = rules.routes.get(shipment.lane) else fail Refusal.no_route
  if not rules.cargo_types.has(shipment.cargo) { fail Refusal.unknown_cargo }
  version = versions.choose(route, shipment.cargo, shipment.date) else fail Refusal.no_rates

  weights = rules.scale.weigh(shipment.weight, shipment.volume) catch _ { fail Refusal.too_large }
  carriage = freight.price(version.ladder, version.minimum, weights.chargeable) catch e {
    fail match e {
      OverLimit(over) => Refusal.over_limit(over)
      TooLarge(_) => Refusal.too_large
    }
  }

  discount = discounts.deduct(shipment.discount, carriage.charge, version.minimum)
  facts = Facts { shipment, weight: weights.chargeable, freight: discount.net_freight }
  surcharges = itemize(rules.surcharges, facts) + itemize(version.surcharges, facts)
  proof each_is_charged_once(surcharges, rules.surcharges + version.surcharges, facts)
  spec due = (rules.surcharges + version.surcharges).filter(each => applies(each, facts))
  prove surcharges.sum(item => item.amount.units) == due.sum(each => cents_due(each, facts))
  total = add_up(discount.net_freight, surcharges)
  Quote { scope: version.scope, weights, freight: carriage, discount, surcharges, total }
}

fn itemize(surcharges: [Surcharge], facts: Facts) -> List<Item> {
  claim if succeeds { are_itemized(result, surcharges, facts) }
  claim if first_objection(surcharges, facts) is some(reason) {
    fails given and given == reason
  } else {
    succeeds
  }

  var items = List<Item>()
  for index, surcharge in surcharges {
    // The surcharges so far are all itemized, since none of them was a reason to refuse.
    invariant are_itemized(items, surcharges[..index], facts)
    invariant every each in surcharges[..index] { objection(each, facts) is none }

    name = surcharge.name
    due = exact_amount(surcharge, facts) catch _ { fail Refusal.division_by_zero(name) }
    exact = due else continue
    if exact.is_negative() { fail Refusal.negative_surcharge(name) }
    items.push(Item { name, amount: exact.to_money() else fail Refusal.too_large })
  }

  items
}

// Returns none if the surcharge doesn't apply.
fn exact_amount(surcharge: Surcharge, facts: Facts) -> Fraction? {
  if not surcharge.period.covers(facts.shipment.date) { return none }
  if surcharge.condition is some(condition) and not condition.holds(facts) { return none }
  surcharge.amount.value(facts)
}

fn add_up(freight_charge: Charge, items: [Item]) -> Charge {
  spec exact = freight_charge.units + items.sum(item => item.amount.units)
  claim if exact > Int.max_value() { fails :too_large } else { succeeds and result.units == exact }

  var total: Money = freight_charge
  for item in items {
    total = total.checked_add(item.amount) else fail Refusal.too_large
  }

  total
}

proof fn each_is_charged_once(items: [Item], surcharges: [Surcharge], facts: Facts) {
  require are_each_once(surcharges), are_itemized(items, surcharges, facts)
  claim every each in surcharges {
    items.count(item => item.name == each.name) == Int(is_due(each.name, surcharges, facts))
  }

  claim every item in items {
    any each in surcharges { each.name == item.name }
  }

  last = surcharges.last() else return
  before = surcharges[..surcharges.size - 1]
  earlier = if applies(last, facts) { items[..items.size - 1] } else { items }
  each_is_charged_once(earlier, before, facts)
  prove earlier.count(item => item.name == last.name) == Int(is_due(last.name, before, facts))
}
