// What a formula means, as README.md gives it, for claims to use. None of this runs. An amount or a
// truth is none if working it out would divide by zero.
import ./formula { Amount, Condition, Facts }
import ./ratio { Ratio, whole }

pub spec fn amount(formula: Amount, facts: Facts) -> Ratio? {
  match formula {
    :constant(number) => number.terms()
    :kilograms(number, _) => number.terms()
    :quantity(:weight) => Ratio { top: facts.weight.units, bottom: 1000 }
    :quantity(:actual_weight) => Ratio { top: facts.shipment.weight.units, bottom: 1000 }
    :quantity(:volume) => Ratio { top: facts.shipment.volume.units, bottom: 1_000_000 }
    :quantity(:freight) => Ratio { top: facts.freight.units, bottom: 100 }
    :sum(terms) => sum_of(terms.map(each => amount(each, facts)))
    :product(factors) => product_of(factors.map(each => amount(each, facts)))
    :negated(inner) => (try amount(inner, facts)).negated()
    :reciprocal(inner) => {
      divisor = try amount(inner, facts)
      if divisor.top == 0 { none } else { divisor.reciprocal() }
    }
    :least(left, right) => {
      a = try amount(left, facts)
      b = try amount(right, facts)
      if b.is_below(a) { b } else { a }
    }
    :greatest(left, right) => {
      a = try amount(left, facts)
      b = try amount(right, facts)
      if b.is_below(a) { a } else { b }
    }
    :ceiling(inner) => whole((try amount(inner, facts)).ceiling())
    :choice(condition, if_so, otherwise) => {
      if try truth(condition, facts) { amount(if_so, facts) } else { amount(otherwise, facts) }
    }
  }
}

pub spec fn truth(condition: Condition, facts: Facts) -> Bool? {
  match condition {
    :comparison(left, relation, right) => {
      a = try amount(left, facts)
      b = try amount(right, facts)
      match relation {
        :at_most => not b.is_below(a)
        :at_least => not a.is_below(b)
        :below => a.is_below(b)
        :above => b.is_below(a)
        :equal => not a.is_below(b) and not b.is_below(a)
        :unequal => a.is_below(b) or b.is_below(a)
      }
    }
    :one_of(:cargo, names) => names.has(facts.shipment.cargo)
    :one_of(:origin, names) => names.has(facts.shipment.lane.origin)
    :one_of(:destination, names) => names.has(facts.shipment.lane.destination)
    :opposite(inner) => not try truth(inner, facts)
    :all_of(parts) => first_other_than(true, parts.map(each => truth(each, facts)))
    :any_of(parts) => first_other_than(false, parts.map(each => truth(each, facts)))
  }
}

// The first part that settles an `and` or an `or`. What follows it doesn't count.
pub spec fn first_other_than(usual: Bool, parts: [Bool?]) -> Bool? {
  if parts.find_where(each => each != usual) is some(index) { parts[index] } else { usual }
}

pub spec fn sum_of(terms: [Ratio?]) -> Ratio? {
  claim (result is none) == any each in terms { each is none }

  if terms.size == 0 { return whole(0) }
  (try sum_of(terms[..terms.size - 1])).plus(try terms[terms.size - 1])
}

pub spec fn product_of(factors: [Ratio?]) -> Ratio? {
  claim (result is none) == any each in factors { each is none }

  if factors.size == 0 { return whole(1) }
  (try product_of(factors[..factors.size - 1])).times(try factors[factors.size - 1])
}
