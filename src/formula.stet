// The expressions that surcharges are written in, and their values. Amounts and conditions are
// separate types, so a formula that has been parsed can't mix them up.
import ./fraction { Fraction }
import ./meaning
import ./periods { Period }
import ./shipments { Shipment }
import ./units { Charge, Weight }

// What a formula can ask about. These cases' names are the language's words.
pub type Quantity = weight | actual_weight | volume | freight
pub type Subject = cargo | origin | destination

// A chain such as a + b - c is one list, so that a long chain doesn't make a deep tree.
// `kilograms` is a constant with `kg` after it, for stray_kgs.stet to judge. Its number is behind a
// pointer, or the offset beside it would make every Amount larger.
pub type Amount =
  | constant(Fraction)
  | kilograms(Frozen<Fraction>, kg_at: Size)
  | quantity(Quantity)
  | sum(List<Amount>)
  | product(List<Amount>)
  | negated(Amount)
  | reciprocal(Amount)
  | least(Amount, Amount)
  | greatest(Amount, Amount)
  | ceiling(Amount)
  | choice(Condition, Amount, Amount)

pub type Condition =
  | comparison(Amount, Relation, Amount)
  | one_of(Subject, List<Text>)
  | opposite(Condition)
  | all_of(List<Condition>)
  | any_of(List<Condition>)

// The parser tries these in order, so <= has to come before <.
pub table Relation | symbol: Str {
  at_most          | "<="
  at_least         | ">="
  below            | "<"
  above            | ">"
  equal            | "="
  unequal          | "!="
}

// A surcharge with no condition applies all through its period.
pub data Surcharge { name: Text, period: Period, amount: Amount, condition: Condition? }

// `weight` is the shipment's own chargeable weight, even if a heavier break priced its freight.
// `freight` is what's left after any discount.
pub data Facts { shipment: read Shipment, weight: Weight, freight: Charge }

pub data DivisionByZero {}

pub fn Amount.value(self, facts: Facts) -> Fraction fails DivisionByZero {
  claim if meaning.amount(self, facts) is some(exact) {
    succeeds and result.is_worth(exact)
  } else {
    fails
  }

  match self {
    :constant(number) => number
    :kilograms(number, _) => number
    :quantity(quantity) => facts.quantity(quantity)
    :sum(terms) => {
      var sum = Fraction.ratio(0, 1)
      for index, term in terms {
        invariant meaning.sum_of(terms[..index].map(each => meaning.amount(each, facts)))
            is some(exact)
          and sum.is_worth(exact)

        sum = sum.plus(term.value(facts))
      }

      sum
    }
    :product(factors) => {
      var product = Fraction.ratio(1, 1)
      for index, factor in factors {
        invariant meaning.product_of(factors[..index].map(each => meaning.amount(each, facts)))
            is some(exact)
          and product.is_worth(exact)

        product = product.times(factor.value(facts))
      }

      product
    }
    :negated(inner) => inner.value(facts).negated()
    :reciprocal(inner) => inner.value(facts).reciprocal() else fail DivisionByZero {}
    :least(left, right) => in_order(left.value(facts), right.value(facts)).0
    :greatest(left, right) => in_order(left.value(facts), right.value(facts)).1
    :ceiling(inner) => inner.value(facts).ceiling()
    :choice(condition, if_so, otherwise) => {
      if condition.holds(facts) { if_so.value(facts) } else { otherwise.value(facts) }
    }
  }
}

// This stops as soon as it knows the answer, so `volume > 0 and weight / volume < 100` is safe.
pub fn Condition.holds(self, facts: Facts) -> Bool fails DivisionByZero {
  claim if meaning.truth(self, facts) is some(truth) { succeeds and result == truth } else { fails }

  match self {
    :comparison(left, relation, right) => {
      relation.holds(left.value(facts).compare(right.value(facts)))
    }
    :one_of(subject, names) => names.any(name => name == facts.subject(subject))
    :opposite(inner) => not inner.holds(facts)
    :all_of(parts) => parts.all(part => part.holds(facts))
    :any_of(parts) => parts.any(part => part.holds(facts))
  }
}

fn in_order(take a: Fraction, take b: Fraction) -> (Fraction, Fraction) {
  if a.compare(b) <= 0 { (a, b) } else { (b, a) }
}

fn Relation.holds(self, order: Int) -> Bool {
  match self {
    :at_most => order <= 0
    :at_least => order >= 0
    :below => order < 0
    :above => order > 0
    :equal => order == 0
    :unequal => order != 0
  }
}

fn Facts.quantity(self, quantity: Quantity) -> Fraction {
  match quantity {
    :weight => Fraction.of(@weight)
    :actual_weight => Fraction.of(@shipment.weight)
    :volume => Fraction.of(@shipment.volume)
    :freight => Fraction.of(@freight)
  }
}

fn Facts.subject(self, subject: Subject) -> Str {
  match subject {
    :cargo => @shipment.cargo
    :origin => @shipment.lane.origin
    :destination => @shipment.lane.destination
  }
}
