// The versions of a route, and the choice of the one that prices a shipment.
import ./breaks { Ladder }
import ./formula { Surcharge }
import ./periods { Day, Period }
import ./units { Charge }

// The shipments that a version is for. With no `for`, it has no types of cargo, and takes any.
pub data Scope { cargo_types: List<Text> = [], period: Period = Period {} }

pub data Version { scope: Scope, minimum: Charge, ladder: Ladder, surcharges: List<Surcharge> }

// Two versions clash if neither has the better right to some shipment.
pub fn Scope.clashes_with(self, other: Scope) -> Bool {
  @period.shares_a_day_with(other.period)
    and ((@cargo_types.is_empty() and other.cargo_types.is_empty())
      or @cargo_types.any(name => other.cargo_types.has(name)))
}

// Of the versions that cover the date, returns the one that names the cargo, or else the one with
// no `for`.
pub fn choose(versions: [Version], cargo: Text, date: Day?) -> read Version? {
  versions.first_where(each => each.scope.period.covers(date) and each.scope.cargo_types.has(cargo))
    else versions.first_where(
      each => each.scope.period.covers(date) and each.scope.cargo_types.is_empty()
    )
}
