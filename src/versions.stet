// The versions of a route, and the choice of the one that prices a shipment.
import ./breaks { Ladder }
import ./formula { Surcharge }
import ./units { Charge }

// The shipments that a version is for. With no `for`, it has no types of cargo, and takes any.
pub data Scope { cargo_types: List<Text> = [] }

pub data Version { scope: Scope, minimum: Charge, ladder: Ladder, surcharges: List<Surcharge> }

// Two versions clash if neither has the better right to some shipment.
pub fn Scope.clashes_with(self, other: Scope) -> Bool {
  (@cargo_types.is_empty() and other.cargo_types.is_empty())
    or @cargo_types.any(name => other.cargo_types.has(name))
}

// Returns the version that names the cargo, or else the one with no `for`.
pub fn choose(versions: [Version], cargo: Text) -> read Version? {
  versions.first_where(each => each.scope.cargo_types.has(cargo))
    else versions.first_where(each => each.scope.cargo_types.is_empty())
}
