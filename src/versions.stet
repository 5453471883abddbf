// The versions of a route, and the choice of the one that prices a shipment. A route is all
// the versions that share a lane, and each `route` block in a tariff is one version.
import ./breaks { Ladder }
import ./formula { Surcharge }
import ./periods { Day, Period }
import ./units { Charge }

// The shipments that a version is for. With no `for`, it has no types of cargo, and takes any.
pub data Scope { cargo_types: List<Text> = [], period: Period = Period {} }

pub data Version { scope: Scope, minimum: Charge, ladder: Ladder, surcharges: List<Surcharge> }

// They share a day, and either they name a type of cargo in common or neither has `for`.
pub spec fn clash(one: Scope, other: Scope) -> Bool {
  one.period.shares_a_day_with(other.period)
    and (one.cargo_types.size + other.cargo_types.size == 0
      or any name in one.cargo_types { other.cargo_types.has(name) })
}

pub spec fn have_no_clash(versions: [Version]) -> Bool {
  every j in 0..versions.size {
    every i in 0..j { not clash(versions[i].scope, versions[j].scope) }
  }
}

pub spec fn Scope.covers(self, cargo: Text, date: Day?) -> Bool {
  @period.covers(date) and (@cargo_types.size == 0 or @cargo_types.has(cargo))
}

pub fn Scope.clashes_with(self, other: Scope) -> Bool {
  claim result == clash(self, other)

  @period.shares_a_day_with(other.period)
    and ((@cargo_types.is_empty() and other.cargo_types.is_empty())
      or @cargo_types.any(name => other.cargo_types.has(name)))
}

// Of the versions that cover the date, returns the one that names the cargo, or else the one with
// no `for`.
pub fn choose(versions: [Version], cargo: Text, date: Day?) -> read Version? {
  claim (result is none) == every each in versions { not each.scope.covers(cargo, date) }
  claim if result is some(chosen) {
    chosen.scope.covers(cargo, date) and any each in versions { identical(each, chosen) }
  }

  claim if result is some(chosen) and chosen.scope.cargo_types.size == 0 {
    every each in versions {
      if each.scope.covers(cargo, date) { each.scope.cargo_types.size == 0 }
    }
  }

  versions.first_where(each => each.scope.period.covers(date) and each.scope.cargo_types.has(cargo))
    else versions.first_where(
      each => each.scope.period.covers(date) and each.scope.cargo_types.is_empty()
    )
}

// The harm of a missed clash: moving a version in the file changes what a customer pays.
pub proof fn order_makes_no_difference(
  written: [Version],
  moved: [Version],
  cargo: Text,
  date: Day?,
) {
  require have_no_clash(written), is_permutation(written, moved)
  claim identical(choose(written, cargo, date), choose(moved, cargo, date))
}
