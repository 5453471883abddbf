// The terms that the checker's claims are stated in. None of this runs.
part of tariff

// A version has the scope, the minimum and the surcharges that were written for it, and the same
// breaks, each with its weights and its rate.
spec fn is_made_from(version: Version, written: VersionDefinition) -> Bool {
  version.scope == written.scope
    and written.minimums.size == 1
    and version.minimum == written.minimums[0].value
    and is_permutation(version.ladder.breaks, written.breaks.map(each => each.value))
    and version.surcharges == written.surcharges.map(each => each.surcharge)
}

// There's a route and a version for each that was written, and no other.
spec fn are_as_written(routes: Map<Lane, List<Version>>, written: [VersionDefinition]) -> Bool {
  (every each in written {
    routes.get(each.lane) is some(route) and any version in route { is_made_from(version, each) }
  })
    and every lane, route in routes {
      route.size > 0 and every version in route {
        any each in written { each.lane == lane and is_made_from(version, each) }
      }
    }
}

spec fn Tariff.is_as_written(self, written: Definitions) -> Bool {
  are_as_written(@routes, written.versions)
    and @surcharges == written.surcharges.map(each => each.surcharge)
    and @has_dates == has_any_date(written)
    and written.currencies.map(each => each.value) == [@currency]
    and written.divisors.map(each => each.value) == [@scale.divisor]
    and (written.steps.map(each => each.value) == [@scale.step]
      or (written.steps.size == 0 and @scale.step == 0.5))
    and (every each in written.cargo_types { @cargo_types.has(each.value) })
    and every name in @cargo_types {
      any each in written.cargo_types { each.value == name }
    }
}

spec fn has_any_date(written: Definitions) -> Bool {
  (any each in written.surcharges { each.surcharge.period != Period {} })
    or any version in written.versions {
      version.scope.period != Period {}
        or any each in version.surcharges { each.surcharge.period != Period {} }
    }
}

// No weight has two rates, and none that's below a break has no rate.
spec fn has_no_gap_or_overlap(version: VersionDefinition) -> Bool {
  every weight: Weight {
    rates = version.breaks.count(each => each.value.covers(weight))
    rates == 1 or (rates == 0 and every each in version.breaks { each.value.start <= weight })
  }
}

proof fn version_has_no_gap_or_overlap(version: Version, written: VersionDefinition) {
  require is_made_from(version, written)
  claim has_no_gap_or_overlap(written)

  prove every weight: Weight {
    rates = written.breaks.count(each => each.value.covers(weight))
    rates == 1 or (rates == 0 and every each in written.breaks { each.value.start <= weight })
  } by {
    breaks.count_rates(version.ladder.breaks, weight)
    prove version.ladder.breaks.count(each => each.covers(weight))
      == written.breaks.map(each => each.value).count(each => each.covers(weight))
  }
}

// A version's breaks from the lightest, and in the order of the file where two start together.
spec fn by_weight(version: VersionDefinition) -> [Placed<Break>] {
  version.breaks.sorted_by(each => each.value.start)
}

// Whether the break that's written at this offset follows a gap, or runs into another.
spec fn is_faulty_break_at(version: VersionDefinition, at: Size) -> Bool {
  sorted = by_weight(version)
  any index in 0..sorted.size {
    sorted[index].at == at and not fits(sorted.map(each => each.value), index)
  }
}

spec fn Checker.has_noted(self, at: Size) -> Bool {
  any mistake in @mistakes { mistake.at == at }
}

// Every gap and overlap in a version has been noted at the break at fault.
spec fn Checker.has_noted_faults(self, version: VersionDefinition) -> Bool {
  every at: Size {
    if is_faulty_break_at(version, at) { @has_noted(at) }
  }
}

spec fn Rejected.reports(self, position: scan.Position) -> Bool {
  any problem in @problems {
    problem.line == position.line and problem.column == position.column
  }
}

// Nothing is missing, repeated or misspelled, no `kg` lacks a weight, and breaks and surcharges'
// periods meet.
spec fn is_sound(written: Definitions) -> Bool {
  written.currencies.size == 1
    and written.divisors.size == 1
    and written.steps.size <= 1
    and written.cargo_types.size > 0
    and has_no_repeat(written.cargo_types.map(each => each.value))
    and written.versions.size > 0
    and are_sound(written.versions)
    and has_no_surcharge_twice(written)
    and has_no_day_left_out(written)
    and has_no_misspelling(written)
    and has_no_stray_kg(written)
}

spec fn has_no_repeat(names: [Text]) -> Bool {
  every j in 0..names.size {
    every i in 0..j { names[i] != names[j] }
  }
}

spec fn are_sound(versions: [VersionDefinition]) -> Bool {
  every j in 0..versions.size {
    is_complete(versions[j]) and every i in 0..j {
      versions[i].lane != versions[j].lane or not clash(versions[i].scope, versions[j].scope)
    }
  }
}

spec fn is_complete(version: VersionDefinition) -> Bool {
  version.minimums.size == 1
    and version.breaks.size > 0
    and is_seamless(by_weight(version).map(each => each.value))
}

spec fn has_no_surcharge_twice(written: Definitions) -> Bool {
  are_named_apart(written.surcharges) and every version in written.versions {
    are_named_apart(version.surcharges) and share_no_name(version.surcharges, written.surcharges)
  }
}

// What a name is compared by. To a proof, this is none if `name_key` doesn't return, as when memory
// runs out. In a spec function, nothing would be known of such a call.
fn key_of(written: SurchargeDefinition) -> Text? { name_key(written.surcharge.name) }

spec fn is_named_in(written: SurchargeDefinition, namesakes: Namesakes) -> Bool {
  key_of(written) is some(key) and namesakes.has(key)
}

// Each name has the periods that were written for it, and no others.
spec fn are_periods_of(namesakes: Namesakes, surcharges: [SurchargeDefinition]) -> Bool {
  (every each in surcharges {
    key_of(each) is some(key)
      and namesakes.get(key) is some(periods)
      and any period in periods { period.value == each.surcharge.period }
  })
    and every key, periods in namesakes {
      periods.size > 0 and every period in periods {
        any each in surcharges {
          key_of(each) == key and each.surcharge.period == period.value
        }
      }
    }
}

// No two with the same name share a day.
spec fn are_named_apart(surcharges: [SurchargeDefinition]) -> Bool {
  every j in 0..surcharges.size {
    key_of(surcharges[j]) is not none and every i in 0..j {
      key_of(surcharges[i]) != key_of(surcharges[j])
        or not surcharges[i].surcharge.period.shares_a_day_with(surcharges[j].surcharge.period)
    }
  }
}

spec fn share_no_name(these: [SurchargeDefinition], those: [SurchargeDefinition]) -> Bool {
  every one in these {
    every other in those { key_of(one) != key_of(other) }
  }
}

// Names whose keys differ are different names.
proof fn named_apart_are_each_once(tariff_wide: [SurchargeDefinition], own: [SurchargeDefinition]) {
  require are_named_apart(tariff_wide), are_named_apart(own), share_no_name(own, tariff_wide)
  claim are_each_once(tariff_wide.map(each => each.surcharge) + own.map(each => each.surcharge))
}

spec fn has_no_day_left_out(written: Definitions) -> Bool {
  leave_no_day_out(written.surcharges)
    and every version in written.versions { leave_no_day_out(version.surcharges) }
}

// Each day between two periods of a name is in some period of that name.
spec fn leave_no_day_out(surcharges: [SurchargeDefinition]) -> Bool {
  every day: Day {
    every earlier in surcharges {
      every later in surcharges {
        if key_of(earlier) == key_of(later)
            and earlier.surcharge.period.ends_before(day)
            and later.surcharge.period.starts_after(day) {
          any each in surcharges {
            key_of(each) == key_of(later) and each.surcharge.period.covers(day)
          }
        }
      }
    }
  }
}

spec fn have_no_day_left_out(namesakes: Namesakes) -> Bool {
  every _, periods in namesakes {
    every day: Day { not is_left_out(day, periods) }
  }
}

proof fn days_left_out_are_in_namesakes(namesakes: Namesakes, surcharges: [SurchargeDefinition]) {
  require are_periods_of(namesakes, surcharges)
  claim have_no_day_left_out(namesakes) == leave_no_day_out(surcharges)
}

spec fn has_no_misspelling(written: Definitions) -> Bool {
  (every surcharge in written.surcharges
      + written.versions.flat_map(version => version.surcharges) {
    every mention in surcharge.mentions { is_defined(mention, written) }
  })
    and every version in written.versions {
      every mention in version.mentions { is_defined(mention, written) }
    }
}

spec fn is_defined(mention: Mention, written: Definitions) -> Bool {
  name = mention.name.value
  match mention.subject {
    :cargo => any each in written.cargo_types { each.value == name }
    :origin => any version in written.versions { version.lane.origin == name }
    :destination => any version in written.versions { version.lane.destination == name }
  }
}

spec fn has_no_stray_kg(written: Definitions) -> Bool {
  every surcharge in written.surcharges + written.versions.flat_map(version => version.surcharges) {
    surcharge.stray_kgs.size == 0
  }
}
