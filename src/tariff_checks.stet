// Runs every check, and puts the Tariff together if they all pass. The checks of the settings and
// of misspelled names are here, and the others are in tariff_routes and tariff_surcharges.
part of tariff

const usual_step: Step = 0.5  // Airlines round a weight up to the next half kilogram.

fn Checker.tariff(edit self, definitions: Definitions) -> Tariff? {
  claim (result is not none) == (old @mistakes.size == 0 and is_sound(definitions))
  claim if result is some(made) { made.is_as_written(definitions) }
  claim every version in definitions.versions { @has_noted_faults(version) }
  claim if result is not none {
    every version in definitions.versions { has_no_gap_or_overlap(version) }
  }

  currency = @single("the currency", definitions.currencies)
  divisor = @single("the divisor", definitions.divisors)
  step = @single("the rounding of weights", definitions.steps) else usual_step
  cargo_types = @cargo_types(definitions.cargo_types)
  routes = @routes(definitions.versions)
  @check_surcharge_periods_meet(definitions)
  @check_mentions(definitions, cargo_types)
  @check_no_stray_kg(definitions)

  // A setting is missing just when nothing was written for it.
  prove cargo_types.is_empty() == (definitions.cargo_types.size == 0)
  if currency is none { @note_missing("currency", "currency EUR") }
  if divisor is none { @note_missing("divisor", "divisor 6000 cm3 per kg") }
  if cargo_types.is_empty() { @note_missing("types of cargo", "cargo general, perishable") }
  if definitions.versions.is_empty() { @note_missing("routes", "route FRA -> JFK \{ ... }") }

  // Between them, the checks above leave out no part of being sound.
  prove @mistakes.is_empty() == (old @mistakes.size == 0 and is_sound(definitions))
  if not @mistakes.is_empty() { return none }

  prove every version in definitions.versions { has_no_gap_or_overlap(version) } by {
    prove every made in routes[version.lane] {
      if is_made_from(made, version) { has_no_gap_or_overlap(version) }
    } by {
      if is_made_from(made, version) { version_has_no_gap_or_overlap(made, version) }
    }
  }

  prove every version in definitions.versions {
    are_each_once(
      definitions.surcharges.map(each => each.surcharge)
        + version.surcharges.map(each => each.surcharge)
    )
  } by {
    named_apart_are_each_once(definitions.surcharges, version.surcharges)
  }

  Tariff {
    currency: try currency,
    scale: Scale { divisor: try divisor, step },
    cargo_types,
    routes,
    surcharges: definitions.surcharges.map(each => each.surcharge),
    has_dates: has_dates(definitions),
  }
}

fn has_dates(definitions: Definitions) -> Bool {
  claim result == has_any_date(definitions)

  definitions.versions.any(version => version.scope.period.has_date())
    or all_surcharges(definitions).any(each => each.surcharge.period.has_date())
}

fn all_surcharges(definitions: Definitions) -> List<SurchargeDefinition> {
  definitions.surcharges + definitions.versions.flat_map(version => version.surcharges)
}

// Returns the value of a setting, and notes any repeat. The caller decides whether it's required.
fn Checker.single<T: Copy>(edit self, what: Str, written: [Placed<T>]) -> T? {
  claim @mistakes.size == old @mistakes.size + max(written.size - 1, 0)

  first = try written.first()
  for repeat in written[1..] { @note_repeat(what, repeat.at, first.at) }
  first.value
}

fn Checker.cargo_types(edit self, names: [Placed<Text>]) -> Set<Text> {
  claim @mistakes.size >= old @mistakes.size
  claim (@mistakes.size == old @mistakes.size) == has_no_repeat(names.map(each => each.value))
  claim every each in names { result.has(each.value) }
  claim every name in result {
    any each in names { each.value == name }
  }

  var offsets = Map<Text, Size>()
  for index, name in names {
    invariant every each in names[..index] { offsets.has(each.value) }
    invariant every known, _ in offsets {
      any each in names[..index] { each.value == known }
    }

    if offsets.get(name.value) is some(first_at) {
      @note_repeat("cargo '{name.value}'", name.at, first_at)
    } else {
      offsets[name.value] = name.at
    }
  }

  Set.of(offsets.keys())
}

// A condition with a misspelled name would never match, and its surcharge would go uncharged. So
// would a `for`, and its cargo would get another version's rates.
fn Checker.check_mentions(edit self, definitions: Definitions, cargo_types: Set<Text>) {
  proved require every name in cargo_types {
    any each in definitions.cargo_types { each.value == name }
  }

  proved require every each in definitions.cargo_types { cargo_types.has(each.value) }
  claim (@mistakes.size == old @mistakes.size) == has_no_misspelling(definitions)
  claim (old @mistakes).is_prefix_of(@mistakes)

  origins = Set.of(definitions.versions.map(version => version.lane.origin))
  destinations = Set.of(definitions.versions.map(version => version.lane.destination))
  mentions = all_surcharges(definitions).flat_map(surcharge => surcharge.mentions)
    + definitions.versions.flat_map(version => version.mentions)
  for index, mention in mentions {
    invariant (old @mistakes).is_prefix_of(@mistakes)
    invariant (@mistakes.size == old @mistakes.size)
      == every each in mentions[..index] { is_defined(each, definitions) }

    name = mention.name.value
    (is_known, message) = match mention.subject {
      :cargo => (cargo_types.has(name), "the tariff has no type of cargo named '{name}'")
      :origin => (origins.has(name), "the tariff has no route from {name}")
      :destination => (destinations.has(name), "the tariff has no route to {name}")
    }

    if not is_known { @note(mention.name.at, message) }
  }
}
