// Checks a tariff's definitions, and makes a Tariff of them only if nothing is wrong.
import scan
import ./breaks { Break, Fault, Ladder, fits, is_seamless }
import ./characters { byte_order_mark }
import ./formula { Surcharge }
import ./formula_syntax { Mention }
import ./lanes { Lane }
import ./names { name_key }
import ./periods { Day, Period, day_text, find_gaps, is_left_out }
import ./places { Mistake, Placed }
import ./syntax { Definitions, VersionDefinition, SurchargeDefinition }
import ./units { Weight, weight_text }
import ./versions { Scope, Version, clash, have_no_clash }
import ./weighing { Scale, Step }

part tariff_terms

pub type Tariff {
  pub readonly currency: Text,
  pub readonly scale: Scale,
  pub readonly cargo_types: Set<Text>,
  pub readonly routes: Map<Lane, List<Version>>,
  pub readonly surcharges: List<Surcharge>,  // for every route
  pub readonly has_dates: Bool,              // and so each shipment needs one
}
  claim every _, route in @routes { have_no_clash(route) }

  // No version of a route can charge under the same name twice on one day.
  claim every _, route in @routes {
    every version in route { are_each_once(@surcharges + version.surcharges) }
  }

pub spec fn are_each_once(surcharges: [Surcharge]) -> Bool {
  every j in 0..surcharges.size {
    every i in 0..j {
      surcharges[i].name != surcharges[j].name
        or not surcharges[i].period.shares_a_day_with(surcharges[j].period)
    }
  }
}

pub data Problem { line: Int, column: Int, message: Text }

// The problems are in the order of the file.
pub data Rejected { problems: List<Problem> }

const usual_step: Step = 0.5  // Airlines round a weight up to the next half kilogram.

pub fn read(file: Str) -> Tariff fails Rejected {
  claim if syntax.parse(plain_text(file)) returns written { succeeds == is_sound(written) }
  claim if succeeds {
    syntax.parse(plain_text(file)) returns written and result.is_as_written(written)
  }

  // The harm: a tariff is accepted though one of its versions has a gap or an overlap.
  claim if succeeds {
    syntax.parse(plain_text(file)) returns written
      and every version in written.versions { has_no_gap_or_overlap(version) }
  }

  // The harm: a tariff is accepted though a surcharge would go unbilled between two of its periods.
  claim if succeeds {
    syntax.parse(plain_text(file)) returns written and has_no_day_left_out(written)
  }

  // Each gap and overlap, in any version, is reported at the line and column of its break.
  claim if fails rejected and syntax.parse(plain_text(file)) returns written {
    every version in written.versions {
      every at: Size {
        if is_faulty_break_at(version, at) {
          rejected.reports(scan.LineIndex.new(plain_text(file)).position(at))
        }
      }
    }
  }

  text = plain_text(file)
  var checker = Checker { lines: scan.LineIndex.new(text) }
  definitions = syntax.parse(text) catch mistake {
    checker.mistakes.push(mistake)
    fail checker.rejection()
  }

  checker.tariff(definitions) else fail checker.rejection()
}

// Drops a byte-order mark, and ends every line with LF. An editor shows a lone CR as the end of a
// line, so a comment that ran on past one would hide definitions that the clerk can see.
fn plain_text(file: Str) -> Text {
  file.trim_prefix(byte_order_mark).replace("\r\n", "\n").replace("\r", "\n")
}

// Collects mistakes, so that one run reports them all. A method that returns none has noted why.
type Checker { lines: scan.LineIndex, mistakes: List<Mistake> = [] }

fn Checker.note(edit self, at: Size, take message: Text) { @mistakes.push(Mistake { at, message }) }

fn Checker.note_repeat(edit self, what: Str, at: Size, first_at: Size) {
  @note(at, "{what} is already defined on line {@lines.line_at(first_at)}")
}

fn Checker.rejection(self) -> Rejected {
  claim result.problems.size == @mistakes.size
  claim every mistake in @mistakes { result.reports(@lines.position(mistake.at)) }

  problems = @mistakes.sorted_by(mistake => mistake.at).map(mistake => {
    position = @lines.position(mistake.at)
    Problem { line: position.line, column: position.column, message: mistake.message }
  })

  Rejected { problems }
}

fn Checker.tariff(edit self, definitions: Definitions) -> Tariff? {
  claim (result is not none) == (old @mistakes.size == 0 and is_sound(definitions))
  claim if result is some(made) { made.is_as_written(definitions) }
  claim every version in definitions.versions { @has_noted_faults(version) }
  claim if result is not none {
    every version in definitions.versions { has_no_gap_or_overlap(version) }
  }

  currency = @single("the currency", definitions.currencies)
  divisor = @single("the divisor", definitions.divisors)
  step = @single("the rounding of weights", definitions.steps) else usual_step
  cargo_types = @cargo_types(definitions.cargo_types)
  routes = @routes(definitions.versions)
  @check_surcharge_names(definitions)
  @check_mentions(definitions, cargo_types)
  @check_kgs(definitions)

  // A setting is missing just when nothing was written for it.
  prove cargo_types.is_empty() == (definitions.cargo_types.size == 0)
  if currency is none { @note_missing("currency", "currency EUR") }
  if divisor is none { @note_missing("divisor", "divisor 6000 cm3 per kg") }
  if cargo_types.is_empty() { @note_missing("types of cargo", "cargo general, perishable") }
  if definitions.versions.is_empty() { @note_missing("routes", "route FRA -> JFK \{ ... }") }

  // Between them, the checks above leave out no part of being sound.
  prove @mistakes.is_empty() == (old @mistakes.size == 0 and is_sound(definitions))
  if not @mistakes.is_empty() { return none }

  prove every version in definitions.versions { has_no_gap_or_overlap(version) } by {
    prove every made in routes[version.lane] {
      if is_made_from(made, version) { has_no_gap_or_overlap(version) }
    } by {
      if is_made_from(made, version) { version_has_no_gap_or_overlap(made, version) }
    }
  }

  prove every version in definitions.versions {
    are_each_once(
      definitions.surcharges.map(each => each.surcharge)
        + version.surcharges.map(each => each.surcharge)
    )
  } by {
    named_apart_are_each_once(definitions.surcharges, version.surcharges)
  }

  Tariff {
    currency: try currency,
    scale: Scale { divisor: try divisor, step },
    cargo_types,
    routes,
    surcharges: definitions.surcharges.map(each => each.surcharge),
    has_dates: has_dates(definitions),
  }
}

fn has_dates(definitions: Definitions) -> Bool {
  claim result == has_any_date(definitions)

  definitions.versions.any(version => version.scope.period.has_date())
    or all_surcharges(definitions).any(each => each.surcharge.period.has_date())
}

fn all_surcharges(definitions: Definitions) -> List<SurchargeDefinition> {
  definitions.surcharges + definitions.versions.flat_map(version => version.surcharges)
}

fn Checker.note_missing(edit self, what: Str, example: Str) {
  @note(0, "the tariff has no {what}: add a line such as '{example}'")
}

// Returns the value of a setting, and notes any repeat. The caller decides whether it's required.
fn Checker.single<T: Copy>(edit self, what: Str, written: [Placed<T>]) -> T? {
  claim @mistakes.size == old @mistakes.size + max(written.size - 1, 0)

  first = try written.first()
  for repeat in written[1..] { @note_repeat(what, repeat.at, first.at) }
  first.value
}

fn Checker.cargo_types(edit self, names: [Placed<Text>]) -> Set<Text> {
  claim @mistakes.size >= old @mistakes.size
  claim (@mistakes.size == old @mistakes.size) == has_no_repeat(names.map(each => each.value))
  claim every each in names { result.has(each.value) }
  claim every name in result {
    any each in names { each.value == name }
  }

  var offsets = Map<Text, Size>()
  for index, name in names {
    invariant every each in names[..index] { offsets.has(each.value) }
    invariant every known, _ in offsets {
      any each in names[..index] { each.value == known }
    }

    if offsets.get(name.value) is some(first_at) {
      @note_repeat("cargo '{name.value}'", name.at, first_at)
    } else {
      offsets[name.value] = name.at
    }
  }

  Set.of(offsets.keys())
}

fn Checker.routes(edit self, definitions: [VersionDefinition]) -> Map<Lane, List<Version>> {
  claim (@mistakes.size == old @mistakes.size) == are_sound(definitions)
  claim (old @mistakes).is_prefix_of(@mistakes)
  claim if @mistakes.size == old @mistakes.size { are_as_written(result, definitions) }
  claim if @mistakes.size == old @mistakes.size {
    every _, route in result { have_no_clash(route) }
  }

  claim every each in definitions { @has_noted_faults(each) }

  var scopes = Map<Lane, List<Placed<Scope>>>(), routes = Map<Lane, List<Version>>()
  for index, definition in definitions {
    invariant (@mistakes.size == old @mistakes.size) == are_sound(definitions[..index])
    invariant every each in definitions[..index] {
      scopes.get(each.lane) is some(seen) and any scope in seen { scope.value == each.scope }
    }

    invariant every lane, seen in scopes {
      every scope in seen {
        any each in definitions[..index] { each.lane == lane and each.scope == scope.value }
      }
    }

    invariant if @mistakes.size == old @mistakes.size {
      are_as_written(routes, definitions[..index])
        and every _, route in routes { have_no_clash(route) }
    }

    edit earlier = scopes.get_or_insert(definition.lane, [])
    if earlier.first_where(each => each.value.clashes_with(definition.scope)) is some(first) {
      @note_repeat("route {definition.lane.text()}", definition.at, first.at)
    }

    earlier.push(Placed { at: definition.at, value: definition.scope })
    if @version(definition) is some(version) {
      routes.get_or_insert(definition.lane, []).push(version)
    }
  }

  routes
}

fn Checker.version(edit self, definition: VersionDefinition) -> Version? {
  claim (@mistakes.size == old @mistakes.size) == is_complete(definition)
  claim (old @mistakes).is_prefix_of(@mistakes)
  claim if @mistakes.size == old @mistakes.size {
    result is some(version) and is_made_from(version, definition)
  }

  claim @has_noted_faults(definition)

  name = "route {definition.lane.text()}"
  minimum = @single("the minimum", definition.minimums)
  if minimum is none {
    @note(definition.at, "{name} has no minimum: if it needs none, write 'minimum 0'")
  }

  if definition.breaks.is_empty() {
    @note(definition.at, "{name} has no breaks")
    return none
  }

  // Breaks may be written in any order. Of two with the same start, the later one is at fault.
  sorted = definition.breaks.sorted_by(each => each.value.start)
  prove identical(sorted, by_weight(definition))
  ladder = Ladder.of(sorted.map(each => each.value)) catch faults {
    for index, fault in faults.list {
      invariant (old @mistakes).is_prefix_of(@mistakes)
        and @mistakes.size >= old @mistakes.size + index
      invariant every done in faults.list[..index] { @has_noted(sorted[done.culprit()].at) }

      @note_fault(fault, sorted)
    }

    return none
  }

  Version {
    scope: definition.scope,
    minimum: try minimum,
    ladder,
    surcharges: definition.surcharges.map(each => each.surcharge),
  }
}

fn Checker.note_fault(edit self, fault: Fault, sorted: [Placed<Break>]) {
  claim (old @mistakes).is_prefix_of(@mistakes) and @mistakes.size == old @mistakes.size + 1
  claim @has_noted(sorted[fault.culprit()].at)

  match fault {
    :gap(index, start, end) => {
      @note(sorted[index].at, "gap before this break: no rate covers {range_text(start, end)}")
    }
    :overlap(index, other, start, end) => {
      line = @lines.line_at(sorted[other].at)
      shared = range_text(start, end)
      @note(sorted[index].at, "overlap with the break on line {line}: both cover {shared}")
    }
  }
}

fn range_text(start: Weight, end: Weight?) -> Text {
  if end is some(limit) {
    "{weight_text(start)} to {weight_text(limit)}"
  } else {
    "{weight_text(start)} and over"
  }
}

// The periods of each surcharge's name, in the order of the file.
type Namesakes = Map<Text, List<Placed<Period>>>

// A name that's there twice on one day would be charged twice, and on a day that's missed between
// its periods it would go unbilled.
fn Checker.check_surcharge_names(edit self, definitions: Definitions) {
  claim (@mistakes.size == old @mistakes.size)
    == (has_no_surcharge_twice(definitions) and has_no_day_left_out(definitions))
  claim (old @mistakes).is_prefix_of(@mistakes)

  tariff_wide = @check_together(definitions.surcharges, Map())
  for version in definitions.versions { _ = @check_together(version.surcharges, tariff_wide) }
}

// Checks the tariff-wide surcharges, or those of one version.
fn Checker.check_together(
  edit self,
  surcharges: [SurchargeDefinition],
  taken: Namesakes,
) -> Namesakes {
  claim (@mistakes.size == old @mistakes.size)
    == (are_named_apart(surcharges)
      and leave_no_day_out(surcharges)
      and every each in surcharges { not is_named_in(each, taken) })
  claim every each in surcharges { is_named_in(each, result) }
  claim every key, _ in result {
    any each in surcharges { key_of(each) == key }
  }

  claim (old @mistakes).is_prefix_of(@mistakes)

  namesakes = @check_repeats(surcharges, taken)
  @check_gaps(namesakes)
  proof gaps_are_in_namesakes(namesakes, surcharges)
  namesakes
}

// A name in `taken` can't be used at all, whatever the periods.
fn Checker.check_repeats(
  edit self,
  surcharges: [SurchargeDefinition],
  taken: Namesakes,
) -> Namesakes {
  claim (@mistakes.size == old @mistakes.size)
    == (are_named_apart(surcharges) and every each in surcharges { not is_named_in(each, taken) })
  claim are_periods_of(result, surcharges)
  claim (old @mistakes).is_prefix_of(@mistakes)

  var namesakes: Namesakes = Map()
  for index, next in surcharges {
    invariant (@mistakes.size == old @mistakes.size)
      == (are_named_apart(surcharges[..index])
        and every each in surcharges[..index] { not is_named_in(each, taken) })
    invariant are_periods_of(namesakes, surcharges[..index])

    key = name_key(next.surcharge.name)
    prove key_of(next) == key
    period = next.surcharge.period
    edit earlier = namesakes.get_or_insert(key, [])
    repeated = if taken.get(key) is some(tariff_wide) {
      some(tariff_wide[0])
    } else {
      earlier.first_where(each => each.value.shares_a_day_with(period))
    }

    if repeated is some(first) {
      @note_repeat("surcharge \"{next.surcharge.name}\"", next.at, first.at)
    }

    earlier.push(Placed { at: next.at, value: period })
  }

  namesakes
}

fn Checker.check_gaps(edit self, namesakes: Namesakes) {
  claim (@mistakes.size == old @mistakes.size) == have_no_gap(namesakes)
  claim (old @mistakes).is_prefix_of(@mistakes)

  for _, periods in namesakes {
    for gap in find_gaps(periods) {
      days = "{day_text(gap.first)} to {day_text(gap.last)}"
      @note(gap.at, "gap before this surcharge: nothing covers {days}")
    }
  }
}

// A condition with a misspelled name would never match, and its surcharge would go uncharged. So
// would a `for`, and its cargo would get another version's rates.
fn Checker.check_mentions(edit self, definitions: Definitions, cargo_types: Set<Text>) {
  proved require every name in cargo_types {
    any each in definitions.cargo_types { each.value == name }
  }

  proved require every each in definitions.cargo_types { cargo_types.has(each.value) }
  claim (@mistakes.size == old @mistakes.size) == has_no_misspelling(definitions)
  claim (old @mistakes).is_prefix_of(@mistakes)

  origins = Set.of(definitions.versions.map(version => version.lane.origin))
  destinations = Set.of(definitions.versions.map(version => version.lane.destination))
  mentions = all_surcharges(definitions).flat_map(surcharge => surcharge.mentions)
    + definitions.versions.flat_map(version => version.mentions)
  for index, mention in mentions {
    invariant (old @mistakes).is_prefix_of(@mistakes)
    invariant (@mistakes.size == old @mistakes.size)
      == every each in mentions[..index] { is_defined(each, definitions) }

    name = mention.name.value
    (is_known, message) = match mention.subject {
      :cargo => (cargo_types.has(name), "the tariff has no type of cargo named '{name}'")
      :origin => (origins.has(name), "the tariff has no route from {name}")
      :destination => (destinations.has(name), "the tariff has no route to {name}")
    }

    if not is_known { @note(mention.name.at, message) }
  }
}

// The parser finds these. They're reported here, so that they don't hide a tariff's other problems.
fn Checker.check_kgs(edit self, definitions: Definitions) {
  claim (@mistakes.size == old @mistakes.size) == has_no_stray_kg(definitions)
  claim (old @mistakes).is_prefix_of(@mistakes)

  for at in all_surcharges(definitions).flat_map(surcharge => surcharge.stray_kgs) {
    @note(
      at,
      "this 'kg' has no weight or actual_weight with it: "
        + "to charge by the kilogram, multiply by the weight, as in 0.85 * weight",
    )
  }
}
