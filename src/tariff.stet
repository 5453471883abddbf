// Checks a tariff's definitions, and makes a Tariff of them only if nothing is wrong.
import scan
import unicode
import ./breaks { Break, Fault, Ladder, is_seamless }
import ./formula { Surcharge }
import ./syntax { Definitions, Lane, RouteDefinition, SurchargeDefinition }
import ./tokens { Mistake, Placed }
import ./units { Charge, Weight, weight_text }
import ./weighing { Scale, Step }

pub type Tariff {
  pub readonly currency: Text,
  pub readonly scale: Scale,
  pub readonly cargo_types: Set<Text>,
  pub readonly routes: Map<Lane, Route>,
  pub readonly surcharges: List<Surcharge>,  // for every route
}

pub data Route { minimum: Charge, ladder: Ladder, surcharges: List<Surcharge> }

pub data Problem { line: Int, column: Int, message: Text }

// The problems are in the order of the file.
pub data Rejected { problems: List<Problem> }

// A route has the minimum and the surcharges that were written for it, and the same breaks, each
// with its weights and its rate.
spec fn Route.is_as_written(self, written: RouteDefinition) -> Bool {
  written.minimums.size == 1
    and @minimum == written.minimums[0].value
    and is_permutation(@ladder.breaks, written.breaks.map(each => each.value))
    and @surcharges == written.surcharges.map(each => each.surcharge)
}

// There's a route for each that was written, and no other.
spec fn are_as_written(routes: Map<Lane, Route>, written: [RouteDefinition]) -> Bool {
  (every each in written {
    routes.get(each.lane) is some(route) and route.is_as_written(each)
  })
    and every lane, _ in routes {
      any each in written { each.lane == lane }
    }
}

spec fn Tariff.is_as_written(self, written: Definitions) -> Bool {
  are_as_written(@routes, written.routes)
    and @surcharges == written.surcharges.map(each => each.surcharge)
    and written.currencies.map(each => each.value) == [@currency]
    and written.divisors.map(each => each.value) == [@scale.divisor]
    and (written.steps.map(each => each.value) == [@scale.step]
      or (written.steps.size == 0 and @scale.step == 0.5))
    and (every each in written.cargo_types { @cargo_types.has(each.value) })
    and every name in @cargo_types {
      any each in written.cargo_types { each.value == name }
    }
}

// No weight has two rates, and none that's below a break has no rate.
spec fn has_no_gap_or_overlap(route: RouteDefinition) -> Bool {
  every weight: Weight {
    rates = route.breaks.count(each => each.value.covers(weight))
    rates == 1 or (rates == 0 and every each in route.breaks { each.value.start <= weight })
  }
}

proof fn route_has_no_gap_or_overlap(route: Route, written: RouteDefinition) {
  require route.is_as_written(written)
  claim has_no_gap_or_overlap(written)

  prove every weight: Weight {
    rates = written.breaks.count(each => each.value.covers(weight))
    rates == 1 or (rates == 0 and every each in written.breaks { each.value.start <= weight })
  } by {
    breaks.count_rates(route.ladder.breaks, weight)
    prove route.ladder.breaks.count(each => each.covers(weight))
      == written.breaks.map(each => each.value).count(each => each.covers(weight))
  }
}

const usual_step: Step = 0.5  // Airlines round a weight up to the next half kilogram.

pub fn read(file: Str) -> Tariff fails Rejected {
  claim if succeeds {
    syntax.parse(plain_text(file)) returns written and result.is_as_written(written)
  }

  // The harm: a tariff is accepted though one of its routes has a gap or an overlap.
  claim if succeeds {
    syntax.parse(plain_text(file)) returns written
      and every route in written.routes { has_no_gap_or_overlap(route) }
  }

  text = plain_text(file)
  var checker = Checker { lines: scan.LineIndex.new(text) }
  definitions = syntax.parse(text) catch mistake {
    checker.mistakes.push(mistake)
    fail checker.rejection()
  }

  checker.tariff(definitions) else fail checker.rejection()
}

// Drops a byte-order mark, and ends every line with LF. An editor shows a lone CR as the end of a
// line, so a comment that ran on past one would hide definitions that the clerk can see.
fn plain_text(file: Str) -> Text {
  file.trim_prefix("\u{feff}").replace("\r\n", "\n").replace("\r", "\n")
}

// Collects mistakes, so that one run reports them all. A method that returns none has noted why.
type Checker { lines: scan.LineIndex, mistakes: List<Mistake> = [] }

fn Checker.note(edit self, at: Size, take message: Text) { @mistakes.push(Mistake { at, message }) }

fn Checker.note_repeat(edit self, what: Str, at: Size, first_at: Size) {
  @note(at, "{what} is already defined on line {@lines.line_at(first_at)}")
}

fn Checker.rejection(self) -> Rejected {
  problems = @mistakes.sorted_by(mistake => mistake.at).map(mistake => {
    position = @lines.position(mistake.at)
    Problem { line: position.line, column: position.column, message: mistake.message }
  })

  Rejected { problems }
}

fn Checker.tariff(edit self, definitions: Definitions) -> Tariff? {
  claim if result is some(made) { made.is_as_written(definitions) }
  claim if result is not none {
    every route in definitions.routes { has_no_gap_or_overlap(route) }
  }

  currency = @single("the currency", definitions.currencies)
  divisor = @single("the divisor", definitions.divisors)
  step = @single("the rounding of weights", definitions.steps) else usual_step
  cargo_types = @cargo_types(definitions.cargo_types)
  routes = @routes(definitions.routes)
  @check_surcharge_names(definitions)
  @check_mentions(definitions, cargo_types)

  if currency is none { @note_missing("currency", "currency EUR") }
  if divisor is none { @note_missing("divisor", "divisor 6000 cm3 per kg") }
  if cargo_types.is_empty() { @note_missing("types of cargo", "cargo general, perishable") }
  if definitions.routes.is_empty() { @note_missing("routes", "route FRA -> JFK \{ ... }") }
  if not @mistakes.is_empty() { return none }

  prove every route in definitions.routes { has_no_gap_or_overlap(route) } by {
    route_has_no_gap_or_overlap(routes[route.lane], route)
  }

  Tariff {
    currency: try currency,
    scale: Scale { divisor: try divisor, step },
    cargo_types,
    routes,
    surcharges: definitions.surcharges.map(each => each.surcharge),
  }
}

fn Checker.note_missing(edit self, what: Str, example: Str) {
  @note(0, "the tariff has no {what}: add a line such as '{example}'")
}

// Returns the value of a setting, and notes any repeat. The caller decides whether it's required.
fn Checker.single<T: Copy>(edit self, what: Str, written: [Placed<T>]) -> T? {
  claim @mistakes.size == old @mistakes.size + max(written.size - 1, 0)

  first = try written.first()
  for repeat in written[1..] { @note_repeat(what, repeat.at, first.at) }
  first.value
}

fn Checker.cargo_types(edit self, names: [Placed<Text>]) -> Set<Text> {
  claim every each in names { result.has(each.value) }
  claim every name in result {
    any each in names { each.value == name }
  }

  var offsets = Map<Text, Size>()
  for name in names {
    first_at = offsets.get_or_insert(name.value, name.at)
    if first_at != name.at { @note_repeat("cargo '{name.value}'", name.at, first_at) }
  }

  Set.of(offsets.keys())
}

fn Checker.routes(edit self, definitions: [RouteDefinition]) -> Map<Lane, Route> {
  claim @mistakes.size >= old @mistakes.size
  claim if @mistakes.size == old @mistakes.size { are_as_written(result, definitions) }

  var offsets = Map<Lane, Size>(), routes = Map<Lane, Route>()
  for index, definition in definitions {
    invariant @mistakes.size >= old @mistakes.size
    invariant every each in definitions[..index] { offsets.has(each.lane) }
    invariant if @mistakes.size == old @mistakes.size {
      are_as_written(routes, definitions[..index])
    }

    if offsets.get(definition.lane) is some(first_at) {
      @note_repeat("route {definition.lane.text()}", definition.at, first_at)
    } else {
      offsets[definition.lane] = definition.at
    }

    if @route(definition) is some(route) { routes[definition.lane] = route }
  }

  routes
}

fn Checker.route(edit self, definition: RouteDefinition) -> Route? {
  claim @mistakes.size >= old @mistakes.size
  claim if @mistakes.size == old @mistakes.size {
    result is some(route) and route.is_as_written(definition)
  }

  name = "route {definition.lane.text()}"
  minimum = @single("the minimum", definition.minimums)
  if minimum is none {
    @note(definition.at, "{name} has no minimum: if it needs none, write 'minimum 0'")
  }

  if definition.breaks.is_empty() {
    @note(definition.at, "{name} has no breaks")
    return none
  }

  // Breaks may be written in any order. Of two with the same start, the later one is at fault.
  sorted = definition.breaks.sorted_by(each => each.value.start)
  ladder = Ladder.of(sorted.map(each => each.value)) catch faults {
    for fault in faults.list { @note_fault(fault, sorted) }
    return none
  }

  Route {
    minimum: try minimum,
    ladder,
    surcharges: definition.surcharges.map(each => each.surcharge),
  }
}

fn Checker.note_fault(edit self, fault: Fault, sorted: [Placed<Break>]) {
  match fault {
    :gap(index, start, end) => {
      @note(sorted[index].at, "gap before this break: no rate covers {range_text(start, end)}")
    }
    :overlap(index, other, start, end) => {
      line = @lines.line_at(sorted[other].at)
      shared = range_text(start, end)
      @note(sorted[index].at, "overlap with the break on line {line}: both cover {shared}")
    }
  }
}

fn range_text(start: Weight, end: Weight?) -> Text {
  if end is some(limit) {
    "{weight_text(start)} to {weight_text(limit)}"
  } else {
    "{weight_text(start)} and over"
  }
}

// A route that repeats a surcharge's name, or a tariff-wide one's, would charge for it twice.
fn Checker.check_surcharge_names(edit self, definitions: Definitions) {
  tariff_wide = @distinct_names(definitions.surcharges, Map())
  for route in definitions.routes { _ = @distinct_names(route.surcharges, tariff_wide) }
}

// Returns the offset of each name's first definition.
fn Checker.distinct_names(
  edit self,
  surcharges: [SurchargeDefinition],
  taken: Map<Text, Size>,
) -> Map<Text, Size> {
  var offsets = Map<Text, Size>()
  for each in surcharges {
    key = unicode.name_key(each.surcharge.name)
    first_at = taken.get(key) else offsets.get_or_insert(key, each.at)
    if first_at != each.at {
      @note_repeat("surcharge \"{each.surcharge.name}\"", each.at, first_at)
    }
  }

  offsets
}

// A condition with a misspelled name would never match, and its surcharge would go uncharged.
fn Checker.check_mentions(edit self, definitions: Definitions, cargo_types: Set<Text>) {
  origins = Set.of(definitions.routes.map(route => route.lane.origin))
  destinations = Set.of(definitions.routes.map(route => route.lane.destination))
  surcharges = definitions.surcharges + definitions.routes.flat_map(route => route.surcharges)
  for mention in surcharges.flat_map(surcharge => surcharge.mentions) {
    name = mention.name.value
    (is_known, message) = match mention.subject {
      :cargo => (cargo_types.has(name), "the tariff has no type of cargo named '{name}'")
      :origin => (origins.has(name), "the tariff has no route from {name}")
      :destination => (destinations.has(name), "the tariff has no route to {name}")
    }

    if not is_known { @note(mention.name.at, message) }
  }
}
