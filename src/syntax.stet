// Parses a tariff file into its definitions, as they were written. It stops at the first mistake of
// syntax. Whether the definitions make sense together is for tariff.stet to check.
import ./breaks { Break }
import ./formula { Surcharge }
import ./formula_syntax { Mention, parse_formulas }
import ./lanes { Lane }
import ./periods { Day, Period }
import ./places { Mistake, Placed }
import ./stray_kgs { find_stray_kgs }
import ./tokens { Tokens, check_tariff_line_breaks }
import ./units { Charge, Kilograms, Money, PerKilogram, Weight }
import ./versions { Scope }
import ./weighing { Divisor, Step }

// A setting that belongs once is still a list here, so that the checker can point at a repeat.
pub data Definitions {
  currencies: List<Placed<Text>> = [],
  divisors: List<Placed<Divisor>> = [],
  steps: List<Placed<Step>> = [],
  cargo_types: List<Placed<Text>> = [],
  versions: List<VersionDefinition> = [],
  surcharges: List<SurchargeDefinition> = [],
}

// One version of a route. `mentions` has the types of cargo after its `for`.
pub data VersionDefinition {
  at: Size,
  lane: Lane,
  scope: Scope,
  mentions: List<Mention>,
  minimums: List<Placed<Charge>> = [],
  breaks: List<Placed<Break>> = [],
  surcharges: List<SurchargeDefinition> = [],
}

pub data SurchargeDefinition {
  at: Size,
  surcharge: Surcharge,
  mentions: List<Mention>,
  stray_kgs: List<Size>,
}

pub fn parse(text: Str) -> Definitions fails Mistake {
  check_tariff_line_breaks(text)

  var input = Tokens.new(text), definitions = Definitions {}
  while not input.is_at_end() {
    at = input.here()
    if input.eat("currency") {
      code = input.code("a currency's three-letter code")
      definitions.currencies.push(Placed { at, value: code.value })
    } else if input.eat("divisor") {
      definitions.divisors.push(Placed { at, value: parse_divisor(edit input) })
    } else if input.eat("round") {
      definitions.steps.push(Placed { at, value: parse_step(edit input) })
    } else if input.eat("cargo") {
      definitions.cargo_types.append(parse_cargo_types(edit input))
    } else if input.eat("route") {
      definitions.versions.push(parse_version(edit input, at))
    } else if input.eat("surcharge") {
      definitions.surcharges.push(parse_surcharge(edit input, at))
    } else {
      fail input.expected("'currency', 'divisor', 'round', 'cargo', 'route' or 'surcharge'")
    }
  }

  definitions
}

type Whole = Decimal(0)

// divisor 6000 cm3 per kg
fn parse_divisor(edit input: Tokens) -> Divisor {
  at = input.here()
  number = input.number<Whole>("a divisor, such as 6000")
  input.demand("cm3 per kg")
  Divisor.of(number.units) else fail Mistake { at, message: "the divisor can't be 0" }
}

// round weight up to 0.5 kg
fn parse_step(edit input: Tokens) -> Step {
  input.demand("weight up to")
  at = input.here()
  step = input.number<Kilograms>("a weight, such as 0.5")
  input.demand("kg")
  Step.of(step) else fail Mistake { at, message: "weights can't be rounded to steps of 0 kg" }
}

// general, perishable
fn parse_cargo_types(edit input: Tokens) -> List<Placed<Text>> {
  var names: List<Placed<Text>> = [input.cargo_type()]
  while input.eat(",") { names.push(input.cargo_type()) }
  names
}

// from 2027-02-01 until 2027-04-30, of which either or both may be left out
fn parse_period(edit input: Tokens) -> Period {
  at = input.here()
  first: Day? = if input.eat("from") { input.day() } else { none }
  last: Day? = if input.eat("until") { input.day() } else { none }
  if first is some(start) and last is some(end) and end < start {
    fail Mistake { at, message: "this period ends before it starts" }
  }

  Period { first, last }
}

// route FRA -> JFK for perishable, flowers from 2027-02-01 until 2027-04-30 { … }
fn parse_version(edit input: Tokens, version_at: Size) -> VersionDefinition {
  origin = input.airport().value
  input.demand("->")
  destination = input.airport().value
  cargo_types: List<Placed<Text>> = if input.eat("for") {
    parse_cargo_types(edit input)
  } else {
    []
  }

  period = parse_period(edit input)
  input.demand("\{")

  var version = VersionDefinition {
    at: version_at,
    lane: Lane { origin, destination },
    scope: Scope { cargo_types: cargo_types.map(name => name.value), period },
    mentions: cargo_types.map(name => Mention { subject: :cargo, name }),
  }

  while not input.eat("}") {
    at = input.here()
    if input.eat("minimum") {
      version.minimums.push(Placed { at, value: input.number<Money>("an amount, such as 75.00") })
    } else if input.eat("break") {
      version.breaks.push(Placed { at, value: parse_break(edit input, at) })
    } else if input.eat("surcharge") {
      version.surcharges.push(parse_surcharge(edit input, at))
    } else {
      fail input.expected("'minimum', 'break', 'surcharge' or '}'")
    }
  }

  version
}

// break 45 to 100 kg at 4.10
// break 100 kg and over at 3.40
fn parse_break(edit input: Tokens, at: Size) -> Break {
  start = input.number<Kilograms>("the break's starting weight")
  has_unit = input.eat("kg")
  var end: Weight? = none
  if input.eat("to") {
    limit = input.number<Kilograms>("the weight at which the break ends")
    input.demand("kg")
    if limit <= start {
      fail Mistake { at, message: "a break has to end above its starting weight" }
    }

    end = limit
  } else if has_unit and input.eat("and") {
    input.demand("over")
  } else {
    fail input.expected(if has_unit { "'to' or 'and over'" } else { "'to' or 'kg and over'" })
  }

  input.demand("at")
  Break { start, end, rate: input.number<PerKilogram>("a rate, such as 4.10") }
}

// surcharge "Cool chain" from 2027-04-01: 0.25 * weight when cargo is perishable
fn parse_surcharge(edit input: Tokens, at: Size) -> SurchargeDefinition {
  name = input.quoted("the surcharge's name in double quotes").value
  period = parse_period(edit input)
  input.demand(":")

  (amount, condition, mentions) = parse_formulas(edit input)
  surcharge = Surcharge { name, period, amount, condition }
  SurchargeDefinition { at, surcharge, mentions, stray_kgs: find_stray_kgs(surcharge) }
}
