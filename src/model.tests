// Compares all that the program prints with a slow, plain model, which works in whole grams and
// cents and calls none of the program's code.
import server/scenarios { CommandResult }
import ./calendar_model { Day, Span, Terms, dates }
import ./formula_model { Airport, Cargo, Formula, Names, Question, Situation, decimal, wording }
import ./harness { run_price }

type Width = Int where 1 <= it <= 12  // in kilograms
type Tenths = Int where 0 <= it <= 30
type TenThousandths = Int where 0 <= it <= 30_000
type Cents = Int where 0 <= it <= 3000
type Grams = Int where 1 <= it <= 30_000
type CubicCentimeters = Int where 0 <= it <= 200_000

type Rate = round(Tenths) | precise(TenThousandths)  // Round rates make ties common.

table Rounding | grams: Int {
  unwritten    | 500
  half         | 500
  whole        | 1000
  odd          | 330
}

table Divisor | number: Int {
  usual       | 6000
  odd         | 4999
}

// Every airport starts a route and ends one, so any drawn condition is valid.
table Lane | origin: Airport | destination: Airport {
  fra_jfk  | :fra            | :jfk
  fra_nbo  | :fra            | :nbo
  jfk_nbo  | :jfk            | :nbo
  nbo_fra  | :nbo            | :fra
}

// `change` is a day from which the surcharge has another amount.
data Surcharge {
  amount: Formula,
  condition: Question?,
  span: Span = Span {},
  change: (Day, Formula)? = none,
}

type Surcharges = List<Surcharge> where it.size <= 3

data Version {
  terms: Terms,
  bounded: List<(Width, Rate)>,
  last_rate: Rate,
  last_width: Width?,  // which gives the version a limit
  minimum: Cents,
  surcharges: Surcharges,
  is_written_backward: Bool,
}

type Others = List<(Lane, Version)> where it.size <= 6

// Each lane has a version in `firsts`, and may have more in `others`.
data Rates {
  firsts: [Version; 4],
  others: Others,
  surcharges: Surcharges,
  rounding: Rounding,
  divisor: Divisor,
}

type WholePercent = Int where 0 <= it <= 100
type Hundredths = Int where 0 <= it <= 10_000  // of a percent
type Discount = blank | whole(WholePercent) | precise(Hundredths)

data Parcel {
  lane: Lane,
  cargo: Cargo,
  grams: Grams,
  volume: CubicCentimeters,
  day: Day,
  discount: Discount,
}

type Slip =
  | blank_row
  | wrong_way
  | misspelled_cargo
  | no_weight
  | weight_in_words
  | extra_cell
  | discount_over_100

type Entry = good(Parcel) | in_other_case(Parcel) | bad(Parcel, Slip)
type Entries = List<Entry> where it.size <= 12

// The weights are in kilograms, and the rate in ten-thousandths.
data Break { start: Int, end: Int?, rate: Int }

fn Rate.units(self) -> Int {
  match self {
    :round(tenths) => tenths * 1000
    :precise(units) => units
  }
}

fn Discount.hundredths(self) -> Int {
  match self {
    :blank => 0
    :whole(number) => number * 100
    :precise(hundredths) => hundredths
  }
}

fn Discount.cell(self) -> Text {
  match self {
    :blank => ""
    :whole(number) => "{number}"
    :precise(hundredths) => "{decimal(hundredths, 2)}%"
  }
}

fn Version.breaks(self) -> List<Break> {
  var breaks = List<Break>(), start = 0
  for (width, rate) in @bounded {
    breaks.push(Break { start, end: start + width, rate: rate.units() })
    start += width
  }

  breaks.push(Break {
    start,
    end: @last_width.map(width => start + width),
    rate: @last_rate.units(),
  })

  breaks
}

fn money(cents: Int) -> Text {
  "{if cents < 0 { "-" } else { "" }}{decimal(cents.abs(), 2)}"
}

fn kilograms(grams: Int) -> Text {
  places = [0, 1, 2].first_where(n => grams % 10.pow(3 - n) == 0) else 3
  if places == 0 { "{grams / 1000} kg" } else { "{decimal(grams / 10.pow(3 - places), places)} kg" }
}

fn per_kilogram(rate: Int) -> Text {
  places = [2, 3].first_where(n => rate % 10.pow(4 - n) == 0) else 4
  decimal(rate / 10.pow(4 - places), places)
}

fn percent(hundredths: Int) -> Text {
  if hundredths % 100 == 0 { return "{hundredths / 100}%" }
  if hundredths % 10 == 0 { "{decimal(hundredths / 10, 1)}%" } else { "{decimal(hundredths, 2)}%" }
}

fn Lane.text(self) -> Text { "{@origin.code()} -> {@destination.code()}" }

// Leaves out any of the others that would clash.
fn Rates.versions(self) -> List<(Lane, Version)> {
  var versions = Lane.all.map(lane => (lane, @firsts[Int(lane)]))
  for (lane, version) in @others {
    if not versions.any(each => each.0 == lane and each.1.terms.clash(version.terms)) {
      versions.push((lane, version))
    }
  }

  versions
}

fn Rates.has_dates(self) -> Bool {
  versions = @versions().map(each => each.1)
  surcharges = @surcharges + versions.flat_map(version => version.surcharges)
  versions.any(version => version.terms.span != Span {})
    or named("", surcharges).any(each => each.1.span != Span {})
}

// The same tariff with no `for`, `from` or `until`.
fn Rates.plain(self) -> Rates {
  var firsts = copy @firsts
  for edit version in firsts {
    version = Version { ..version, terms: Terms {}, surcharges: undated(version.surcharges) }
  }

  Rates { ..self, firsts, others: [], surcharges: undated(@surcharges) }
}

fn undated(surcharges: [Surcharge]) -> List<Surcharge> {
  surcharges.map(surcharge => Surcharge {
    amount: surcharge.amount,
    condition: surcharge.condition,
  })
}

// A surcharge that changes within its period is written twice, with the later period first.
fn Surcharge.parts(self) -> List<Surcharge> {
  if @change is some((day, amount)) and @span.days().has(day) and @span.days().has(day - 1) {
    return [
      Surcharge { amount, condition: @condition, span: Span { ..@span, first: day } },
      Surcharge { amount: @amount, condition: @condition, span: Span { ..@span, last: day - 1 } },
    ]
  }

  [self]
}

// Surcharges are named by their place, as in "Version 0".
fn named(prefix: Str, surcharges: [Surcharge]) -> List<(Text, Surcharge)> {
  List
    .filled_by(surcharges.size, at => at)
    .flat_map(at => surcharges[at].parts().map(part => ("{prefix} {at}", part)))
}

// A `kg` that would get the tariff refused is left out. stray_kgs.tests has those.
fn surcharge_lines(prefix: Str, surcharges: [Surcharge]) -> List<Text> {
  named(prefix, surcharges).map(((name, surcharge)) => {
    formulas = wording(surcharge.amount, surcharge.condition).corrected()
    "surcharge \"{name}\"{surcharge.span.text()}: {formulas}"
  })
}

// Returns the tariff's lines. `breaks` has the breaks of each version.
fn tariff_lines(rates: Rates, breaks: [List<Break>]) -> List<Text> {
  var lines: List<Text> = ["currency USD", "divisor {rates.divisor.number} cm3 per kg"]
  if rates.rounding is not :unwritten {
    lines.push("round weight up to {decimal(rates.rounding.grams, 3)} kg")
  }

  for at, (lane, version) in rates.versions() {
    var break_lines = breaks[at].map(weight_break => {
      range = if weight_break.end is some(end) { "to {end} kg" } else { "kg and over" }
      "  break {weight_break.start} {range} at {decimal(weight_break.rate, 4)}"
    })

    if version.is_written_backward { break_lines.reverse() }
    lines += ["route {lane.text()}{version.terms.text()} \{", "  minimum {money(version.minimum)}"]
    lines += break_lines + surcharge_lines("Version", version.surcharges) + ["}"]
  }

  lines + surcharge_lines("Tariff", rates.surcharges) + ["cargo general, perishable, dangerous"]
}

// A file of shipments. Each shipment's id is its line's number after an S.
data Sheet { columns: List<Column>, entries: List<Entry> }

type Column = id | origin | destination | cargo | weight_kg | volume_m3 | date | discount_percent

// The file has every column that's read with these rates.
fn sheet_for(rates: Rates, entries: [Entry]) -> Sheet {
  Sheet { columns: Column.all.filter(column => column is not :date or rates.has_dates()), entries }
}

// Takes out the column of discounts, and with it any slip that was in that column.
fn Sheet.without_discounts(self) -> Sheet {
  entries = @entries.map(entry => {
    parcel = Parcel { ..entry.parcel(), discount: :blank }
    match entry {
      :good(_) | :bad(_, :discount_over_100) => Entry.good(parcel)
      :in_other_case(_) => Entry.in_other_case(parcel)
      :bad(_, slip) => Entry.bad(parcel, slip)
    }
  })

  Sheet { columns: @columns.filter(column => column is not :discount_percent), entries }
}

fn Sheet.text(self) -> Text {
  headings = @columns.map(column => Text(column.name))
  rows = List.filled_by(@entries.size, at => @entries[at].row("S{at + 2}", @columns))
  "{headings.join(",")}\n{rows.join("\n")}"
}

fn Entry.parcel(self) -> Parcel {
  match self {
    :good(parcel) | :in_other_case(parcel) | :bad(parcel, _) => parcel
  }
}

fn Entry.row(self, id: Str, columns: [Column]) -> Text {
  parcel = @parcel()
  var origin = parcel.lane.origin.code(), destination = parcel.lane.destination.code()
  var cargo = Text(parcel.cargo.name), weight = decimal(parcel.grams, 3)
  var discount = parcel.discount.cell()
  match self {
    :good(_) => {}
    :in_other_case(_) => {
      origin = origin.lower_ascii()
      destination = " {destination.lower_ascii()} "
      cargo = cargo.upper_ascii()
    }
    :bad(_, :blank_row) => return ",,,,,"
    :bad(_, :wrong_way) => {
      origin = "JFK"
      destination = "FRA"
    }
    :bad(_, :misspelled_cargo) => cargo += "s"
    :bad(_, :no_weight) => weight = "0"
    :bad(_, :weight_in_words) => weight = "ten"
    :bad(_, :extra_cell) => weight = weight.replace(".", ",")
    :bad(_, :discount_over_100) => discount = "100.01"
  }

  cells = columns.map(column => match column {
    :id => Text(id)
    :origin => origin
    :destination => destination
    :cargo => cargo
    :weight_kg => weight
    :volume_m3 => decimal(parcel.volume, 6)
    :date => Text(dates[parcel.day])
    :discount_percent => discount
  })

  cells.join(",")
}

// The line of standard error, after the file's name and the line's number.
data NotPriced { reason: Text }

fn refused(id: Str, reason: Str) -> NotPriced { NotPriced { reason: "{id} not priced: {reason}" } }

data Way { grams: Int, rate: Int }

fn Way.cents(self) -> Int {
  parts = @grams * @rate
  parts / 100_000 + Int(parts % 100_000 >= 50_000)
}

fn Way.text(self) -> Text { "{kilograms(@grams)} at {per_kilogram(@rate)}" }

fn Way.working(self) -> Text { "{@text()} = {money(@cents())}" }

const too_large = "its weight or its price is too large to work out"

fn expected_version(rates: Rates, parcel: Parcel, id: Str) -> Version fails NotPriced {
  current = rates.versions()
    .filter(each => each.0 == parcel.lane and each.1.terms.span.days().has(parcel.day))
    .map(each => each.1)
  if current.filter(each => each.terms.cargoes.has(parcel.cargo)) is [version] { return version }
  if current.filter(each => each.terms.cargoes.is_empty()) is [version] { return version }

  date = if rates.has_dates() { " on {dates[parcel.day]}" } else { "" }
  fail refused(id, "route {parcel.lane.text()} has no rates for {parcel.cargo.name}{date}")
}

data Charge { label: Text, cents: Int }

// What one step of pricing adds to a quote: the lines that explain it, and its charges.
data Step { notes: List<Text> = [], charges: List<Charge> = [] }

fn Step.cents(self) -> Int { @charges.sum(charge => charge.cents) }

fn expected_quote(rates: Rates, parcel: Parcel, id: Str) -> List<Text> fails NotPriced {
  version = expected_version(rates, parcel, id)
  grams = chargeable_grams(rates, parcel)
  check_under_limit(version, grams, id)

  freight = freight_step(version, grams)
  discount = discount_step(parcel.discount.hundredths(), freight.cents(), version.minimum)
  situation = parcel.situation(grams, freight.cents() + discount.cents())

  var charges = freight.charges + discount.charges
  for (name, surcharge) in surcharges_on(parcel.day, rates, version) {
    cents = expected_surcharge(surcharge, situation, name, id) else continue
    charges.push(Charge { label: name, cents })
  }

  notes = freight.notes + discount.notes
  opening_lines(rates, version, parcel, grams, id) + notes + charge_lines(charges, id)
}

fn chargeable_grams(rates: Rates, parcel: Parcel) -> Int {
  var grams = 0
  while grams < parcel.grams or grams * rates.divisor.number < parcel.volume * 1000 {
    grams += rates.rounding.grams
  }

  grams
}

fn check_under_limit(version: Version, grams: Int, id: Str) fails NotPriced {
  breaks = version.breaks()
  if breaks[breaks.size - 1].end is some(limit) and grams >= limit * 1000 {
    fail refused(
      id,
      "its chargeable weight is {kilograms(grams)}, and the route takes only weights under {limit} kg",
    )
  }
}

// Returns the weight at its own break's rate, and the cheapest way to pay for it.
fn own_and_best(breaks: [Break], grams: Int) -> (Way, Way) {
  var own = Way { grams, rate: 0 }, best = own
  for weight_break in breaks {
    heavier = Way { grams: weight_break.start * 1000, rate: weight_break.rate }
    if heavier.grams <= grams {
      own.rate = weight_break.rate
      best = own
    } else if heavier.cents() < best.cents() {
      best = heavier
    }
  }

  (own, best)
}

fn freight_step(version: Version, grams: Int) -> Step {
  (own, best) = own_and_best(version.breaks(), grams)
  var notes = List<Text>(), charge = Charge { label: "Freight, {best.text()}", cents: best.cents() }
  if best != own {
    notes.push("  Heavier break is cheaper: {best.working()}, not {own.working()}")
  }

  if best.cents() < version.minimum {
    notes.push("  Minimum applies: {best.working()} is below it")
    charge = Charge { label: "Freight, minimum charge", cents: version.minimum }
  }

  Step { notes, charges: [charge] }
}

fn discount_step(hundredths: Int, freight: Int, minimum: Int) -> Step {
  if hundredths == 0 { return Step {} }

  parts = freight * hundredths
  var notes = List<Text>(), off = parts / 10_000 + Int(parts % 10_000 >= 5000)
  if freight - off < minimum {
    notes.push("  Discount is limited: the freight can't go below the minimum of {money(minimum)}")
    off = freight - minimum
  }

  Step { notes, charges: [Charge { label: "Discount, {percent(hundredths)}", cents: -off }] }
}

fn Parcel.situation(self, chargeable_grams: Int, freight_cents: Int) -> Situation {
  Situation {
    origin: @lane.origin,
    destination: @lane.destination,
    cargo: @cargo,
    actual_grams: @grams,
    chargeable_grams,
    cubic_centimeters: @volume,
    freight_cents,
  }
}

fn surcharges_on(day: Day, rates: Rates, version: Version) -> List<(Text, Surcharge)> {
  written = named("Tariff", rates.surcharges) + named("Version", version.surcharges)
  written.filter(((_, surcharge)) => surcharge.span.days().has(day))
}

fn expected_surcharge(surcharge: Surcharge, situation: Situation, name: Str, id: Str) -> Int?
    fails NotPriced {
  value = {
    if surcharge.condition is some(question) and not question.answer(situation) { return none }
    surcharge.amount.value(situation)
  } catch _ {
    fail refused(id, "surcharge \"{name}\" divides by zero")
  }

  if value.sign() < 0 {
    fail refused(id, "surcharge \"{name}\" comes to less than zero")
  }

  value.cents() else fail refused(id, too_large)
}

fn opening_lines(
  rates: Rates,
  version: Version,
  parcel: Parcel,
  grams: Int,
  id: Str,
) -> List<Text> {
  volumetric = kilograms((parcel.volume * 1000).ceil_div(rates.divisor.number))
  date = if rates.has_dates() { ", {dates[parcel.day]}" } else { "" }
  var lines: List<Text> = [
    "{id}: {parcel.lane.text()}, {parcel.cargo.name}{date}",
    "  Chargeable weight {kilograms(grams)} (actual {kilograms(parcel.grams)}, volumetric {volumetric})",
  ]

  if version.terms != Terms {} { lines.insert(1, "  Rates{version.terms.text()}") }
  lines
}

// Lays out the charges, with their total under them.
fn charge_lines(charges: [Charge], id: Str) -> List<Text> fails NotPriced {
  total = Int.of(charges.sum(charge => i128(charge.cents))) else fail refused(id, too_large)
  width = max(12, money(total).size)
  rows = charges + [Charge { label: "Total USD", cents: total }]
  rows.map(row => "  {row.label.pad_end(38)}  {money(row.cents).pad_start(width)}")
}

// `width` is the number of columns in the file.
fn expected_answer(rates: Rates, entry: Entry, id: Str, width: Int) -> List<Text> fails NotPriced {
  match entry {
    :good(parcel) | :in_other_case(parcel) => expected_quote(rates, parcel, id)
    :bad(_, :blank_row) => panic("a blank row is skipped")
    :bad(_, :wrong_way) => fail refused(id, "the tariff has no route JFK -> FRA")
    :bad(parcel, :misspelled_cargo) =>
      fail refused(id, "the tariff has no type of cargo named '{parcel.cargo.name}s'")
    :bad(_, :no_weight) => fail NotPriced { reason: "not priced: weight_kg has to be more than 0" }
    :bad(_, :weight_in_words) => fail NotPriced {
      reason: "not priced: weight_kg 'ten' isn't a number",
    }
    :bad(_, :extra_cell) => fail NotPriced {
      reason: "not priced: the row has {width + 1} cells, but the header has {width}",
    }
    :bad(_, :discount_over_100) => fail NotPriced {
      reason: "not priced: discount_percent '100.01' is more than 100",
    }
  }
}

fn expected_run(rates: Rates, sheet: Sheet) -> CommandResult {
  var stdout = "", stderr = "", shipments = 0, priced = 0
  for at, entry in sheet.entries {
    if entry is :bad(_, :blank_row) { continue }
    shipments += 1
    lines = expected_answer(rates, entry, "S{at + 2}", sheet.columns.size) catch e {
      stderr += "s.csv:{at + 2}: {e.reason}\n"
      continue
    }

    stdout += "{lines.join("\n")}\n\n"
    priced += 1
  }

  stdout += "Priced {priced} of {shipments} shipment{if shipments == 1 { "" } else { "s" }}\n"
  CommandResult { exit_code: if priced == shipments { 0 } else { 3 }, stdout, stderr }
}

fn Rates.breaks(self) -> List<List<Break>> { @versions().map(each => each.1.breaks()) }

// Prices the entries without their column of discounts, and then with it.
fn check_run(rates: Rates, entries: [Entry]) {
  tariff = tariff_lines(rates, rates.breaks()).join("\n")
  with_discounts = sheet_for(rates, entries)
  for sheet in [with_discounts.without_discounts(), with_discounts] {
    expect run_price(tariff, sheet.text()) == expected_run(rates, sheet)
  }
}

test "a mix of good and bad rows gets just the model's quotes and reasons" (
  rates: Rates,
  entries: Entries,
) with scenarios {
  check_run(rates.plain(), entries)
  check_run(rates, entries)
}

// Drawn surcharges and limits refuse many shipments, so this test has tariffs that price them all.
test "a printed quote matches the model" (rates: Rates, parcels: [Parcel; 6]) with scenarios {
  fuel = Surcharge { amount: :operation(:fact(:weight), :over, :whole(3)), condition: none }
  is_dangerous = Question.cargo(Names { first: :dangerous, others: [], is_denied: false })
  hazard = Surcharge {
    amount: :greater(:whole(1), :percentage(:precise(12_500_000), :fact(:freight))),
    condition: :both(is_dangerous, :comparing(:fact(:weight), :at_least, :whole(5))),
  }

  var firsts = copy rates.firsts
  for edit version in firsts {
    version = Version { ..version, last_width: none, surcharges: [hazard] }
  }

  entries = parcels.map(parcel => Entry.good(parcel))
  check_run(Rates { ..rates, firsts, surcharges: [fuel] }.plain(), entries)
}

// The surcharges keep their drawn periods, with amounts that never refuse a shipment.
fn flat_fees(surcharges: [Surcharge]) -> List<Surcharge> {
  surcharges.map(surcharge => Surcharge {
    amount: :whole(1),
    condition: none,
    span: surcharge.span,
    change: surcharge.change.map(change => (change.0, Formula.whole(2))),
  })
}

test "every day and type of cargo gets the model's version and surcharges" (
  rates: Rates,
  parcel: Parcel,
) with scenarios {
  var firsts = copy rates.firsts
  for edit version in firsts { version.surcharges = flat_fees(version.surcharges) }
  others = rates.others.map(
    ((_, version)) => (
      parcel.lane,
      Version { ..version, surcharges: flat_fees(version.surcharges) },
    )
  )

  var entries = List<Entry>()
  for day in 0..dates.size {
    for cargo in Cargo.all { entries.push(:good(Parcel { ..parcel, cargo, day })) }
  }

  check_run(Rates { ..rates, firsts, others, surcharges: flat_fees(rates.surcharges) }, entries)
}

test "moving any break's end is reported at the next break, and nothing is priced" (
  rates: Rates,
  entries: Entries,
  lane: Lane,
  pick: u8,
  is_gap: Bool,
) with scenarios {
  // Doubling the weights leaves room to move an end by 1 kg without passing another.
  var breaks = rates.breaks().map(each => each.map(weight_break => Break {
    ..weight_break,
    start: weight_break.start * 2,
    end: weight_break.end.map(end => end * 2),
  }))

  count = breaks[Int(lane)].size
  if count == 1 { return }
  next = 1 + Int(pick) % (count - 1)
  breaks[Int(lane)][next - 1].end = breaks[Int(lane)][next].start + if is_gap { -1 } else { 1 }

  lines = tariff_lines(rates, breaks)
  first_line = 3
    + (lines.find_where(each => each.starts_with("route {lane.text()}"))
      else panic("every lane has a route"))
  line = first_line
    + if rates.firsts[Int(lane)].is_written_backward { count - 1 - next } else { next }

  run = run_price(lines.join("\n"), sheet_for(rates, entries).without_discounts().text())
  expect run.exit_code == 1 and run.stdout == ""
  expect run.stderr.starts_with("t:{line}:3: {if is_gap { "gap" } else { "overlap" }}")
  expect run.stderr.ends_with("\nt has 1 problem, and can't price anything\n")
}
