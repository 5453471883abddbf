import ./calendar_model { Span, Terms, dates }
import ./samples { LineBreak, RareBreak, all_line_breaks }
import ./tariff_helpers { problems_in, settings, with_route }

test "breaks may be written in any order" {
  tariff = read(with_route(["break 45 kg and over at 4", "break 0 to 45 kg at 5"]))
  version = tariff.routes[Lane { origin: "FRA", destination: "JFK" }][0]
  expect version.ladder.breaks.map(each => each.rate) == [5, 4]
  expect tariff.scale == Scale { divisor: 6000, step: 0.5 }
}

test "every gap and overlap is reported at its break, in the order of the file" {
  text = with_route([
    "    break 90 kg and over at 3",
    "break 5 to 45 kg at 5",
    "  break 50 to 100 kg at 4   break 300 kg and over at 2",
  ])

  expect problems_in(text) == [
    "3:5: overlap with the break on line 5: both cover 90 kg to 100 kg",
    "4:1: gap before this break: no rate covers 0 kg to 5 kg",
    "5:3: gap before this break: no rate covers 45 kg to 50 kg",
    "5:29: overlap with the break on line 3: both cover 300 kg and over",
  ]
}

test "of two breaks with the same start, the later one is at fault" {
  expect problems_in(with_route(["break 0 to 45 kg at 5", "break 0 to 10 kg at 6"]))
    == ["4:1: overlap with the break on line 3: both cover 0 kg to 10 kg"]
}

test "a byte-order mark and CR LF don't move a position" {
  text = with_route(["\tbreak 1 kg and over at 5"]).replace("\n", "\r\n")
  expect problems_in("\u{feff}{text}")
    == ["3:2: gap before this break: no rate covers 0 kg to 1 kg"]
  expect problems_in("\u{feff}currency 5")
    == ["1:10: expected a currency's three-letter code, but found '5'"]
}

test "a line may end with LF, CR LF or CR, and its comment ends there too" {
  ending = each("\n", "\r\n", "\r")
  text = with_route(["break 0 kg and over at 5  # flat"]) + "  # winter\n" + `surcharge "Fuel": 1`
  expect read(text.replace("\n", ending)).surcharges.map(each => each.name) == ["Fuel"]
  expect problems_in(text.replace("break 0", " break 1").replace("\n", ending))
    == ["3:2: gap before this break: no rate covers 0 kg to 1 kg"]
}

test "a comment that ends with a lone CR doesn't hide the surcharge after it" {
  text = with_route(["break 0 kg and over at 5"]) + "\n# winter\r" + `surcharge "Fuel": 1`
  expect read(text).surcharges.size == 1
}

test "whatever is missing is reported" {
  expect problems_in("") == [
    "1:1: the tariff has no currency: add a line such as 'currency EUR'",
    "1:1: the tariff has no divisor: add a line such as 'divisor 6000 cm3 per kg'",
    "1:1: the tariff has no types of cargo: add a line such as 'cargo general, perishable'",
    "1:1: the tariff has no routes: add a line such as 'route FRA -> JFK \{ ... }'",
  ]

  expect problems_in("{settings}route FRA -> JFK \{}") == [
    "2:1: route FRA -> JFK has no minimum: if it needs none, write 'minimum 0'",
    "2:1: route FRA -> JFK has no breaks",
  ]
}

test "whatever is defined twice is reported" {
  text = with_route(["minimum 80 break 0 kg and over at 5"])
    + "\ncurrency USD\ndivisor 5000 cm3 per kg\ncargo General"
    + "\nround weight up to 1 kg\nround weight up to 1 kg"
    + "\nroute fra -> jfk \{ minimum 0 break 0 kg and over at 5 }"

  expect problems_in(text) == [
    "3:1: the minimum is already defined on line 2",
    "5:1: the currency is already defined on line 1",
    "6:1: the divisor is already defined on line 1",
    "7:7: cargo 'general' is already defined on line 1",
    "9:1: the rounding of weights is already defined on line 8",
    "10:1: route FRA -> JFK is already defined on line 2",
  ]
}

test "a surcharge can't be on a route twice, though two routes may each have it" {
  text = with_route([
    "break 0 kg and over at 5",
    `surcharge "Customs": 1`,
    `surcharge "fuel": 1`,
    `surcharge "Customs": 2`,
    `} route FRA -> ORD { minimum 0 break 0 kg and over at 5 surcharge "Customs": 3`,
  ])

  expect problems_in(text + "\n" + `surcharge "Fuel": 1`) == [
    `5:1: surcharge "fuel" is already defined on line 9`,
    `6:1: surcharge "Customs" is already defined on line 4`,
  ]
}

test "a condition can only name cargo and airports that the tariff has" {
  text = with_route(["break 0 kg and over at 5", `surcharge "Café": 1 when cargo is genral`])
    + "\n"
    + `surcharge "A": if origin in (FRA, JFK) then 1 else 2 when destination is not FRA`

  expect problems_in(text) == [
    "4:35: the tariff has no type of cargo named 'genral'",
    "6:35: the tariff has no route from JFK",
    "6:78: the tariff has no route to FRA",
  ]
}

type Small = Int where 0 <= it <= 6

// A break with a width of 0 has no end. It starts a line, or follows what was written before it.
data Drawn { start: Small, width: Small, indent: Small, is_on_new_line: Bool }
type DrawnBreaks = List<Drawn> where 1 <= it.size <= 6

// A break as the clerk sees it. Its end is `endless` if it has none.
data Written { line: Int, column: Int, start: Int, end: Int }
const endless = 99

fn range(start: Int, end: Int) -> Text {
  if end == endless { "{start} kg and over" } else { "{start} kg to {end} kg" }
}

// Says what's wrong at one break, from the breaks that are lighter, or as light and earlier.
fn model_problem(breaks: [Written], at: Size) -> Text? {
  this = breaks[at]
  lighter = breaks.filter(
    each => (each.start, each.line, each.column) < (this.start, this.line, this.column)
  )
  reach = lighter.map(each => each.end).max() else 0
  place = "{this.line}:{this.column}"
  if reach == this.start { return none }
  if reach < this.start {
    return "{place}: gap before this break: no rate covers {range(reach, this.start)}"
  }

  other = lighter.filter(each => each.end == reach).min_by(each => (each.start, each.line))
    else panic("one break reaches that far")
  "{place}: overlap with the break on line {other.line}: both cover {range(this.start, min(reach, this.end))}"
}

test "any breaks, on any routes, have just the model's problems" (versions: [DrawnBreaks; 3]) {
  var lines: List<Text> = [settings.trim()], expected = List<Text>()
  for number, breaks in versions {
    // The é is two bytes and one column.
    lines.push("route FRA -> {["JFK", "NBO", "ORD"][number]} \{ minimum 0 surcharge \"Café\": 1 ")
    var written = List<Written>()
    for drawn in breaks {
      if drawn.is_on_new_line { lines.push("") }
      end = if drawn.width == 0 { endless } else { drawn.start + drawn.width }
      line = lines.size
      lines[line - 1] += " ".repeat(drawn.indent)
      written.push(Written {
        line,
        column: lines[line - 1].char_count() + 1,
        start: drawn.start,
        end,
      })

      lines[line - 1] += "break {range(drawn.start, end)} at 1 "
    }

    lines.push("}")
    for at in 0..written.size {
      if model_problem(written, at) is some(problem) { expected.push(problem) }
    }
  }

  expect problems_in(lines.join("\n")) == expected
}

test "a comment that ends with a Unicode line separator doesn't hide the surcharge after it" {
  text = with_route(["break 0 kg and over at 5"]) + "\n# winter\u{2028}" + `surcharge "Fuel": 1`
  expect problems_in(text)
    == ["5:9: only some editors end a line at the character U+2028: use an ordinary line break"]
}

type Ending = ordinary(LineBreak) | rare(RareBreak)
data SurchargeLine { comment: Text?, ending: Ending }
type SurchargeLines = List<SurchargeLine> where it.size <= 4

test "however lines end, a tariff has each surcharge that can be seen, or says where it's unclear" (
  lines: SurchargeLines,
) {
  var text = with_route(["break 0 kg and over at 5"]) + "\n", unclear: Text? = none
  for at, line in lines {
    var shown = "surcharge \"Fee {at}\": 1"
    if line.comment is some(drawn) {
      var comment = copy drawn
      for ending in all_line_breaks() { comment = comment.replace(ending, "") }
      shown += " #{comment}"
    }

    text += shown + match line.ending {
      :ordinary(ending) => ending.text
      :rare(ending) => ending.text
    }

    if line.ending is :rare(_) and unclear is none { unclear = "{at + 5}:{shown.char_count() + 1}" }
  }

  tariff = read(text) catch rejected {
    expect unclear is some(place)
      and rejected.problems.map(each => "{each.line}:{each.column}") == [place]
    return
  }

  expect tariff.surcharges.map(each => each.name) == List.filled_by(lines.size, at => "Fee {at}")
  expect unclear is none
}

data DrawnVersion { is_return: Bool, terms: Terms }
type DrawnVersions = List<DrawnVersion> where 1 <= it.size <= 6

test "any versions have just the model's clashes" (drawn: DrawnVersions) {
  var lines: List<Text> = ["{settings.trim()}, perishable, dangerous"], expected = List<Text>()
  for at, this in drawn {
    route = "route {if this.is_return { "JFK -> FRA" } else { "FRA -> JFK" }}"
    lines.push("{route}{this.terms.text()} \{ minimum 0 break 0 kg and over at 1 }")
    first = drawn[..at].find_where(
      each => each.is_return == this.is_return and each.terms.clash(this.terms)
    )
    if first is some(other) {
      expected.push("{at + 2}:1: {route} is already defined on line {other + 2}")
    }
  }

  expect problems_in(lines.join("\n")) == expected
}

table Spelling | text: Str | is_fuel: Bool {
  fuel         | "Fuel"    | true
  capitals     | "FUEL"    | true
  tax          | "Tax"     | false
}

data DrawnFee { name: Spelling, span: Span }
type DrawnFees = List<DrawnFee> where it.size <= 5
data WrittenFee { line: Int, name: Spelling, span: Span }

// Says what's wrong at one of the surcharges that are written together.
fn model_fee_problems(
  this: WrittenFee,
  together: [WrittenFee],
  tariff_wide: [WrittenFee],
) -> List<Text> {
  var problems = List<Text>()
  namesakes = together.filter(each => each.name.is_fuel == this.name.is_fuel)
  repeated = tariff_wide.filter(each => each.name.is_fuel == this.name.is_fuel)
    + namesakes.filter(each => each.line < this.line and each.span.meets(this.span))
  if repeated is [first, ..] {
    problems.push("surcharge \"{this.name.text}\" is already defined on line {first.line}")
  }

  start = this.span.days()[0]
  if namesakes.flat_map(each => each.span.days()).filter(day => day < start).max() is some(latest)
      and latest < start - 1
      and not namesakes.any(each => each.line < this.line and each.span.first == start) {
    problems.push(
      "gap before this surcharge: nothing covers {dates[latest + 1]} to {dates[start - 1]}"
    )
  }

  problems.map(problem => "{this.line}:1: {problem}")
}

// The tariff-wide surcharges come first, and then those of two versions of one route.
fn check_fees(groups: [DrawnFees; 3]) {
  var lines: List<Text> = [settings.trim()]
  var tariff_wide = List<WrittenFee>()
  var expected = List<Text>()
  for number, group in groups {
    if number > 0 {
      lines.push(
        "route FRA -> JFK{["", " for general"][number - 1]} \{ minimum 0 break 0 kg and over at 1"
      )
    }

    var written = List<WrittenFee>()
    for fee in group {
      lines.push("surcharge \"{fee.name.text}\"{fee.span.text()}: 1")
      written.push(WrittenFee { line: lines.size, name: fee.name, span: fee.span })
    }

    for fee in written { expected += model_fee_problems(fee, written, tariff_wide) }
    if number == 0 { tariff_wide = written } else { lines.push("}") }
  }

  expect problems_in(lines.join("\n")) == expected
}

test "any surcharges have just the model's repeats and gaps" (groups: [DrawnFees; 3]) {
  check_fees(groups)
  check_fees([[], groups[1], groups[2]])
}

// Drawn periods seldom leave a gap, so this tries every order of short ones, under a longer one.
test "a gap is reported once, and only if no period of that name covers it" {
  wide = each(Span { last: 0 }, Span { first: 1, last: 4 }, Span { first: 3 }, Span {})
  for code in 0..6 * 6 * 6 {
    days = [code % 6, code / 6 % 6, code / 36]
    spans = days.map(day => Span { first: day, last: day }) + [wide]
    fees = spans.map(span => DrawnFee { name: :fuel, span })
    check_fees([fees, [], []])
    check_fees([[], [], fees])
  }
}
