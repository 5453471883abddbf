import server/scenarios { CommandResult }
import ./harness { fuel, header, run_price, unreadable, usual_row, usual_tariff }
import ./lanes { Lane }
import ./samples { RareBreak, all_line_breaks }
import ./shipments { Content, Row, Shipment, read }

test "columns are found in any order, and rows that share an id are each kept" (keys: [u8; 7]) {
  columns = [
    ("id", "A"),
    ("origin", "FRA"),
    ("destination", "JFK"),
    ("cargo", "general"),
    ("weight_kg", "12.5"),
    ("volume_m3", "0.25"),
    ("weight_lb", "27.6"),
  ]

  order = List.filled_by(7, at => at).sorted_by(at => keys[at])
  headings = order.map(at => Text(columns[at].0)).join(",")
  row = order.map(at => Text(columns[at].1)).join(",")
  lane = Lane { origin: "FRA", destination: "JFK" }
  content =
    Content.shipment(Shipment { id: "A", lane, cargo: "general", weight: 12.5, volume: 0.25 })
  expect read("{headings}\n{row}\n\n{row}") == [Row { line: 2, content }, Row { line: 4, content }]
}

test "the date column is read only if it's needed, and then there has to be just one" {
  row = "A,FRA,JFK,general,1,0"
  [Row { content: :shipment(shipment), .. }] =
    read(" Date ,{header} 1970-01-03 ,{row}", true) else panic("the row is a shipment")
  expect shipment.date == 2

  twice = "date,date,{header}soon,,{row}"
  expect read(twice, needs_dates: false) == read(header + row)
  expect read(twice, needs_dates: true) fails Unreadable {
    line: 1,
    reason: "there's more than one column named date",
  }
}

test "two columns of discounts make the file unreadable, whether or not dates are read" {
  text = "discount_percent,date,Discount_Percent,{header}"
  expect read(text, needs_dates: each(false, true)) fails Unreadable {
    line: 1,
    reason: "there's more than one column named discount_percent",
  }
}

test "discounts under a misspelled heading aren't dropped" with scenarios {
  heading = each("Discount Percent", "discount_percent\u{200b}")
  reason = "discounts are read only from discount_percent, and not from '{heading}'"
  expect run_price(usual_tariff + fuel, "{header.trim()},{heading}\n{usual_row},10\n")
    == unreadable(line: 1, reason)
}

// What may stand before or after a word in a heading. Only padding is left out of a match.
table Affix        | text: Str  | is_padding: Bool {
  nothing          | ""         | true
  space            | " "        | true
  no_break_space   | "\u{a0}"   | true
  zero_width_space | "\u{200b}" | false
  byte_order_mark  | "\u{feff}" | false
  percent_sign     | " %"       | false
  plural           | "s"        | false
  customer         | "Kunde_ü_" | false
}

table Stem | text: Str          | is_about_discounts: Bool {
  proper   | "discount_percent" | true
  spaced   | "discount percent" | true
  bare     | "discount"         | true
  reason   | "discount_reason"  | true
  rebate   | "rebate"           | false
  count    | "count_percent"    | false
}

data DrawnHeading { before: Affix, stem: Stem, after: Affix, capitals: [Bool; 16] }
type DrawnHeadings = List<DrawnHeading> where it.size <= 3

fn DrawnHeading.written(self) -> Text {
  letters = List.filled_by(@stem.text.size, at => {
    letter = @stem.text[at..at + 1]
    if @capitals[at] { letter.upper_ascii() } else { Text(letter) }
  })

  "{@before.text}{letters.join("")}{@after.text}"
}

fn DrawnHeading.is_proper(self) -> Bool {
  @stem is :proper and @before.is_padding and @after.is_padding
}

test "however their column is headed, discounts are read or the file is refused" (
  drawn: DrawnHeadings,
) {
  // The cells under the drawn headings are 1, 2 and 3.
  headings = drawn.map(each => ",{each.written()}").join("")
  cells = List.filled_by(drawn.size, at => ",{at + 1}").join("")
  text = "\ndate,{header.trim()}{headings}\n2027-01-06,A,FRA,JFK,general,1,0{cells}\n"
  needs_dates = each(false, true)

  proper = drawn.find_where(each => each.is_proper())
  if drawn.count(each => each.is_proper()) > 1 {
    reason = "there's more than one column named discount_percent"
    expect read(text, needs_dates) fails Unreadable { line: 2, reason }
  } else if proper is none
      and drawn.first_where(each => each.stem.is_about_discounts) is some(first) {
    reason = "discounts are read only from discount_percent, and not from '{first.written()}'"
    expect read(text, needs_dates) fails Unreadable { line: 2, reason }
  } else {
    expect read(text, needs_dates) is [Row { content: :shipment(shipment), .. }]
      and shipment.discount.units == (proper.map(at => 100 * (at + 1)) else 0)
  }
}

const second_header =
  "this is a second header, and it differs from the first (look for joined files)"

test "a second file that's joined on isn't read by the first one's header" with scenarios {
  second = "id,origin,destination,cargo,Volume_m3,Weight_kg\nB1,FRA,JFK,general,0.5,20\n"
  expect run_price(usual_tariff + fuel, "{header}{usual_row}\n{second}")
    == unreadable(line: 3, second_header)
}

test "a header that's repeated in another case gets a reason, and the rows around it are priced"
    with scenarios {
  rows = "\u{feff},,,,,,\r\n"
    + "Cargo,Note, ID ,Origin,Destination,Volume_m3,Weight_kg\r\n"
    + "General,x,A1,fra, jfk ,5E-05,20.0000\r\n"
    + ",,,,,,\r\n"
    + "\u{feff}cargo,note,id,origin,destination,volume_m3, weight_kg\r\n"
    + "general,a\u{2028}b,A1,FRA,JFK,0.6,1.200\r\n"

  stdout = """
    A1: FRA -> JFK, general
      Chargeable weight 20 kg (actual 20 kg, volumetric 0.009 kg)
      Freight, 20 kg at 5.20                        104.00
      Total EUR                                     104.00

    A1: FRA -> JFK, general
      Chargeable weight 100 kg (actual 1.2 kg, volumetric 100 kg)
      Freight, 100 kg at 3.40                       340.00
      Total EUR                                     340.00

    Priced 2 of 3 shipments

    """

  stderr = "s.csv:5: not priced: weight_kg 'weight_kg' isn't a number\n"
  expect run_price(usual_tariff, rows) == CommandResult { exit_code: 3, stdout, stderr }
}

table Field | heading: Str       | cell: Str {
  id        | "id"               | "A"
  origin    | "origin"           | "FRA"
  to        | "destination"      | "JFK"
  cargo     | "cargo"            | "general"
  weight    | "weight_kg"        | "20"
  volume    | "volume_m3"        | "0.5"
  discount  | "discount_percent" | "10"
  note      | "note"             | "see weight_kg"
}

// How one program exports a shipment. With no swap, the columns are in Field's order.
data Export {
  swap: (Field, Field)?,
  has_discount: Bool,
  is_in_capitals: Bool,
  is_padded: Bool,
  has_byte_order_mark: Bool,
}

type Exports = List<Export> where 1 <= it.size <= 3

fn Export.fields(self) -> List<Field> {
  var fields = Field.all.map(field => field)
  if @swap is some((one, other)) { fields.swap(Int(one), Int(other)) }
  fields.filter(field => @has_discount or field is not :discount)
}

fn Export.file(self) -> Text {
  padding = if @is_padded { " \u{a0}" } else { "" }
  headings = @fields().map(field => "{padding}{field.heading}{padding}").join(",")
  "{if @has_byte_order_mark { "\u{feff}" } else { "" }}"
    + "{if @is_in_capitals { headings.upper_ascii() } else { headings }}\n"
    + "{@fields().map(field => Text(field.cell)).join(",")}\n"
}

test "joined files' shipments are read as they would be apart, or the whole is refused" (
  drawn: Exports,
) {
  // Drawn files seldom have the same columns, so this also gives them all the first one's.
  exports = each(drawn, drawn.map(export => Export {
    ..export,
    swap: drawn[0].swap,
    has_discount: drawn[0].has_discount,
  }))

  differing = exports.find_where(export => export.fields() != exports[0].fields())
  rows = read(exports.map(export => export.file()).join("")) catch e {
    expect differing is some(at) and e == Unreadable { line: 2 * at + 1, reason: second_header }
    return
  }

  expect differing is none and rows.size == 2 * exports.size - 1
  for at, export in exports {
    expect rows[2 * at] == Row { line: 2 * at + 2, content: read(export.file())[0].content }
    if at > 0 { expect rows[2 * at - 1].content is :invalid(_) }
  }
}

test "either weight_kg or volume_m3 makes a second header, in any cell of a row of any width" {
  (cell, is_heading) = each(
    ("weight_kg", true),
    (" Volume_M3\u{a0}", true),
    ("\"WEIGHT_KG\"", true),
    ("see weight_kg", false),
    ("volume_m3\u{200b}", false),
    ("discount_percent", false),
  )

  text = "{header}{"x,".repeat(each(0..8))}{cell}{",x".repeat(each(0..8))}\n"
  if is_heading {
    expect read(text) fails Unreadable { line: 2, reason: second_header }
  } else {
    expect read(text) is [Row { line: 2, content: :invalid(_) }]
  }
}

test "a byte-order mark doesn't hide a second header whose first heading is the only known one" {
  expect read("{header}\u{feff}weight_kg,volume\n") fails Unreadable {
    line: 2,
    reason: second_header,
  }
}

fn rare_break_reason(rare: RareBreak) -> Text {
  "the header has the character {rare.code}, at which only some editors end a line "
    + "(use an ordinary line break)"
}

test "a file whose lines end in U+2028 isn't taken for one long header" with scenarios {
  lines = ["{header.trim()},note", "{usual_row},x", "A2,FRA,JFK,general,20,0,y"]
  reason = rare_break_reason(:line_separator)
  expect run_price(usual_tariff + fuel, "{lines.join("\u{2028}")}\u{2028}")
    == unreadable(line: 1, reason)
}

type RowCount = Int where 0 <= it <= 4

test "however its lines end, each shipment in a file is read or the file is refused" (
  export: Export,
  count: RowCount,
) {
  [headings, row] = export.file().lines() else panic("an export has one shipment")
  ending = each(all_line_breaks())
  rows = read(headings + ending + "{row}{ending}".repeat(count)) catch e {
    expect e.line == 1 and not ending.has('\n')
    return
  }

  expect rows.map(each => each.content) == List.filled(count, read(export.file())[0].content)
}

test "a rare line break is refused anywhere in the header, and allowed in other rows" {
  rare = each(RareBreak.all)
  headings = "{header.trim()},note"
  for at in 0..=headings.size {
    expect read("\n{headings[..at]}{rare.text}{headings[at..]}\n") fails Unreadable {
      line: 2,
      reason: rare_break_reason(rare),
    }
  }

  row = "A,FRA,JFK,general,1,0"
  expect read("{rare.text}\n{headings}\n{row},two{rare.text}lines\n") == read("\n{header}{row}\n")
  expect read("{header}{rare.text}{header}") is [Row { line: 2, content: :invalid(_) }]
}
