import server/scenarios { CommandResult }
import ./harness { header, run_price, unreadable, usual_tariff }
import ./samples { LineBreak }
import ./shipments { Row, read }

test "a row is skipped just when all of its cells are blank, even those of other columns" {
  blank = each("", " \u{a0}")
  for size in 1..=9 {
    for filled in 0..2.pow(size) {
      row = List.filled_by(size, at => Text(if (filled >> at) % 2 == 1 { "1" } else { blank }))
      lines = read("notes,{header}{row.join(",")}\n").map(each => each.line)
      expect lines == if filled == 0 { [] } else { [2] }
    }
  }
}

test "a row whose first cell is blank isn't skipped" with scenarios {
  stdout = """
    A1: FRA -> JFK, general
      Chargeable weight 20 kg (actual 20 kg, volumetric 0 kg)
      Freight, 20 kg at 5.20                        104.00
      Total EUR                                     104.00

    Priced 1 of 2 shipments

    """

  rows = ",A1,FRA,JFK,general,20,0\n,,FRA,JFK,general,30,0\n,,,,,,\n"
  expect run_price(usual_tariff, "notes,{header}{rows}")
    == CommandResult { exit_code: 3, stdout, stderr: "s.csv:3: not priced: id is blank\n" }
}

test "a file that isn't valid CSV prices nothing" with scenarios {
  expect run_price(usual_tariff, header + "A,FRA,JFK,general,10,0\n\"B\n")
    == unreadable(line: 3, "a quote isn't closed")
}

const stray_quote =
  "this row runs over several lines and may hide shipments (look for a stray quote)"

const wide_header = "ref,id,origin,notes,destination,cargo,weight_kg,volume_m3,remarks"
const wide_row = "x,A,FRA,,JFK,general,10,0,ok"

fn with_dittos(line: Str, columns: [Int]) -> Text {
  var cells = line.split(',').map(cell => Text(cell))
  for column in columns { cells[column] = "\"" }
  cells.join(",")
}

type WideColumn = Int where 0 <= it <= 8
type Dittos = List<WideColumn> where it.size <= 2
data TypedRow { dittos: Dittos, ending: LineBreak }
type TypedRows = List<TypedRow> where it.size <= 5

test "wherever ditto marks are typed, each complete row is answered or the file is refused" (
  typed: TypedRows,
) {
  lines = typed.map(row => with_dittos(wide_row, row.dittos) + row.ending.text)
  rows = read("{wide_header}\n{lines.join("")}") catch _ {
    expect typed.any(row => not row.dittos.is_empty() or row.ending is :cr)
    return
  }

  expect rows.map(row => row.line) == List.filled_by(typed.size, at => at + 2)
}

test "a ditto mark in the header that's closed in a row never lets the other rows be priced" {
  opened = each(0, 3, 8)
  closed = each(0..9)
  lines = [with_dittos(wide_header, [opened]), with_dittos(wide_row, [closed]), Text(wide_row)]
  rows = read(lines.join("\n")) catch e {
    expect e == Unreadable { line: 1, reason: stray_quote } or closed < opened
    return
  }

  // A quote that closes in an earlier column widens the header, and with it the limit (README.md).
  expect closed < opened and rows is [Row { content: :invalid(_), .. }]
}

test "of three ditto marks, the pair is reported before the one that isn't closed" {
  row = with_dittos(wide_row, [8])
  expect read("{wide_header}\n{row}\n{row}\n{row}\n") fails Unreadable {
    line: 2,
    reason: stray_quote,
  }
}

test "a blank row is held to the limit too, even above the header" {
  blank = ",,,,,\"\n\",,,,"
  expect read("{blank}\n{header}{blank}") == []
  expect read("{blank},\n{header}") fails Unreadable { line: 1, reason: stray_quote }
  expect read("{header}{blank},") fails Unreadable { line: 2, reason: stray_quote }
}

type Commas = Int where 0 <= it <= 7
data Cell { commas: Commas, line_break: LineBreak?, is_lettered: Bool }
type Cells = List<Cell> where 1 <= it.size <= 9
type OtherHeadings = List<Cell> where it.size <= 3
type CellRows = List<Cells> where it.size <= 4

fn Cell.written(self) -> Text {
  line_break = @line_break.map(each => each.text) else ""
  "\"{if @is_lettered { "x" } else { "" }}{line_break}{",".repeat(@commas)}\""
}

test "a file is refused just at its first row that has several lines and commas for two" (
  others: OtherHeadings,
  cell_rows: CellRows,
) {
  headings = others.map(cell => cell.written()) + [Text(header.trim())]
  written = [headings.join(",")] + cell_rows.map(row => row.map(cell => cell.written()).join(","))
  limit = 2 * (5 + others.size)
  expected = written
    .find_where(row => (row.has('\n') or row.has('\r')) and row.count(",") >= limit)
    .map(at => Unreadable {
      line: 1 + written[..at].sum(row => 1 + row.count("\n")),
      reason: stray_quote,
    })

  _ = read(written.join("\n")) catch e {
    expect expected == e
    return
  }

  expect expected is none
}

const header_with_notes = "id,origin,destination,cargo,weight_kg,volume_m3,notes\n"

test "two ditto marks don't hide the shipments between them" with scenarios {
  rows = """
    A1,FRA,JFK,general,10,0,fragile
    A2,FRA,JFK,general,20,0,"
    A3,FRA,JFK,general,30,0,ok
    A4,FRA,JFK,general,40,0,"
    A5,FRA,JFK,general,50,0,

    """

  expect run_price(usual_tariff, header_with_notes + rows) == unreadable(line: 3, stray_quote)
}

test "ditto marks in different columns don't join two shipments" with scenarios {
  rows = "x,A1,FRA,JFK,general,20,0,\"\n\",A2,FRA,JFK,general,30,0,\n"
  expect run_price(usual_tariff, "ref,{header_with_notes}{rows}")
    == unreadable(line: 2, stray_quote)
}

test "a stray quote in the header doesn't hide a shipment" with scenarios {
  rows = "A1,FRA,JFK,general,20,0,\"\nA2,FRA,JFK,general,30,0,\n"
  expect run_price(usual_tariff, header_with_notes.replace("notes", "\"") + rows)
    == unreadable(line: 1, stray_quote)
}

test "with seven columns, an address over two lines may bring its row to eleven commas, not twelve"
    with scenarios {
  rows = """
    A1,FRA,JFK,general,20,0,"Dock 4, Gate B, Unit 7,
    Queens, NY, USA"
    A2,FRA,JFK,general,30,0,"bolts, nuts, pins, rods, clips, caps, hooks, rings"

    """

  stdout = """
    A1: FRA -> JFK, general
      Chargeable weight 20 kg (actual 20 kg, volumetric 0 kg)
      Freight, 20 kg at 5.20                        104.00
      Total EUR                                     104.00

    A2: FRA -> JFK, general
      Chargeable weight 30 kg (actual 30 kg, volumetric 0 kg)
      Freight, 30 kg at 5.20                        156.00
      Total EUR                                     156.00

    Priced 2 of 2 shipments

    """

  expect run_price(usual_tariff, header_with_notes + rows) == CommandResult { stdout }

  expect run_price(usual_tariff, header_with_notes + rows.replace("NY,", "NY, 11430,"))
    == unreadable(line: 2, stray_quote)
}
