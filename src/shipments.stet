// Reads a CSV file of shipments. Columns are found by their headings, and any others are ignored.
import unicode
import ./csv_rows { RowReader, Unreadable }
import ./periods { Day, bad_day, read_day }
import ./syntax { Lane }
import ./tokens { char_text, is_rare_line_break }
import ./units { CubicMeters, Kilograms, Percent, Percentage, Volume, Weight }

pub data Shipment {
  id: Text,
  lane: Lane,
  cargo: Text,
  weight: Weight,
  volume: Volume,
  date: Day? = none,  // which is read only if the tariff has dates
  discount: Percentage = 0,
}

// A row that makes no sense is kept with its reason, so that the other rows can still be priced.
pub data Row { line: Size, content: Content }
pub type Content = shipment(Shipment) | invalid(reason: Text)

type Column = id | origin | destination | cargo | weight_kg | volume_m3 | date | discount_percent

// `positions` has an entry for each Column, which is none if that column isn't there or isn't read.
type Header { width: Size, positions: List<Size?>, has_dates: Bool }

type InvalidRow { reason: Text }

pub fn read(text: Str, needs_dates: Bool = false) -> List<Row> fails Unreadable {
  // The harm: a shipment has no date, and so misses every surcharge that has a period.
  claim if succeeds {
    every row in result {
      if row.content is :shipment(each) { (each.date is not none) == needs_dates }
    }
  }

  var reader = RowReader.at_header(text)
  header = read_header(reader.cells(), reader.line(), needs_dates)
  first_headings = as_headings(reader.cells())

  var rows = List<Row>()
  while reader.advance() {
    // Where two files were joined, the second one's rows would be read by the wrong columns.
    if is_header(reader.cells()) and as_headings(reader.cells()) != first_headings {
      fail Unreadable {
        line: reader.line(),
        reason: "this is a second header, and it differs from the first (look for joined files)",
      }
    }

    content = Content.shipment(header.shipment(reader.cells())) catch e { :invalid(e.reason) }
    rows.push(Row { line: reader.line(), content })
  }

  rows
}

// A file that's joined on brings its byte-order mark with it, at the start of its first cell.
const byte_order_mark = "\u{feff}"

fn is_header(cells: [Text]) -> Bool {
  names_weight_or_volume(cells[0].trim_prefix(byte_order_mark))
    or cells[1..].any(cell => names_weight_or_volume(cell))
}

// This matches as `as_heading` does, but copies nothing, since it's asked of every cell.
fn names_weight_or_volume(cell: Str) -> Bool {
  trimmed = unicode.trim(cell)
  trimmed.equals_no_case_ascii(Column.weight_kg.name)
    or trimmed.equals_no_case_ascii(Column.volume_m3.name)
}

fn as_headings(cells: [Text]) -> List<Text> {
  [as_heading(cells[0].trim_prefix(byte_order_mark))] + cells[1..].map(cell => as_heading(cell))
}

fn as_heading(cell: Str) -> Text { unicode.trim(cell).lower_ascii() }

// CSV doesn't end a row at a rare line break, so the shipments after one would pass for headings.
fn check_line_breaks(header_cells: [Text], line: Size) {
  for char in header_cells.join(",").chars {
    if is_rare_line_break(char) {
      fail Unreadable {
        line,
        reason: "the header has {char_text(char)}, at which only some editors end a line "
          + "(use an ordinary line break)",
      }
    }
  }
}

fn read_header(cells: [Text], line: Size, needs_dates: Bool) -> Header {
  check_line_breaks(cells, line)

  headings = cells.map(cell => as_heading(cell))
  var positions = List<Size?>()
  for column in Column.all {
    if column is :date and not needs_dates {
      positions.push(none)
      continue
    }

    position = headings.find_where(heading => heading == column.name)
    if position is none and column is not :discount_percent {
      fail Unreadable { line, reason: "there's no column named {column.name}" }
    }

    if headings.count(heading => heading == column.name) > 1 {
      fail Unreadable { line, reason: "there's more than one column named {column.name}" }
    }

    positions.push(position)
  }

  // That column is optional, so a misspelling of it would be ignored, and every discount with it.
  if positions[Int(Column.discount_percent)] is none
      and headings.find_where(heading => heading.contains("discount")) is some(at) {
    fail Unreadable {
      line,
      reason: "discounts are read only from discount_percent, and not from '{cells[at]}'",
    }
  }

  Header { width: cells.size, positions, has_dates: needs_dates }
}

fn Header.shipment(self, cells: [Text]) -> Shipment {
  claim if succeeds { cells.size == @width }

  // A comma in a number would move every cell after it, so extra cells can't be ignored.
  if cells.size != @width {
    fail InvalidRow {
      reason: "the row has {cells.size.with_noun("cell", "cells")}, but the header has {@width}",
    }
  }

  shipment = Shipment {
    id: @text(cells, :id),
    lane: Lane {
      origin: @text(cells, :origin).upper_ascii(),
      destination: @text(cells, :destination).upper_ascii(),
    },
    cargo: @text(cells, :cargo).lower_ascii(),
    weight: @number<Kilograms>(cells, :weight_kg),
    volume: @number<CubicMeters>(cells, :volume_m3),
    date: if @has_dates { @day(cells, :date) } else { none },
    discount: @percentage(cells, :discount_percent),
  }

  if shipment.weight == 0 {
    fail InvalidRow { reason: "weight_kg has to be more than 0" }
  }

  shipment
}

// A column that the file doesn't have is blank in every row.
fn Header.cell(self, cells: [Text], column: Column) -> Str {
  position = @positions[Int(column)] else return ""
  unicode.trim(cells[position])
}

fn Header.text(self, cells: [Text], column: Column) -> Text {
  cell = @cell(cells, column)
  if cell.is_empty() { fail InvalidRow { reason: "{column.name} is blank" } }

  cell
}

fn Header.number<D: Decimal>(self, cells: [Text], column: Column) -> D {
  claim if succeeds { result.units >= 0 }

  cell = @text(cells, column)
  units.read<D>(cell) catch flaw {
    fail InvalidRow { reason: "{column.name} '{cell}' {flaw.complaint(D.places)}" }
  }
}

fn Header.percentage(self, cells: [Text], column: Column) -> Percentage {
  cell = @cell(cells, column)
  if cell.is_empty() { return 0 }

  number = units.read<Percent>(cell.trim_suffix("%")) catch flaw {
    fail InvalidRow { reason: "{column.name} '{cell}' {flaw.complaint(Percent.places)}" }
  }

  if number > 100 {
    fail InvalidRow { reason: "{column.name} '{cell}' is more than 100" }
  }

  number
}

fn Header.day(self, cells: [Text], column: Column) -> Day {
  cell = @text(cells, column)
  read_day(cell) else fail InvalidRow { reason: "{column.name} '{cell}' {bad_day}" }
}
