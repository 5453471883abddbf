// Reads a CSV file of shipments, and makes a Shipment of each row's cells.
import unicode
import ./csv_rows { RowReader, Unreadable }
import ./headers { Column, Header, read_header }
import ./lanes { Lane }
import ./periods { Day, bad_day, read_day }
import ./units { CubicMeters, Kilograms, Percent, Percentage, Volume, Weight }

pub data Shipment {
  id: Text,
  lane: Lane,
  cargo: Text,
  weight: Weight,
  volume: Volume,
  date: Day? = none,  // which is read only if the tariff has dates
  discount: Percentage = 0,
}

// A row that makes no sense is kept with its reason, so that the other rows can still be priced.
pub data Row { line: Size, content: Content }
pub type Content = shipment(Shipment) | invalid(reason: Text)

type InvalidRow { reason: Text }

pub fn read(text: Str, needs_dates: Bool = false) -> List<Row> fails Unreadable {
  // The harm: a shipment has no date, and so misses every surcharge that has a period.
  claim if succeeds {
    every row in result {
      if row.content is :shipment(each) { (each.date is not none) == needs_dates }
    }
  }

  var reader = RowReader.at_header(text)
  header = read_header(reader.cells(), reader.line(), needs_dates)

  var rows = List<Row>()
  while reader.advance() {
    header.check_no_different_header(reader.cells(), reader.line())
    cells = RowCells { header, cells: reader.cells() }
    content = Content.shipment(cells.shipment()) catch e { :invalid(e.reason) }
    rows.push(Row { line: reader.line(), content })
  }

  rows
}

// The cells of one row, which are looked up by their Column.
type RowCells { header: read Header, cells: [Text] }

fn RowCells.shipment(self) -> Shipment {
  claim if succeeds { @cells.size == @header.width() }

  // A comma in a number would move every cell after it, so extra cells can't be ignored.
  if @cells.size != @header.width() {
    count = @cells.size.with_noun("cell", "cells")
    fail InvalidRow { reason: "the row has {count}, but the header has {@header.width()}" }
  }

  shipment = Shipment {
    id: @text(:id),
    lane: Lane {
      origin: @text(:origin).upper_ascii(),
      destination: @text(:destination).upper_ascii(),
    },
    cargo: @text(:cargo).lower_ascii(),
    weight: @number<Kilograms>(:weight_kg),
    volume: @number<CubicMeters>(:volume_m3),
    date: @day(:date),
    discount: @percentage(:discount_percent),
  }

  if shipment.weight == 0 {
    fail InvalidRow { reason: "weight_kg has to be more than 0" }
  }

  shipment
}

// A column that the file doesn't have is blank in every row.
fn RowCells.cell(self, column: Column) -> Str {
  position = @header.position(column) else return ""
  unicode.trim(@cells[position])
}

fn RowCells.text(self, column: Column) -> Text {
  cell = @cell(column)
  if cell.is_empty() { fail InvalidRow { reason: "{column.name} is blank" } }

  cell
}

fn RowCells.number<D: Decimal>(self, column: Column) -> D {
  claim if succeeds { result.units >= 0 }

  cell = @text(column)
  units.read<D>(cell) catch flaw {
    fail InvalidRow { reason: "{column.name} '{cell}' {flaw.complaint(D.places)}" }
  }
}

fn RowCells.percentage(self, column: Column) -> Percentage {
  cell = @cell(column)
  if cell.is_empty() { return 0 }

  number = units.read<Percent>(cell.trim_suffix("%")) catch flaw {
    fail InvalidRow { reason: "{column.name} '{cell}' {flaw.complaint(Percent.places)}" }
  }

  if number > 100 {
    fail InvalidRow { reason: "{column.name} '{cell}' is more than 100" }
  }

  number
}

// Returns none if the column isn't read.
fn RowCells.day(self, column: Column) -> Day? {
  if @header.position(column) is none { return none }

  cell = @text(column)
  read_day(cell) else fail InvalidRow { reason: "{column.name} '{cell}' {bad_day}" }
}
