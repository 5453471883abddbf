// Finds the columns of a file of shipments by their headings, and refuses a header under which
// shipments or their discounts would be misread.
import unicode
import ./characters { byte_order_mark, char_text, is_rare_line_break }
import ./csv_rows { Unreadable }

// These cases' names are the headings. A column with any other heading is ignored.
pub type Column =
  | id
  | origin
  | destination
  | cargo
  | weight_kg
  | volume_m3
  | date
  | discount_percent

type Need = required | optional | unread

table need_for(column: Column, needs_dates: Bool) -> Need {
  :id or :origin or :destination or :cargo | _     => :required
  :weight_kg or :volume_m3                 | _     => :required
  :date                                    | true  => :required
  :date                                    | false => :unread
  :discount_percent                        | _     => :optional
}

// `positions` has an entry for each Column, which is none if that column isn't there or isn't read.
pub type Header { cells: List<Text>, positions: List<Size?> }

pub fn read_header(cells: [Text], line: Size, needs_dates: Bool) -> Header fails Unreadable {
  claim if succeeds { (result.position(:date) is not none) == needs_dates }

  check_header_line_breaks(cells, line)
  positions =
    Column.all.map(column => find_column(column, need_for(column, needs_dates), cells, line))
  header = Header { cells, positions }
  if header.position(:discount_percent) is none { check_no_misspelled_discount(cells, line) }

  header
}

pub fn Header.width(self) -> Size { @cells.size }

pub fn Header.position(self, column: Column) -> Size? { @positions[Int(column)] }

fn find_column(column: Column, need: Need, cells: [Text], line: Size) -> Size? {
  if need is :unread { return none }

  position = cells.find_where(cell => Heading(cell).matches(column.name))
  if position is none and need is :required {
    fail Unreadable { line, reason: "there's no column named {column.name}" }
  }

  if cells.count(cell => Heading(cell).matches(column.name)) > 1 {
    fail Unreadable { line, reason: "there's more than one column named {column.name}" }
  }

  position
}

// A cell that's taken as a heading, where case and the spaces around it don't matter. It copies
// nothing, since every cell of every row is tried as one.
type Heading { text: Str }

fn Heading.new(cell: Str) -> Heading { Heading { text: unicode.trim(cell) } }

fn Heading.matches(self, name: Str) -> Bool { @text.equals_no_case_ascii(name) }

// CSV doesn't end a row at a rare line break, so the shipments after one would pass for headings.
fn check_header_line_breaks(cells: [Text], line: Size) {
  for char in cells.join(",").chars {
    if is_rare_line_break(char) {
      fail Unreadable {
        line,
        reason: "the header has {char_text(char)}, at which only some editors end a line "
          + "(use an ordinary line break)",
      }
    }
  }
}

// That column is optional, so a misspelling of it would be ignored, and every discount with it.
fn check_no_misspelled_discount(cells: [Text], line: Size) {
  if cells.first_where(cell => cell.lower_ascii().contains("discount")) is some(misspelled) {
    fail Unreadable {
      line,
      reason: "discounts are read only from discount_percent, and not from '{misspelled}'",
    }
  }
}

// Refuses a later row that's a header too, unless it repeats this one. Where two files were joined,
// the second one's rows would be read by the wrong columns.
pub fn Header.check_no_different_header(self, row: [Text], line: Size) fails Unreadable {
  if is_header(row) and not @is_repeated_by(row) {
    fail Unreadable {
      line,
      reason: "this is a second header, and it differs from the first (look for joined files)",
    }
  }
}

fn is_header(row: [Text]) -> Bool {
  for index in 0..row.size {
    heading = joined_heading(row, index)
    if heading.matches(Column.weight_kg.name) or heading.matches(Column.volume_m3.name) {
      return true
    }
  }

  false
}

fn Header.is_repeated_by(self, row: [Text]) -> Bool {
  if row.size != @width() { return false }

  for index in 0..row.size {
    if not joined_heading(row, index).matches(joined_heading(@cells, index).text) { return false }
  }

  true
}

// A heading in a row at which a file may have been joined on. Such a file brings its byte-order
// mark with it, at the start of its first cell.
fn joined_heading(row: [Text], index: Size) -> Heading {
  Heading(if index == 0 { row[0].trim_prefix(byte_order_mark) } else { row[index] })
}
