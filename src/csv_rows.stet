// Splits a CSV file into its header and the rows below it, and refuses one in which stray quotes
// may have joined rows. What the cells mean is for headers.stet and shipments.stet to say.
import csv

// The file as a whole can't be used.
pub data Unreadable { line: Size, reason: Text }

// Stands at one row at a time, and never at a blank one, which spreadsheets often leave.
pub type RowReader { reader: csv.Reader, header_width: Size }

// Starts at the header, which is the first row that isn't blank.
pub fn RowReader.at_header(text: Str) -> RowReader fails Unreadable {
  var rows = RowReader { reader: csv.reader(text, ','), header_width: header_width(text) }
  _ = rows.advance()  // There's a row to go to, since it has just been measured.
  rows
}

pub fn RowReader.cells(self) -> [Text] { @reader.row }

// The line on which the row starts.
pub fn RowReader.line(self) -> Size { @reader.line }

// Returns false at the end of the file.
pub fn RowReader.advance(edit self) -> Bool fails Unreadable {
  while split_next_row(edit @reader) {
    @check_no_stray_quotes()
    if not is_blank(@reader.row) { return true }
  }

  false
}

// Looks ahead, since the header itself and any blank rows above it are checked against its width.
fn header_width(text: Str) -> Size {
  var reader = csv.reader(text, ',')
  while split_next_row(edit reader) {
    if not is_blank(reader.row) { return reader.row.size }
  }

  fail Unreadable { line: 1, reason: "the file is empty" }
}

fn split_next_row(edit reader: csv.Reader) -> Bool {
  reader.next() catch e {
    fail Unreadable { line: e.line, reason: "{e.kind.message()}" }
  }
}

fn is_blank(cells: [Text]) -> Bool { cells.all(cell => cell.is_blank()) }

// Two stray quotes make one cell of all that's between them. An address may run over several lines
// too, so such a row is only suspect if it has commas enough for two rows.
fn RowReader.check_no_stray_quotes(self) {
  cells = @cells()
  if not cells.any(cell => cell.has('\n') or cell.has('\r')) { return }

  commas = cells.size - 1 + cells.sum(cell => cell.count(","))
  if commas >= 2 * (@header_width - 1) {
    fail Unreadable {
      line: @line(),
      reason: "this row runs over several lines and may hide shipments (look for a stray quote)",
    }
  }
}
