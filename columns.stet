// Reads a CSV export whose fields are named at run time, for a program that has no type of its own
// for the rows.

pub module

import csv
import time { Date }
import ./stitch

// Which columns matter, by their names in the header. Names and cells are compared as text, apart
// from spaces around them.
pub data Layout {
  date: Text,
  stable: List<Text>,
  provisional: Marker? = none,
  // If stable columns may change when a row becomes final, these are the ones that last. A row
  // with nothing in any of them is only paired by its stable columns.
  lasting: List<Text>? = none,
  // Rows are only paired by their lasting columns if their cells in this column are both blank,
  // both negative or both neither. Name the amount, so that a refund can't replace a charge.
  // The kind of cell is then one of the row's lasting fields.
  same_sign: Text? = none,
  read_date: fn(Str) -> Date? = read_iso_date,
}

// A row is provisional if this column holds this value.
pub data Marker { column: Text, value: Text }

// Reads a date such as 2026-03-08.
pub fn read_iso_date(cell: Str) -> Date? { Date.parse(cell) }

pub type Row {
  header: Frozen<List<Text>>,
  // As they were in the file.
  pub readonly cells: List<Text>,
  pub readonly date: Date,
  pub readonly is_provisional: Bool,
  stable: List<Text>,
  lasting: List<Text>?,
}

Row is Equal

pub Row is stitch.Record {
  fn date(self) -> Date { @date }
  fn stable_fields(self) -> List<Text> { @stable }
  fn is_provisional(self) -> Bool { @is_provisional }
  fn lasting_fields(self) -> List<Text>? { @lasting }
}

// Returns a cell, or none if this row's export has no such column.
pub fn Row.get(self, column: Str) -> Str? {
  @cells[try @header.find_where(name => name == column.trim())]
}

pub type LayoutError = no_column(name: Text) | bad_date(line: Size, cell: Text)

LayoutError is Shown {
  fn text(self) -> LogLine {
    match self {
      :no_column(name) => "there's no column called {name}"
      :bad_date(line, cell) => "line {line}: {cell} isn't a date"
    }
  }
}

// Reads the rows of a file that begins with a header.
pub fn read_csv(text: Str, layout: Layout, separator: csv.Separator = ',') -> List<Row>
    fails csv.ParseError | LayoutError {
  var reader = csv.named_reader(text, separator)
  reader.rename_columns(name => name.trim())
  header = Frozen.of(reader.names)

  // A misspelled column is refused, since ignoring it would merge rows that differ.
  date_at = position(header, layout.date)
  stable_at = layout.stable.map(name => position(header, name))
  lasting_at = (layout.lasting else []).map(name => position(header, name))
  sign_at = layout.same_sign.map(name => position(header, name))
  marker =
    layout.provisional.map(given => (position(header, given.column), copy given.value.trim()))

  var rows = List<Row>()
  while reader.next() {
    cells = reader.row
    date = layout.read_date(cells[date_at].trim())
      else fail LayoutError.bad_date(reader.line, cells[date_at])
    rows.push(Row {
      header,
      cells,
      date,
      is_provisional: marker is some((at, value)) and cells[at].trim() == value,
      stable: trimmed_cells(cells, stable_at),
      lasting: lasting_of(cells, lasting_at, sign_at),
    })
  }

  rows
}

fn position(header: [Text], column: Str) -> Int fails LayoutError {
  header.find_where(name => name == column.trim()) else fail :no_column(column)
}

fn trimmed_cells(cells: [Text], positions: [Int]) -> List<Text> {
  positions.map(at => copy cells[at].trim())
}

// Returns what two rows have to share to be paired loosely: their lasting cells, and any sign.
fn lasting_of(cells: [Text], lasting_at: [Int], sign_at: Int?) -> List<Text>? {
  var lasting = trimmed_cells(cells, lasting_at)

  // Blank cells are equal, but that doesn't suggest that two rows are the same thing.
  if lasting.all(cell => cell.is_empty()) { return none }
  if sign_at is some(at) { lasting.push(sign_of(cells[at]).name) }
  lasting
}

type Sign = blank | negative | other

// The second of the marks is Unicode's minus sign.
fn sign_of(cell: Str) -> Sign {
  if cell.is_blank() { return :blank }
  if ["-", "\u{2212}", "("].any(mark => cell.contains(mark)) { :negative } else { :other }
}
