// Reads CSV files that a person keeps in a spreadsheet.
import csv
import unicode
import ./names { Name, is_blank, key_of }

pub data Mistake { line: Int, message: Text }

// The most that a number, or the total of a column, may be. Beyond it, millionths would soon
// overflow.
pub const largest = 1_000_000_000_000

pub type Millionths = Decimal(6)

// `cells` has those of the columns that were asked for, by their headings, and `typed` has them
// all.
pub type Row { pub readonly line: Int, cells: Map<Text, Text>, pub readonly typed: [Text] }

// Reads the row as a record, as a type that's saved must be for Stet to check its layout. The
// library only decodes under headings that are all different, so it's given just these cells.
pub fn Row.decode<T: csv.Csv + Owned>(self, options: csv.RecordOptions) -> T {
  var text = ""
  csv.add_exact_row(edit text, @cells.keys(), ',')
  csv.add_exact_row(edit text, @cells.values(), ',')
  var reader = csv.named_reader(text, ',')
  if not reader.next() { panic("a row was just written") }
  reader.decode<T>(options)
}

// Whether to refuse a cell that looks like a ditto mark, or to read it as any other.
pub type Dittos = refuse | allow

// Passes on each row below the headings that isn't blank. Headings may be in any order and any
// case, with spaces for underscores, and columns that aren't asked for are ignored. If an
// `optional` column isn't there, its cells are blank.
pub fn for_each_row(
  text: Str,
  columns: [Str],
  optional: [Str] = [],
  dittos: Dittos,
  handle: fn(Row) fails Mistake,
) {
  var reader = csv.reader(text, ',')
  headings = next_headings(edit reader, dittos)
  positions = headings.positions_of(columns, optional)
  while next_filled_row(edit reader, dittos) {
    // An unquoted comma, as in 1,200, would move the later cells under the wrong headings.
    if reader.row.size != headings.keys.size {
      fail Mistake { line: reader.line, message: "{csv.ErrorKind.wrong_cell_count.message()}" }
    }

    var cells = Map<Text, Text>()
    for column in optional { cells[column] = "" }
    for column, at in positions { cells[column] = unicode.trim(reader.row[at]) }
    handle(Row { line: reader.line, cells, typed: reader.row })
  }
}

// Reads just the headings, for a file whose columns aren't all known in advance.
pub fn read_headings(text: Str, dittos: Dittos) -> Headings {
  var reader = csv.reader(text, ',')
  next_headings(edit reader, dittos)
}

fn next_headings(edit reader: csv.Reader, dittos: Dittos) -> Headings {
  has_headings = next_filled_row(edit reader, dittos)
  if has_headings { Headings(reader.row, reader.line) } else { Headings([], 1) }
}

// Moves to the next row that isn't blank, and returns false if there's none.
fn next_filled_row(edit reader: csv.Reader, dittos: Dittos) -> Bool {
  {
    while reader.next() {
      if dittos is :refuse and reader.row.any(each => looks_like_ditto(each)) {
        fail ditto_mark(reader.line)
      }

      if not reader.row.all(each => is_blank(each)) { return true }
    }
  } catch csv.ParseError(e) {
    fail Mistake { line: e.line, message: "{e.kind.message()}" }
  }

  false
}

pub fn ditto_mark(line: Int) -> Mistake {
  Mistake { line, message: "this looks like a ditto mark (\"); type the value in its place" }
}

const line_breaks = ascii_set("\r\n")
const cell_ends = ascii_set(",\r\n")

// To CSV, a ditto mark opens a quoted cell, which takes in everything up to the next one. So its
// text begins with the comma or the line break that was meant to end the mark's own cell.
fn looks_like_ditto(text: Str) -> Bool {
  text.bytes.find_in(line_breaks) is not none and is_blank(text.split_in(cell_ends)[0])
}

pub type Headings { pub readonly typed: List<Text>, keys: List<Text>, line: Int }

fn Headings.new(cells: [Text], line: Int) -> Headings {
  Headings { typed: cells, keys: cells.map(heading => key_of(heading).replace(" ", "_")), line }
}

fn Headings.positions_of(self, columns: [Str], optional: [Str]) -> Map<Text, Int> {
  var positions = Map<Text, Int>()
  for column in columns + optional {
    positions[column] = @keys.find_where(key => key == column) else {
      if optional.has(column) { continue }
      message = "there's no column called {column}; expected the headings {columns.join(",")}"
      fail Mistake { line: @line, message }
    }

    if @keys.count(key => key == column) > 1 { fail @repeated(column) }
  }

  positions
}

pub fn Headings.has(self, column: Str) -> Bool { @keys.any(key => key == column) }

// Refuses a heading that begins with `stem`, and so may be a slip for a column that's missing.
pub fn Headings.check_for_slip(self, column: Str, stem: Str) {
  if @has(column) { return }
  at = @keys.find_where(key => key.starts_with(stem)) else return
  message = "the heading \"{@typed[at]}\" looks like {column}; call it {column} or rename it"
  fail Mistake { line: @line, message }
}

pub fn Headings.repeated(self, column: Str) -> Mistake {
  Mistake { line: @line, message: "there's more than one column called {column}" }
}

pub fn cell(row: Row, column: Str) -> Text {
  row.cells.get(column) else panic("the column is one that for_each_row was asked for")
}

pub fn bad_cell(row: Row, column: Str, expected: Str) -> Mistake {
  bad_value(row, column, cell(row, column), expected)
}

pub fn bad_value(row: Row, column: Str, found: Str, expected: Str) -> Mistake {
  shown = if is_blank(found) { "blank" } else { "\"{found}\"" }
  Mistake { line: row.line, message: "{column} must be {expected}, not {shown}" }
}

pub fn name(row: Row, column: Str) -> Name {
  typed = cell(row, column)
  if is_blank(typed) { fail bad_cell(row, column, "a name") }
  Name(typed)
}

pub fn count(row: Row, column: Str) -> Size {
  if cell(row, column).to_int() is some(number) and 0 <= number <= largest { return number }
  fail bad_cell(row, column, "a whole number from 0 to a trillion")
}
