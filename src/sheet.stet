// Reads CSV files that a person keeps in a spreadsheet.
import csv
import unicode
import ./names { Name, is_blank, key_of }
import ./slips

pub data Mistake { line: Int, message: Text }

// The most that a number, or the total of a column, may be. Beyond it, millionths would soon
// overflow.
pub const largest = 1_000_000_000_000

pub type Millionths = Decimal(6)

// Who writes a file. Ditto marks and totals rows are refused in a person's file. The program's own
// may have any name that an earlier version saved, even one that shows nothing.
pub type Author = person | program

// A file whose headings have been read, and whose rows come next.
pub type Sheet { reader: csv.Reader, author: Author, pub readonly headings: Headings }

pub fn open(text: Str, author: Author) -> Sheet {
  var reader = csv.reader(text, ',')
  has_headings = next_filled_row(edit reader, author)
  headings = if has_headings { Headings(reader.row, reader.line) } else { Headings([], 1) }
  Sheet { reader, author, headings }
}

// A column that a file may lack, in which case its cells are blank. A heading that begins with
// `stem` is then refused, as a likely slip for it.
pub data Optional { column: Str, stem: Str? = none }

// Passes on each row below the headings that isn't blank. Headings may be in any order and any
// case, with spaces for underscores, and columns that aren't asked for are ignored.
pub fn Sheet.for_each_row(
  edit self,
  columns: [Str],
  optional: Optional? = none,
  handle: fn(Row) fails Mistake,
) {
  positions = @headings.positions_of(columns, optional)
  while next_filled_row(edit @reader, @author) {
    // An unquoted comma, as in 1,200, would move the later cells under the wrong headings.
    if @reader.row.size != @headings.keys.size {
      fail Mistake { line: @reader.line, message: "{csv.ErrorKind.wrong_cell_count.message()}" }
    }

    var cells = Map<Text, Text>()
    for column, position in positions {
      cells[column] = if position is some(at) { unicode.trim(@reader.row[at]) } else { "" }
    }

    handle(Row { line: @reader.line, author: @author, cells, typed: @reader.row })
  }
}

// Moves to the next row that isn't blank, and returns false if there's none.
fn next_filled_row(edit reader: csv.Reader, author: Author) -> Bool {
  {
    while reader.next() {
      if author is :person and reader.row.any(each => slips.is_opened_by_ditto(each)) {
        fail ditto_mark(reader.line)
      }

      if not reader.row.all(each => is_blank(each)) { return true }
    }
  } catch csv.ParseError(e) {
    fail Mistake { line: e.line, message: "{e.kind.message()}" }
  }

  false
}

fn ditto_mark(line: Int) -> Mistake {
  Mistake { line, message: "this looks like a ditto mark (\"); type the value in its place" }
}

fn totals_row(line: Int, label: Name) -> Mistake {
  message = "\"{label.text}\" looks like a totals row; delete the row or rename it"
  Mistake { line, message }
}

pub type Headings { pub readonly typed: List<Text>, keys: List<Text>, line: Int }

fn Headings.new(cells: [Text], line: Int) -> Headings {
  Headings { typed: cells, keys: cells.map(heading => key_of(heading).replace(" ", "_")), line }
}

pub fn Headings.find(self, column: Str) -> Int? { @keys.find_where(key => key == column) }

// Returns where each column is, which is none for an optional one that isn't there.
fn Headings.positions_of(self, columns: [Str], optional: Optional?) -> Map<Text, Int?> {
  // A missing column comes before a slip, as this may be the wrong file.
  for i, column in columns {
    if @find(column) is none {
      @check_not_repeated(columns[..i])
      message = "there's no column called {column}; expected the headings {columns.join(",")}"
      fail Mistake { line: @line, message }
    }
  }

  var wanted = copy columns
  if optional is some(extra) {
    @check_for_slip(extra)
    wanted.push(extra.column)
  }

  @check_not_repeated(wanted)
  Map.of(wanted, column => ("{column}", @find(column)))
}

fn Headings.check_for_slip(self, optional: Optional) {
  column = optional.column
  if @find(column) is not none { return }
  stem = optional.stem else return
  at = @keys.find_where(key => key.starts_with(stem)) else return
  message = "the heading \"{@typed[at]}\" looks like {column}; call it {column} or rename it"
  fail Mistake { line: @line, message }
}

fn Headings.check_not_repeated(self, columns: [Str]) {
  for column in columns {
    if @keys.count(key => key == column) > 1 { fail @repeated(column) }
  }
}

pub fn Headings.repeated(self, column: Str) -> Mistake {
  Mistake { line: @line, message: "there's more than one column called {column}" }
}

// `cells` has those of the columns that were asked for, by their headings, and `typed` has them
// all.
pub type Row {
  pub readonly line: Int,
  author: Author,
  cells: Map<Text, Text>,
  pub readonly typed: [Text],
}

// Reads the row as a record, as a type that's saved must be for Stet to check its layout. The
// library only decodes under headings that are all different, so it's given just these cells.
pub fn Row.decode<T: csv.Csv + Owned>(self, options: csv.RecordOptions) -> T {
  var text = ""
  csv.add_exact_row(edit text, @cells.keys(), ',')
  csv.add_exact_row(edit text, @cells.values(), ',')
  var reader = csv.named_reader(text, ',')
  if not reader.next() { panic("a row was just written") }
  reader.decode<T>(options)
}

pub fn cell(row: Row, column: Str) -> Text {
  row.cells.get(column) else panic("the column is one that for_each_row was asked for")
}

pub fn bad_cell(row: Row, column: Str, expected: Str) -> Mistake {
  bad_value(row, column, cell(row, column), expected)
}

pub fn bad_value(row: Row, column: Str, found: Str, expected: Str) -> Mistake {
  shown = if is_blank(found) { "blank" } else { "\"{found}\"" }
  Mistake { line: row.line, message: "{column} must be {expected}, not {shown}" }
}

// Read this before the row's other cells, which a totals row or a dittoed one may leave blank.
pub fn name(row: Row, column: Str) -> Name {
  typed = cell(row, column)
  match row.author {
    :person => {
      found = Name(typed)
      if found.key.is_empty() { fail bad_cell(row, column, "a name") }
      if slips.is_only_ditto_marks(found) { fail ditto_mark(row.line) }
      if slips.is_totals_label(found) { fail totals_row(row.line, found) }
      found
    }
    :program => {
      if typed.is_empty() { fail bad_cell(row, column, "a name") }
      Name(csv.unescape_formula(typed))
    }
  }
}

pub fn count(row: Row, column: Str) -> Size {
  if cell(row, column).to_int() is some(number) and 0 <= number <= largest { return number }
  fail bad_cell(row, column, "a whole number from 0 to a trillion")
}
