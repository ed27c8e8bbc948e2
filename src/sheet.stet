// Reads CSV files that a person keeps in a spreadsheet.
import csv
import unicode
import ./ledger { Name, key_of }

pub data Mistake { line: Int, message: Text }

// The most that a number, or the total of a column, may be. Beyond it, millionths would soon
// overflow.
pub const largest = 1_000_000_000_000

pub type Millionths = Decimal(6)

// Passes on each row that isn't blank. Headings may be in any order and any case, with spaces for
// underscores, and columns that aren't asked for are ignored.
pub fn for_each_row(text: Str, columns: [Str], handle: fn(csv.Reader) fails Mistake) {
  {
    var reader = csv.named_reader(text, ',')
    reader.rename_columns(heading => key_of(heading).replace(" ", "_"))
    for column in columns {
      if not reader.names.has(column) {
        message = "there's no column called {column}; expected the headings {columns.join(",")}"
        fail Mistake { line: 1, message }
      }
    }

    while reader.next() {
      if reader.row.any(each => not is_blank(each)) { handle(reader) }
    }
  } catch csv.ParseError(e) {
    fail Mistake { line: e.line, message: "{e.kind.message()}" }
  }
}

fn is_blank(text: Str) -> Bool { key_of(text).is_empty() }

pub fn cell(row: csv.Reader, column: Str) -> Text {
  unicode.trim(row.get(column) else panic("for_each_row has checked the headings"))
}

pub fn bad_cell(row: csv.Reader, column: Str, expected: Str) -> Mistake {
  found = cell(row, column)
  shown = if is_blank(found) { "blank" } else { "\"{found}\"" }
  Mistake { line: row.line, message: "{column} must be {expected}, not {shown}" }
}

pub fn name(row: csv.Reader, column: Str) -> Name {
  typed = cell(row, column)
  if is_blank(typed) { fail bad_cell(row, column, "a name") }
  Name(typed)
}

pub fn count(row: csv.Reader, column: Str) -> Size {
  if cell(row, column).to_int() is some(number) and 0 <= number <= largest { return number }
  fail bad_cell(row, column, "a whole number from 0 to a trillion")
}
