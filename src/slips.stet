// The slips that people make in a spreadsheet, which would give a wrong plan if they were read as
// they stand. The module sheet refuses all of these in a file that a person types.
import ./names { Name, is_blank }

const line_breaks = ascii_set("\r\n")
const cell_ends = ascii_set(",\r\n")

// To CSV, a ditto mark opens a quoted cell, which takes in everything up to the next one. So its
// text begins with the comma or the line break that was meant to end the mark's own cell.
pub fn is_opened_by_ditto(cell: Str) -> Bool {
  cell.bytes.find_in(line_breaks) is not none and is_blank(cell.split_in(cell_ends)[0])
}

// A spreadsheet saves a ditto mark as ordinary text, so there it turns up as a name. A key has no
// invisible characters, and its apostrophes are all straight.
pub fn is_only_ditto_marks(name: Name) -> Bool {
  name.key.chars.all(character => character is '"' | '“' | '”' | '\'' | '\u{3003}' | ' ')
}

pub fn is_totals_label(name: Name) -> Bool {
  name.key.trim_suffix(":").trim_end() is "total" | "totals" | "subtotal" | "grand total"
}
