// Ditto marks and totals rows are refused in the cases and the pantries, but not in the ledger.
import unicode
import ./ledger_file
import ./sheet { Mistake }
import ./typing { Invisible, Spelling, Weekly, ditto_message }

// Ditto marks typed straight into CSV

table LineBreak | text: Str {
  lf            | "\n"
  cr_lf         | "\r\n"
}

// What can follow a ditto mark without anyone seeing it.
table Padding | text: Str {
  nothing     | ""
  spaces      | "  "
  tab         | "\t"
  no_break    | "\u{a0}"
  invisible   | " \u{200b}"
}

table Piece | text: Str {
  word      | "Dock"
  quote     | "\"\""
  space     | " "
  comma     | ","
  lf        | "\n"
  cr_lf     | "\r\n"
}

data Spot { row: u8, column: u8 }

// Puts a ditto mark in each of these cells. Only the first is padded, since anything after a
// closing quote is refused by itself.
fn with_dittos(plain: Str, spots: [Spot], padding: Padding, line_break: LineBreak) -> Text {
  var rows = plain.lines().map(line => line.split(',').map(each => "{each}"))
  for spot in spots { rows[Int(spot.row) % 4][Int(spot.column) % 6] = "\"" }
  (before, after) = rows.map(row => row.join(",")).join(line_break.text).cut('"')
  "{before}\"{padding.text}{after else panic("there's a spot")}"
}

test "nothing is read from a file with ditto marks, wherever they are" (
  file: Weekly,
  spots: List<Spot>,
  padding: Padding,
  line_break: LineBreak,
) {
  expect file.mistake_in(file.plain) is none

  // Two in one column leave every row with the right number of cells, so always try those.
  for column in 0..6 {
    for (upper, lower) in [(1, 2), (1, 3), (2, 3), (0, 1), (0, 3)] {
      pair = [upper, lower].map(row => Spot { row: u8(row), column: u8(column) })
      mistake = file.mistake_in(with_dittos(file.plain, pair, padding, line_break))
      expect mistake is some(found) and found.line == upper + 1 and found.message == ditto_message
      expect file.mistake_in(with_dittos(file.plain, pair + spots, padding, line_break)) is not none
    }
  }
}

test "a quoted cell is only refused if it spans lines, and begins as a ditto mark's does" (
  file: Weekly,
  pieces: List<Piece>,
) {
  quoted = "\"{pieces.map(piece => piece.text).join("")}\""
  is_ditto = pieces.any(piece => piece is :lf | :cr_lf)
    and pieces.first_where(piece => piece is not :space) is some(:comma | :lf | :cr_lf)

  // The cell ends the last row, or else a row of its own that has nothing else.
  mistake = file.mistake_in("{file.plain.trim_suffix("x")}{quoted}")
  expect mistake?.line == if is_ditto { 4 } else { none }
  if is_ditto {
    expect file.mistake_in("{file.plain}\n,{quoted}") is some(found)
      and found.line == 5
      and found.message == ditto_message
  }

  // The program writes the ledger, and a name in it may begin with anything.
  expect ledger_file.read("pantry,owed,note\nOak,0.5,{quoted}").owed("oak") == 500_000
}

// Ditto marks that a spreadsheet saved

table Mark   | text: Str {
  straight   | "\"\""
  opening    | "“"
  closing    | "”"
  apostrophe | "'"
  left       | "‘"
  right      | "’"
  ditto      | "\u{3003}"
}

test "just the names that have only ditto marks are refused, and the ledger keeps them all" (
  file: Weekly,
  first: Mark,
  others: List<(Padding, Invisible, Mark)>,
) {
  more = others.map(((padding, invisible, mark)) => "{padding.text}{invisible.text}{mark.text}")
  marks = first.text + more.join("")
  rest = if file is :cases { "7,no" } else { "7,2" }
  for name in [marks, " {marks}\u{200b} "] {
    // A row with one ditto mark often has more, or blanks.
    for cells in [rest, ",", "\u{3003},\u{3003}"] {
      expect file.mistake_in("{file.plain}\n,\"{name}\",,{cells},")
        == Mistake { line: 5, message: ditto_message }
    }

    ledger = ledger_file.read("pantry,owed\n\"{name}\",0.5\n")
    expect ledger.accounts.values().map(account => account.owed) == [500_000]
    expect ledger_file.read(ledger_file.write(ledger)) == ledger
  }

  for name in ["12{marks} pizza", "{marks}n{marks}", "{marks}."] {
    expect file.mistake_in("{file.plain}\n\"{marks}\",\"{name}\",,{rest},\"{marks}\"") is none
  }
}

// Totals rows

table Label   | words: Str      | is_totals: Bool {
  total       | "Total"         | true
  totals      | "Totals"        | true
  subtotal    | "Subtotal"      | true
  grand_total | "Grand total"   | true
  total_care  | "Total Care"    | false
  ends_so     | "Oak total"     | false
  totally     | "Totally"       | false
  grand       | "Grand"         | false
  inner_colon | "Total: cereal" | false
}

test "just the names of totals are refused, however they're typed, and the ledger keeps them all" (
  file: Weekly,
  spelling: Spelling,
) {
  // Each file's own numbers, blanks, and something that's a mistake in itself.
  rests = [if file is :cases { "7,no" } else { "7,2" }, ",", "#REF!,"]
  for label in Label.all {
    for colon in ["", ":", " :"] {
      name = spelling.of("{label.words}{colon}")
      expect ledger_file.read("pantry,owed\n{name},0.5\n").accounts.values()[0].owed == 500_000

      typed = unicode.trim(name.trim_chars("\""))
      expected: Mistake? = if spelling.begins_with_line_break() {
        Mistake { line: 5, message: ditto_message }
      } else if label.is_totals {
        message = "\"{typed}\" looks like a totals row; delete the row or rename it"
        Mistake { line: 5, message }
      } else {
        none
      }

      for rest in rests[..if label.is_totals { rests.size } else { 1 }] {
        expect file.mistake_in("{file.plain}\n,{name},,{rest},") == expected
      }
    }
  }
}
