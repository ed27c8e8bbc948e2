// The ledger as a CSV file, which a person can read and correct.
import csv
import unicode
import ./ledger { Ledger, Name }
import ./sheet { Millionths, Mistake, Row }

data Entry { pantry: Text, owed: Millionths }

Entry is csv.Csv { is_saved = true }

// The most cases that rows may add up to. A balance in millionths overflows soon after.
const largest_sum = 9 * sheet.largest

// Rows whose names differ only in their inner spaces, invisible characters or apostrophes aren't
// refused but added together, since a ledger that an earlier version wrote can have both.
pub fn read(text: Str) -> Ledger {
  var ledger = Ledger(), spellings = Set<Text>()

  // The program writes this file, and an earlier version could save a name that looks like a ditto.
  sheet.for_each_row(text, ["pantry", "owed"], dittos: :allow, row => {
    (name, owed) = read_entry(row)
    if not spellings.add(unicode.name_key(name.text)) {
      fail Mistake { line: row.line, message: "{name.text} is listed twice" }
    }

    fits = (i128(ledger.owed(name.key)) + owed).abs() <= Millionths(largest_sum).units
    ledger.credit(if fits { name } else { name.set_apart() }, owed)
  })

  ledger
}

fn read_entry(row: Row) -> (Name, Int) {
  _ = sheet.name(row, "pantry")
  expected = "a number of cases within a trillion of 0, with at most 6 decimal places"
  options = csv.RecordOptions { unescape_formulas: true }
  entry = row.decode<Entry>(options) catch _ { fail sheet.bad_cell(row, "owed", expected) }
  limit = Millionths(sheet.largest)
  if not (-limit <= entry.owed <= limit) { fail sheet.bad_cell(row, "owed", expected) }
  (Name(entry.pantry), entry.owed.units)
}

pub fn write(ledger: Ledger) -> Text {
  var writer = csv.Writer.for_people(',', line_ending: :lf)
  writer.write_header<Entry>()
  for _, account in ledger.accounts {
    writer.write_record(Entry {
      pantry: account.pantry,
      owed: Millionths.units(account.owed),
    }) catch _ {
      panic("an entry fits its own header")
    }
  }

  // Excel needs the byte-order mark to read anything but ASCII as UTF-8.
  text = writer.take_text()
  if text.is_ascii() { text } else { "\u{feff}{text}" }
}
