// The ledger as a CSV file, which a person can read and correct.
import csv
import unicode
import ./ledger { Item, Ledger, Storage }
import ./names { Name, is_blank, key_of }
import ./sheet { Headings, Millionths, Mistake, Row }

// The columns that every ledger has. After them, there may be one for the chilled balance, and one
// for each item.
data Entry { pantry: Text, owed: Millionths }

Entry is csv.Csv { is_saved = true }

const chilled_column = "owed_chilled"

// The most cases that rows may add up to. A balance in millionths overflows soon after.
const largest_sum = 9 * sheet.largest

// Rows whose names differ only in their inner spaces, invisible characters or apostrophes aren't
// refused but added together, since a ledger that an earlier version wrote can have both.
pub fn read(text: Str) -> Ledger {
  var ledger = Ledger(), spellings = Set<Text>()
  var file = sheet.open(text, author: :program)
  positions = open_columns(edit ledger, file.headings)
  file.for_each_row(["pantry", "owed"], sheet.Optional { column: chilled_column }, row => {
    name = sheet.name(row, "pantry")
    owed = read_owed(row)
    if not spellings.add(unicode.name_key(name.text)) {
      fail Mistake { line: row.line, message: "{name.text} is listed twice" }
    }

    holder = if can_add(ledger.owed(name.key), owed) { name } else { name.set_apart() }
    ledger.open_account(holder)
    ledger.credit(:overall, holder, owed)

    // The other balances are set apart alone, so that they have no say in the pantry's overall one.
    chilled = read_balance(sheet.cell(row, chilled_column))
      else fail sheet.bad_cell(row, chilled_column, expected_balance)
    chilled_fits = can_add(ledger.owed_chilled(holder.key), chilled)
    ledger.credit(:chilled, if chilled_fits { holder } else { name.set_apart() }, chilled)
    for item, at in positions {
      balance = read_balance(row.typed[at]) else {
        column = heading(item, ledger.columns[item].name)
        fail sheet.bad_value(row, column, unicode.trim(row.typed[at]), expected_balance)
      }

      fits = can_add(ledger.owed_of(item, holder.key), balance)
      ledger.credit(:item(item), if fits { holder } else { name.set_apart() }, balance)
    }
  })

  ledger
}

fn can_add(sum: Int, balance: Int) -> Bool {
  (i128(sum) + balance).abs() <= Millionths(largest_sum).units
}

fn heading(item: Item, name: Str) -> Text { "{item.storage.name}: {name}" }

// Opens a column for each heading such as "dry: Rice", and returns where each one is in a row.
fn open_columns(edit ledger: Ledger, headings: Headings) -> Map<Item, Int> {
  var positions = Map<Item, Int>()
  for at, typed in headings.typed {
    unescaped = csv.unescape_formula(typed)
    (before, some(after)) = unescaped.cut(':') else continue
    storage = Storage.from_name(key_of(before)) else continue
    if is_blank(after) { continue }

    name = Name(after)
    item = ledger.open_column(storage, name)
    if positions.has(item) { fail headings.repeated(heading(item, name.text)) }
    positions[item] = at
  }

  positions
}

const expected_balance = "a number of cases within a trillion of 0, with at most 6 decimal places"

fn is_in_range(balance: Millionths) -> Bool {
  -Millionths(sheet.largest) <= balance <= Millionths(sheet.largest)
}

fn read_owed(row: Row) -> Int {
  options = csv.RecordOptions { unescape_formulas: true }
  entry = row.decode<Entry>(options) catch _ { fail sheet.bad_cell(row, "owed", expected_balance) }
  if not is_in_range(entry.owed) { fail sheet.bad_cell(row, "owed", expected_balance) }
  entry.owed.units
}

// Reads a chilled balance or an item's, either of which may be left blank.
fn read_balance(typed: Str) -> Int? {
  balance = Millionths.read(csv.unescape_formula(unicode.trim(typed)).trim()) else {
    return if is_blank(typed) { 0 } else { none }
  }

  if is_in_range(balance) { balance.units } else { none }
}

pub fn write(ledger: Ledger) -> Text {
  items =
    ledger.columns.keys().filter(item => ledger.columns[item].owed.any((_, owed) => owed != 0))
  has_chilled = ledger.accounts.any((_, account) => account.owed_chilled != 0)
  var headings = csv.column_names<Entry>()
  if has_chilled { headings.push(chilled_column) }
  headings += items.map(item => heading(item, ledger.columns[item].name))
  no_nulls = List.filled(headings.size, false)
  var writer = csv.Writer.for_people(',', line_ending: :lf)
  writer.write_row(headings)
  for key, account in ledger.accounts {
    var cells: List<Text> = [account.pantry], formats: List<csv.ColumnFormat> = [:words]
    var balances: List<Int> = [account.owed]
    if has_chilled { balances.push(account.owed_chilled) }
    for balance in balances + items.map(item => ledger.owed_of(item, key)) {
      number = Millionths.units(balance).text()
      formats.push(csv.ColumnFormat.of_exact_number(number))
      cells.push(number)
    }

    // Only this call takes a format for each cell, which a number that a sheet would round needs.
    writer.write_row_with_nulls(cells, no_nulls, formats)
  }

  // Excel needs the byte-order mark to read anything but ASCII as UTF-8.
  text = writer.take_text()
  if text.is_ascii() { text } else { "\u{feff}{text}" }
}
