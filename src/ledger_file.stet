// The ledger as a CSV file, which a person can read and correct. It has a row for each pantry, and
// a column for each balance: owed, then owed_chilled, then those of items, such as "dry: Rice".
//
// Every balance is a number within a trillion of 0, with at most 6 decimal places. But `owed` is
// read by `read_overall` and the rest by `read_optional`, and they differ in what they accept:
//
//                                           owed      the others
//   0.25, -.5, 1E-06                        accepted  accepted
//   1e3, 0.00E+00 (no - in the exponent)    refused   accepted
//   a blank cell                            refused   0
import csv
import unicode
import ./ledger { Balance, Ledger, Storage }
import ./names { Name, is_blank, key_of }
import ./sheet { Headings, Millionths, Mistake, Row }

// The columns that every ledger has.
data Entry { pantry: Text, owed: Millionths }

Entry is csv.Csv { is_saved = true }

const chilled_column = "owed_chilled"

fn heading(ledger: Ledger, balance: Balance) -> Text {
  match balance {
    :overall => "owed"
    :chilled => chilled_column
    :item(item) => "{item.storage.name}: {ledger.columns[item].name}"
  }
}

// Rows whose names differ only in their inner spaces, invisible characters or apostrophes aren't
// refused but added together, since a ledger that an earlier version wrote can have both.
pub fn read(text: Str) -> Ledger {
  var ledger = Ledger(), spellings = Set<Text>()
  var file = sheet.open(text, author: :program)
  positions = open_optional_columns(edit ledger, file.headings)
  file.for_each_row(["pantry", "owed"], sheet.Optional { column: chilled_column }, row => {
    name = sheet.name(row, "pantry")
    owed = read_overall(row) else fail sheet.bad_cell(row, "owed", expected_balance)
    if not spellings.add(unicode.name_key(name.text)) {
      fail Mistake { line: row.line, message: "{name.text} is listed twice" }
    }

    holder = overflow_name(ledger, :overall, name, owed) else name
    ledger.open_account(holder)
    ledger.credit(:overall, holder, owed)

    // The other balances are set apart alone, so that they have no say in the pantry's overall one.
    for balance, at in positions {
      cell = unicode.trim(row.typed[at])
      amount = read_optional(cell)
        else fail sheet.bad_value(row, heading(ledger, balance), cell, expected_balance)
      if amount == 0 { continue }
      match overflow_name(ledger, balance, holder, amount) {
        none => ledger.credit(balance, holder, amount)
        some(apart) => ledger.credit(balance, apart, amount)
      }
    }
  })

  ledger
}

// Returns where each balance but the overall one is in a row, and gives the ledger a column for
// each heading that's an item's.
fn open_optional_columns(edit ledger: Ledger, headings: Headings) -> Map<Balance, Int> {
  var positions = Map<Balance, Int>()
  if headings.find(chilled_column) is some(at) { positions[:chilled] = at }
  for at, typed in headings.typed {
    unescaped = csv.unescape_formula(typed)
    (before, some(after)) = unescaped.cut(':') else continue
    storage = Storage.from_name(key_of(before)) else continue
    if is_blank(after) { continue }

    balance = Balance.item(ledger.open_column(storage, Name(after)))
    if positions.has(balance) { fail headings.repeated(heading(ledger, balance)) }
    positions[balance] = at
  }

  positions
}

// The most cases that rows may add up to. A balance in millionths overflows soon after.
const largest_sum = 9 * sheet.largest

// If an amount would make a pantry's balance too large, returns the name to keep it under instead.
fn overflow_name(ledger: Ledger, balance: Balance, name: Name, amount: Int) -> Name? {
  sum = i128(ledger.amount(balance, name.key)) + amount
  if sum.abs() <= Millionths(largest_sum).units { none } else { name.set_apart() }
}

const expected_balance = "a number of cases within a trillion of 0, with at most 6 decimal places"

// This goes through Entry so that Stet checks the saved layout.
fn read_overall(row: Row) -> Int? {
  entry = row.decode<Entry>(csv.RecordOptions { unescape_formulas: true }) catch _ { return none }
  within_range(entry.owed)
}

fn read_optional(cell: Str) -> Int? {
  number = Millionths.read(csv.unescape_formula(cell).trim()) else {
    return if is_blank(cell) { 0 } else { none }
  }

  within_range(number)
}

fn within_range(number: Millionths) -> Int? {
  most = Millionths(sheet.largest)
  if -most <= number <= most { number.units } else { none }
}

pub fn write(ledger: Ledger) -> Text {
  balances = balances_to_save(ledger)
  var headings: List<Text> = ["pantry"]
  headings += balances.map(balance => heading(ledger, balance))
  no_nulls = List.filled(headings.size, false)
  var writer = csv.Writer.for_people(',', line_ending: :lf)
  writer.write_row(headings)
  for key, account in ledger.accounts {
    var cells: List<Text> = [account.pantry], formats: List<csv.ColumnFormat> = [:words]

    // In a wide ledger, it's quicker to look up all of a row's amounts before formatting any.
    for amount in balances.map(balance => ledger.amount(balance, key)) {
      number = Millionths.units(amount).text()
      formats.push(csv.ColumnFormat.of_exact_number(number))
      cells.push(number)
    }

    // Only this call takes a format for each cell, which a number that a sheet would round needs.
    writer.write_row_with_nulls(cells, no_nulls, formats)
  }

  // Excel needs the byte-order mark to read anything but ASCII as UTF-8.
  text = writer.take_text()
  if text.is_ascii() { text } else { "\u{feff}{text}" }
}

// The overall balance, and each other one that isn't 0 for every pantry.
fn balances_to_save(ledger: Ledger) -> List<Balance> {
  var balances: List<Balance> = [:overall]
  if ledger.accounts.any((_, account) => account.owed_chilled != 0) { balances.push(:chilled) }
  for item, column in ledger.columns {
    if column.owed.any((_, owed) => owed != 0) { balances.push(:item(item)) }
  }

  balances
}
