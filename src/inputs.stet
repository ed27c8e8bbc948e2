// Reads the week's two files: the donated cases and the pantries.
import ./gifts { Gift }
import ./ledger { Item, Storage }
import ./names { Name }
import ./pantry { Pantry, are_listed_once }
import ./shares { Weight }
import ./sheet { Millionths, Mistake, Row }
import ./week { Lot, Stock }

// A slip in this heading would share out every gift, so it's refused rather than ignored.
const reserved_for = sheet.Optional { column: "reserved_for", stem: "reserv" }

// Rows for the same item and the same storage, as from two donors, are added together if both are
// shared, or both are reserved for the same pantry.
pub fn read_stock(text: Str) -> Stock {
  var file = sheet.open(text, author: :person)
  var chilled = Map<Text, Lot>(), dry = Map<Text, Lot>(), total = 0
  var reserved = Map<(Text, Item), Gift>()
  file.for_each_row(["item", "cases", "chilled"], reserved_for, row => {
    item = sheet.name(row, "item")
    cases = sheet.count(row, "cases")
    total += cases
    if total > sheet.largest {
      fail Mistake { line: row.line, message: "the cases add up to more than a trillion" }
    }

    storage: Storage = if is_chilled(row) { :chilled } else { :dry }
    pantry = Name(sheet.cell(row, reserved_for.column))
    if pantry.key.is_empty() {
      edit lots = if storage is :chilled { chilled } else { dry }
      edit lot = lots.get_or_insert(item.key, Lot { item, cases: 0 })
      lot.cases += cases
    } else {
      key = (pantry.key, Item { storage, key: item.key })
      edit gift =
        reserved.get_or_insert(key, Gift { item, storage, cases: 0, pantry, line: row.line })
      gift.cases += cases
    }
  })

  Stock { chilled: chilled.values(), dry: dry.values(), gifts: reserved.values() }
}

// Finds the first row of the cases that's reserved for a pantry that can't be sent anything.
pub fn check_gifts(stock: Stock, pantries: [Pantry]) {
  claim if succeeds {
    every gift in stock.gifts {
      any pantry in pantries { pantry.name.key == gift.pantry.key and pantry.need > 0 }
    }
  }

  needs = Map.of(pantries, pantry => (pantry.name.key, pantry.need))
  for gift in stock.gifts {
    need = needs.get(gift.pantry.key) else fail bad_gift(gift, "isn't among this week's pantries")
    if need == 0 { fail bad_gift(gift, "has a need of 0") }
  }
}

fn bad_gift(gift: Gift, reason: Str) -> Mistake {
  Mistake {
    line: gift.line,
    message: "this is reserved for \"{gift.pantry.text}\", which {reason}",
  }
}

// A blank is refused, since guessing "no" could send milk to a pantry with no refrigerator.
fn is_chilled(row: Row) -> Bool {
  match sheet.cell(row, "chilled").lower_ascii() {
    "yes" | "y" | "true" => true
    "no" | "n" | "false" => false
    else => fail sheet.bad_cell(row, "chilled", "yes or no")
  }
}

pub fn read_pantries(text: Str) -> List<Pantry> {
  claim if succeeds { are_listed_once(result) }

  var file = sheet.open(text, author: :person)
  var pantries = List<Pantry>(), keys = Set<Text>(), total_need = 0
  file.for_each_row(["pantry", "need", "fridge_space"], row => {
    invariant every pantry in pantries { keys.has(pantry.name.key) }

    name = sheet.name(row, "pantry")
    if not keys.add(name.key) {
      fail Mistake { line: row.line, message: "{name.text} is listed twice" }
    }

    need = read_need(row)
    if need > Millionths(sheet.largest).units - total_need {
      fail Mistake { line: row.line, message: "the needs add up to more than a trillion" }
    }

    total_need += need
    pantries.push(Pantry { name, need, fridge_space: sheet.count(row, "fridge_space") })
  })

  pantries
}

fn read_need(row: Row) -> Weight {
  if Millionths.read(sheet.cell(row, "need")) is some(need) and need >= 0 { return need.units }
  fail sheet.bad_cell(row, "need", "a number from 0 to a trillion, with at most 6 decimal places")
}
