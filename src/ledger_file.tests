import ./ledger { Item }
import ./typing { Apostrophe, Gap, Invisible }

type Sign = Int where -1 <= it <= 1

fn ledger_of(balances: [(Text, Int)]) -> Ledger {
  var ledger = Ledger()
  for (pantry, owed) in balances {
    ledger.open_account(Name(pantry))
    ledger.credit(:overall, Name(pantry), owed)
  }

  ledger
}

fn dry(name: Str) -> Item { Item { storage: :dry, key: key_of(name) } }

// The same name for each n, in one of its 27 styles.
fn styled_name(n: Size) -> Text {
  marks = ["'", "‘", "’"]
  "O{marks[n % 3]}Dea{marks[n / 3 % 3]}s Kids{marks[n / 9 % 3]}"
}

fn expect_item_reads_back(typed: Str, owed: Int) {
  var ledger = ledger_of([("Oak", 1)])
  item = ledger.open_column(:chilled, Name(typed))
  ledger.credit(:item(item), Name("Elm"), owed)
  expect read(write(ledger)) == ledger
}

// Writing a ledger, and reading it back

test "the layout of the file" {
  ledger = ledger_of([("Oak, East", 250_000), ("Elm", -1_250_001), ("=Ash", 0)])

  // The writer quotes a row that has a sign in it, so that no spreadsheet finds a formula there.
  text = """
    pantry,owed
    "Oak, East",0.250000
    "Elm","-1.250001"
    "'=Ash","0.000000"

    """
  expect write(ledger) == text
  expect read(text) == ledger
}

test "a ledger that a spreadsheet has saved again" {
  expect read("Pantry,Owed\r\nOak,.25\r\nElm,1E-06\r\nAsh,0\r\n")
    == ledger_of([("Oak", 250_000), ("Elm", 1), ("Ash", 0)])
}

test "awkward names read back" {
  name =
    each("Café", "007", "'007", "'tis", "'=x", "''", "a\nb", "\"q\"", "-1", "a,=b", "true", "@")
  ledger = ledger_of([(name, 1)])
  expect read(write(ledger)) == ledger
}

test "any ledger reads back" (balances: List<(Text, i32)>) {
  named = balances.filter(((pantry, _)) => not unicode.trim(pantry).is_empty())
  ledger = ledger_of(named.map(((pantry, owed)) => (pantry, Int(owed))))
  expect read(write(ledger)) == ledger
}

test "a number that a spreadsheet would round is written as text" {
  ledger = read("pantry,owed,dry: Rice\n007,1234567890.123456,1234567890.123456\n")
  expect write(ledger).ends_with("\n\"'007\",\"'1234567890.123456\",\"'1234567890.123456\"\n")
}

// What each cell accepts

test "a damaged ledger is refused" {
  expect read(each("", "pantry,need,fridge_space\nOak,1,1\n")) fails Mistake { line: 1, .. }
  row = each("oak,0.5", ",0.5", "Elm", "Elm,", "Elm,half", "Elm,0.1234567", "Elm,-2e12", "Elm,0,5")
  expect read("pantry,owed\nOak,0.5\n{row}\n") fails Mistake { line: 3, .. }
}

test "a ledger's name can't be empty, or all spaces" (gap: Gap?) {
  expect read("pantry,owed\n\"{gap?.text else ""}\",0.5\n") fails Mistake {
    line: 2,
    message: "pantry must be a name, not blank",
  }
}

test "a balance of up to a trillion reads back, and a larger one is refused" {
  sign = each(1, -1)
  most = 1_000_000_000_000_000_000
  ledger = ledger_of([("Oak", sign * (most - each(0, 1)))])
  expect read(write(ledger)) == ledger
  expect read(write(ledger_of([("Oak", sign * (most + 1))]))) fails Mistake { line: 2, .. }
}

test "an item's balance, or a chilled one, is read or refused just as the overall one is" {
  typed = each(
    ".25",
    " -1 ",
    "+2.",
    "1E-06",
    "0.5000000",
    "\u{a0}3",
    "1000000000000",
    "'-999999999999.999999",
    "'7",
    "' 7",
    "'007",
    "lots",
    "0.1234567",
    "-2e12",
    "1e30",
    "\"1,000\"",
    "1_000",
    "5%",
    "-",
    "'",
  )
  overall: Int? = read("pantry,owed\nOak,{typed}\n").owed("oak") catch _ { none }
  text = "pantry,owed,dry: Rice\nOak,0,{typed}\n"
  chilled = "pantry,owed,owed_chilled\nOak,0,{typed}\n"
  if overall is some(owed) {
    expect read(text).owed_of(dry("Rice"), "oak") == owed
    expect read(chilled).owed_chilled("oak") == owed
  } else {
    expect read(text) fails Mistake { line: 2, .. }
    expect read(chilled) fails Mistake { line: 2, .. }
  }
}

test "only owed refuses an exponent that has no minus sign" {
  (typed, millionths) = each(("1e3", 1_000_000_000), ("1.25E+01", 12_500_000), ("0.00E+00", 0))
  expect read("pantry,owed\nOak,{typed}\n") fails Mistake { line: 2, .. }
  ledger = read("pantry,owed,owed_chilled,dry: Rice\nOak,0,{typed},{typed}\n")
  expect ledger.owed_chilled("oak") == millionths
  expect ledger.owed_of(dry("Rice"), "oak") == millionths
}

// Chilled balances

test "chilled balances are saved straight after owed, unless they're all 0" {
  ledger = read("dry: Tea,Owed Chilled,pantry,owed\n1,.5,Oak,0\n,,Elm,2\n")
  expect write(ledger) == """
    pantry,owed,owed_chilled,dry: Tea
    Oak,0.000000,0.500000,1.000000
    Elm,2.000000,0.000000,0.000000

    """
  expect write(read("pantry,owed,owed_chilled\nOak,1,{each("0", "", " ", "\u{200b}")}\n"))
    == "pantry,owed\nOak,1.000000\n"
}

test "any chilled balances read back" (balances: List<(i32, i32)>) {
  var ledger = Ledger()
  for j, (owed, chilled) in balances {
    ledger.open_account(Name("{j}"))
    ledger.credit(:overall, Name("{j}"), owed)
    ledger.credit(:chilled, Name("{j}"), chilled)
  }

  expect read(write(ledger)) == ledger
}

test "a bad or repeated owed_chilled is refused" {
  message = "owed_chilled must be {expected_balance}, not \"lots\""
  expect read("pantry,owed,owed_chilled\nOak,0,lots\n") fails Mistake { line: 2, message }
  expect read("pantry,owed,owed_chilled,OWED CHILLED\n") fails Mistake {
    line: 1,
    message: "there's more than one column called owed_chilled",
  }
}

// Item balances

test "item columns keep their order, and one that's all zeros is dropped" {
  ledger = read("""
    DRY:Tea,pantry,dry: Oats,owed,phone,Chilled : Milk,dry: Milk
    .5,Oak,0,0,555,,1E-06
    ,Elm, ,0,,-2,
    """)
  expect write(ledger) == """
    pantry,owed,dry: Tea,chilled: Milk,dry: Milk
    Oak,0.000000,0.500000,0.000000,0.000001
    "Elm","0.000000","0.000000","-2.000000","0.000000"

    """
}

test "a heading that isn't a storage, a colon and a name is ignored, as it always was" {
  other = each("dry", "dry:", "dry: \u{200b}", "frozen: Peas", "dry goods: Rice", ": Rice", "")
  expect read("pantry,owed,{other},{other}\nOak,0.5,lots,\n") == ledger_of([("Oak", 500_000)])
}

test "items are told apart just as they are in the cases" {
  ledger = read("pantry,owed,dry: a b,dry: a_b,chilled: a b,dry: dry: a b\nOak,0,1,2,3,4\n")
  expect ledger.columns.size == 4 and ledger.owed_of(dry("A_B"), "oak") == 2_000_000

  // That holds even in a ledger with no rows.
  again = each("dry: Ben's rice", " DRY:BEN’S\u{a0} RICE\u{200b}")
  expect read("\npantry,owed,dry: Ben's rice,{again}\n") fails Mistake { line: 2, .. }
}

test "awkward items and the largest balances read back" {
  name = each(
    "Café",
    "007",
    "'007",
    "a: b",
    ":",
    "a\nb",
    "\"q\"",
    "=x",
    "a,=b",
    "a,'=b",
    "a; -b",
    "Total",
  )
  expect_item_reads_back(name, each(1, -999_999_999_999_999_999, 1_000_000_000_000_000_000))
}

test "any item reads back" (name: Text, owed: i32) {
  if not is_blank(name) and owed != 0 { expect_item_reads_back(name, owed) }
}

// Ledgers that an earlier version saved

test "a name that looks like a ditto mark still opens" {
  expect read("pantry,owed\n\",10,0\nAsh\",0.5\n") == ledger_of([(",10,0\nAsh", 500_000)])
}

test "any ledger that the first version could save opens with every balance, as does the next" (
  rows: List<(Invisible, Gap?, Text?, Invisible, i32)>,
) {
  // It took any name that wasn't all spaces, and told names apart by `name_key`.
  var writer = csv.Writer.for_people(',', [:words]), keys = Set<Text>(), owed = Map<Text, Int>()
  writer.write_row(["pantry", "owed"])
  for (start, gap, words, end, balance) in rows {
    typed = "{start.text}{gap?.text else ""}{words else ""}{end.text}"
    name = unicode.trim(typed)
    if name.is_empty() or not keys.add(unicode.name_key(name)) { continue }
    writer.write_row([name, Millionths.units(balance).text()])
    owed.get_or_insert(key_of(name), 0) += balance
  }

  ledger = read("\u{feff}{writer.take_text()}")
  expect ledger.accounts.size == owed.size and owed.all((key, sum) => ledger.owed(key) == sum)
  expect read(write(ledger)) == ledger
}

// Rows that are added together

test "two accounts that an earlier version kept for one pantry become one" {
  expect read("pantry,owed\nOak\u{a0}St,0.5\nElm,-0.25\nOak St,-0.25\n")
    == ledger_of([("Oak St", 250_000), ("Elm", -250_000)])
}

// A straight apostrophe at the start of a name is also the mark that the ledger's writer adds.
test "a ledger with any styles of apostrophe in it keeps the whole balance" (
  rows: List<(Apostrophe, Apostrophe, i32)>,
  listed: Apostrophe,
) {
  for (start, end) in [("O", "s"), ("", "s"), ("", ""), ("", "=x")] {
    // An earlier version kept an account for each spelling, and saved them all.
    var saved = Map<Text, Int>()
    for (first, second, owed) in rows {
      saved.get_or_insert("{start}{first.text}7{second.text}{end}", 0) += owed
    }

    var writer = csv.Writer.for_people(',', [:words])
    writer.write_row(["pantry", "owed"])
    for name, owed in saved { writer.write_row([name, Millionths.units(owed).text()]) }

    ledger = read(writer.take_text())
    key = Name("{start}{listed.text}7{listed.text}{end}").key
    expect ledger.owed(key) == saved.values().sum() and ledger.accounts.size == min(rows.size, 1)
    expect read(write(ledger)) == ledger
  }
}

test "a ledger opens even if one pantry's rows add up to more than a balance can hold" {
  rows = List.filled_by(10, n => "{styled_name(n)},1000000000000\n")
  ledger = read("pantry,owed\n{rows.join("")}")
  expect ledger.accounts.values().sum(account => i128(account.owed)) == 10_000_000_000_000_000_000
}

test "no balance is lost, however large the rows that are added together" (trillions: [Sign; 27]) {
  for run in 0..=27 {
    // A run of rows with one sign takes the sum as far from 0 as it can go.
    balances = List.filled_by(27, n => trillions[if n < run { 0 } else { n }] * sheet.largest)
    rows = List.filled_by(27, n => "{styled_name(n)},{balances[n]}\n")
    ledger = read("pantry,owed\n{rows.join("")}")
    total = ledger.accounts.values().sum(account => i128(account.owed))
    expect total == i128(balances.sum()) * 1_000_000

    // They're one account unless the sum ever passes nine trillion.
    sums = List.filled_by(27, n => balances[..n + 1].sum())
    expect (ledger.accounts.size == 1) == sums.all(sum => sum.abs() <= 9 * sheet.largest)
  }
}

test "rows that are added together have their chilled balances added too, and none is lost" {
  ledger = read("pantry,owed,owed_chilled\nAnne's,1,0.25\nAnne’s,2,0.5\nAnne‘s,0,\n")
  expect ledger.accounts.size == 1 and ledger.owed_chilled("anne's") == 750_000

  rows = List.filled_by(12, n => "{styled_name(n)},1,{sheet.largest}\n")
  large = read("pantry,owed,owed_chilled\n{rows.join("")}")
  expect large.owed(key_of(styled_name(0))) == 12_000_000
  expect large.accounts.values().sum(account => i128(account.owed_chilled))
    == 12_000_000_000_000_000_000
}

test "rows that are added together have their item balances added too" {
  ledger = read("pantry,owed,dry: Rice,dry: Tea\nAnne's,1,0.25,\nAnne’s,2,0.5,-1\n")
  expect write(ledger) == write(read("pantry,owed,dry: Rice,dry: Tea\nAnne’s,3,0.75,-1\n"))
}

test "item balances that are too large to add aren't lost, and leave the overall one alone" {
  rows = List.filled_by(12, n => "{styled_name(n)},1,{sheet.largest}\n")
  ledger = read("pantry,owed,dry: Rice\n{rows.join("")}")
  expect ledger.owed(key_of(styled_name(0))) == 12_000_000
  expect ledger.accounts.keys().sum(key => i128(ledger.owed_of(dry("Rice"), key)))
    == 12_000_000_000_000_000_000
}
