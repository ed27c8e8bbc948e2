fn ledger_of(balances: [(Text, Int)]) -> Ledger {
  var ledger = Ledger()
  for (pantry, owed) in balances { ledger.credit(Name(pantry), owed) }
  ledger
}

test "the layout of the file" {
  ledger = ledger_of([("Oak, East", 250_000), ("Elm", -1_250_001), ("=Ash", 0)])

  // The writer quotes a row that has a sign in it, so that no spreadsheet finds a formula there.
  text = """
    pantry,owed
    "Oak, East",0.250000
    "Elm","-1.250001"
    "'=Ash","0.000000"

    """
  expect write(ledger) == text
  expect read(text) == ledger
}

test "a ledger that a spreadsheet has saved again" {
  expect read("Pantry,Owed\r\nOak,.25\r\nElm,1E-06\r\nAsh,0\r\n")
    == ledger_of([("Oak", 250_000), ("Elm", 1), ("Ash", 0)])
}

test "two accounts that an earlier version kept for one pantry become one" {
  expect read("pantry,owed\nOak\u{a0}St,0.5\nElm,-0.25\nOak St,-0.25\n")
    == ledger_of([("Oak St", 250_000), ("Elm", -250_000)])
}

test "awkward names read back" {
  name =
    each("Café", "007", "'007", "'tis", "'=x", "''", "a\nb", "\"q\"", "-1", "a,=b", "true", "@")
  ledger = ledger_of([(name, 1)])
  expect read(write(ledger)) == ledger
}

test "any ledger reads back" (balances: List<(Text, i32)>) {
  named = balances.filter(((pantry, _)) => not Name(pantry).key.is_empty())
  ledger = ledger_of(named.map(((pantry, owed)) => (pantry, Int(owed))))
  expect read(write(ledger)) == ledger
}

test "a balance of up to a trillion reads back, and a larger one is refused" {
  sign = each(1, -1)
  most = 1_000_000_000_000_000_000
  ledger = ledger_of([("Oak", sign * (most - each(0, 1)))])
  expect read(write(ledger)) == ledger
  expect read(write(ledger_of([("Oak", sign * (most + 1))]))) fails Mistake { line: 2, .. }
}

test "a damaged ledger is refused" {
  expect read(each("", "pantry,need,fridge_space\nOak,1,1\n")) fails Mistake { line: 1, .. }
  row = each("oak,0.5", ",0.5", "Elm", "Elm,", "Elm,half", "Elm,0.1234567", "Elm,-2e12", "Elm,0,5")
  expect read("pantry,owed\nOak,0.5\n{row}\n") fails Mistake { line: 3, .. }
}

test "a name that looks like a ditto mark still opens" {
  expect read("pantry,owed\n\",10,0\nAsh\",0.5\n") == ledger_of([(",10,0\nAsh", 500_000)])
}

// The same name for each n, in one of its 27 styles.
fn styled_name(n: Size) -> Text {
  marks = ["'", "‘", "’"]
  "O{marks[n % 3]}Dea{marks[n / 3 % 3]}s Kids{marks[n / 9 % 3]}"
}

test "a ledger opens even if one pantry's rows add up to more than a balance can hold" {
  rows = List.filled_by(10, n => "{styled_name(n)},1000000000000\n")
  ledger = read("pantry,owed\n{rows.join("")}")
  expect ledger.accounts.values().sum(account => i128(account.owed)) == 10_000_000_000_000_000_000
}

type Sign = Int where -1 <= it <= 1

test "no balance is lost, however large the rows that are added together" (trillions: [Sign; 27]) {
  for run in 0..=27 {
    // A run of rows with one sign takes the sum as far from 0 as it can go.
    balances = List.filled_by(27, n => trillions[if n < run { 0 } else { n }] * sheet.largest)
    rows = List.filled_by(27, n => "{styled_name(n)},{balances[n]}\n")
    ledger = read("pantry,owed\n{rows.join("")}")
    total = ledger.accounts.values().sum(account => i128(account.owed))
    expect total == i128(balances.sum()) * 1_000_000

    // They're one account unless the sum ever passes nine trillion.
    sums = List.filled_by(27, n => balances[..n + 1].sum())
    expect (ledger.accounts.size == 1) == sums.all(sum => sum.abs() <= 9 * sheet.largest)
  }
}
