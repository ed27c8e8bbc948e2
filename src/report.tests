import ./inputs
import ./ledger_file

fn report_of(
  case_rows: Str,
  pantry_rows: Str,
  ledger_rows: Str = "",
  by_item: Bool = false,
) -> Text {
  stock = inputs.read_stock("item,cases,chilled\n{case_rows}")
  pantries = inputs.read_pantries("pantry,need,fridge_space\n{pantry_rows}")
  ledger = ledger_file.read("pantry,owed\n{ledger_rows}")
  write(
    stock,
    pantries,
    ledger,
    week.plan(stock, pantries, ledger),
    is_first_week: false,
    by_item: by_item,
  )
}

// Reports a first week with these shared cases, and these gifts for the first pantry.
fn report_with_gifts(case_rows: Str, pantry_rows: Str, given: [(Text, Size, Storage)]) -> Text {
  pantries = inputs.read_pantries("pantry,need,fridge_space\n{pantry_rows}")
  var stock = inputs.read_stock("item,cases,chilled\n{case_rows}")
  for (item, count, storage) in given {
    stock.gifts.push(Gift {
      item: Name(item),
      storage,
      cases: count,
      pantry: pantries[0].name,
      line: 2,
    })
  }

  plan = week.plan(stock, pantries, Ledger())
  write(stock, pantries, Ledger(), plan, is_first_week: true, by_item: false)
}

test "a week with more milk than refrigerator space" {
  report =
    report_of("Milk,9,yes\nRice,5,no", "Oak,30,2\nElm,10,4\nAsh,0,9", "Oak,-0.3\nElm,0.3\nAsh,0")
  expect report == """
    Oak: 5 cases
         2  Milk (chilled)
         3  Rice

    Elm: 6 cases
         4  Milk (chilled)
         2  Rice

    Ash: 0 cases

    UNPLACED (no refrigerator space): 3 cases
         3  Milk (chilled)

                  Fridge  Chilled  Chilled    Dry   Dry    Owed   Owed
    Pantry  Need   space    share     sent  share  sent  before    now
    Oak       30       2     2.00        2   3.75     3   -0.30   0.45
    Elm       10       4     4.00        4   1.25     2    0.30  -0.45
    Ash        0       9     0.00        0   0.00     0    0.00   0.00

    14 cases donated: 11 sent, 3 unplaced.

    """
}

test "a week with no pantries" {
  expect report_of("Rice,1,no", "")
    == "UNPLACED (no pantry has a need): 1 case\n     1  Rice\n\n1 case donated: 0 sent, 1 unplaced.\n"
}

test "a name can't add a line or control the terminal" {
  report = report_of("\"Rice\n9 Tea\",1,no", "Oak\u{1b}[2J,1,0", by_item: each(false, true))
  expect not report.contains("\u{1b}") and not report.contains("\n9")
}

test "a misspelled pantry shows up as one that's new and one that's away" {
  report = report_of("", "Oak,1,0\nElm St,1,0", "Oak,-0.25\nElm,0.25\nClosed,0")
  expect report.ends_with("""
    0 unplaced.

    Note: Elm St is new to the ledger, and starts at 0.
    Note: Elm isn't listed this week, and keeps its balance of 0.25.

    """)
}

test "a ledger that doesn't balance is pointed out" {
  expect report_of("", "Oak,1,0", "Oak,0.25")
    .ends_with("\nNote: The ledger's balances don't add up to 0, so it has been edited.\n")
}

test "with no pantries, an item's section is only its heading" {
  expect report_of("Rice,1,no\nTea,0,no\nMilk,2,yes", "", by_item: true)
    .ends_with("3 unplaced.\n\nMilk (chilled): 2 cases, 2 unplaced\n\nRice: 1 case, 1 unplaced\n")
}

test "the items come after the notes, and have a row for a pantry that's closed" {
  (case_rows, pantry_rows) = ("Rice,1,no", "Corner Shelf,1,0\nAsh,0,0")
  expect report_of(case_rows, pantry_rows, by_item: true) == report_of(case_rows, pantry_rows) + """

    Rice: 1 case
    Pantry        Part  Sent  Owed before  Owed now
    Corner Shelf  1.00     1         0.00      0.00
    Ash           0.00     0         0.00      0.00

    """
}

test "gifts end their pantry's list, and those that don't fit end the unplaced one" {
  report = report_with_gifts("Juice,3,yes\nRice,2,no", "Elm,1,3\nOak,1,2", [
    ("Soup", 5, :dry),
    ("Tea", 0, :dry),
    ("Milk", 2, :chilled),
    ("Eggs", 3, :chilled),
    ("Cream", 1, :chilled),
  ])
  expect report == """
    Elm: 9 cases
         1  Rice
         2  Milk (chilled, reserved)
         1  Eggs (chilled, reserved)
         5  Soup (reserved)

    Oak: 3 cases
         2  Juice (chilled)
         1  Rice

    UNPLACED (no refrigerator space): 4 cases
         1  Juice (chilled)
         2  Eggs (chilled, reserved for Elm)
         1  Cream (chilled, reserved for Elm)

                  Fridge  Chilled  Chilled    Dry   Dry    Owed  Owed
    Pantry  Need   space    share     sent  share  sent  before   now
    Elm        1       3     0.00        0   1.00     1    0.00  0.00
    Oak        1       2     2.00        2   1.00     1    0.00  0.00

    16 cases donated: 12 sent, 4 unplaced.

    """
}

test "a name on a gift's line can't add a line or control the terminal" {
  report = report_with_gifts("", "Oak\u{1b}[2J,1,1", [("Milk\n9 Tea", 2, :chilled)])
  expect not report.contains("\u{1b}") and not report.contains("\n9")
}
