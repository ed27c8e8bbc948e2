// Which items each pantry is sent, the ledger's columns for them, and --by-item.
import server/scenarios { read_file, run_command, write_file }
import /src/main { expect_report, failure, with_tool }

test "the rounding of each item is saved, and made up for the next week" with scenarios {
  cases = "item,cases,chilled\nFormula,1,no\nRice,9,no\n"
  pantries = "pantry,need,fridge_space\nOak,20,0\nElm,20,0\n"
  with_tool(cases, pantries, () => {
    expect_report(
      "--first-week --out week1",
      """
        Oak: 5 cases
             1  Formula
             4  Rice

        Elm: 5 cases
             5  Rice

                      Fridge  Chilled  Chilled    Dry   Dry    Owed  Owed
        Pantry  Need   space    share     sent  share  sent  before   now
        Oak       20       0     0.00        0   5.00     5    0.00  0.00
        Elm       20       0     0.00        0   5.00     5    0.00  0.00

        10 cases donated: 10 sent, 0 unplaced.

        """,
    )
    expect read_file("week1") == """
      pantry,owed,dry: Formula,dry: Rice
      "Oak","0.000000","-0.500000","0.500000"
      "Elm","0.000000","0.500000","-0.500000"

      """
    expect_report(
      "--ledger week1 --out week2 --by-item",
      """
        Oak: 5 cases
             5  Rice

        Elm: 5 cases
             1  Formula
             4  Rice

                      Fridge  Chilled  Chilled    Dry   Dry    Owed  Owed
        Pantry  Need   space    share     sent  share  sent  before   now
        Oak       20       0     0.00        0   5.00     5    0.00  0.00
        Elm       20       0     0.00        0   5.00     5    0.00  0.00

        10 cases donated: 10 sent, 0 unplaced.

        Formula: 1 case
        Pantry  Part  Sent  Owed before  Owed now
        Oak     0.50     0        -0.50      0.00
        Elm     0.50     1         0.50      0.00

        Rice: 9 cases
        Pantry  Part  Sent  Owed before  Owed now
        Oak     4.50     5         0.50      0.00
        Elm     4.50     4        -0.50      0.00

        """,
    )
    expect read_file("week2") == "pantry,owed\nOak,0.000000\nElm,0.000000\n"
  })
}

test "a whole part is sent exactly, and a tie goes to the first pantry and item" with scenarios {
  cases = "item,cases,chilled\nRice,2,no\nBeans,2,no\nFormula,4,no\n"
  pantries = "pantry,need,fridge_space\nOak,60,0\nElm,40,0\nAsh,50,0\n"
  last = "pantry,owed,phone\nOak,0,555-0100\nElm,0,\nAsh,0,ask Oak\n"
  with_tool(cases, pantries, last, () => {
    expect_report(
      "--ledger last --out next --by-item",
      """
        Oak: 3 cases
             1  Rice
             1  Beans
             1  Formula

        Elm: 2 cases
             1  Rice
             1  Formula

        Ash: 3 cases
             1  Beans
             2  Formula

                      Fridge  Chilled  Chilled    Dry   Dry    Owed   Owed
        Pantry  Need   space    share     sent  share  sent  before    now
        Oak       60       0     0.00        0   3.20     3    0.00   0.20
        Elm       40       0     0.00        0   2.13     2    0.00   0.13
        Ash       50       0     0.00        0   2.67     3    0.00  -0.33

        8 cases donated: 8 sent, 0 unplaced.

        Rice: 2 cases
        Pantry  Part  Sent  Owed before  Owed now
        Oak     0.75     1         0.00     -0.25
        Elm     0.50     1         0.00     -0.50
        Ash     0.75     0         0.00      0.75

        Beans: 2 cases
        Pantry  Part  Sent  Owed before  Owed now
        Oak     0.75     1         0.00     -0.25
        Elm     0.50     0         0.00      0.50
        Ash     0.75     1         0.00     -0.25

        Formula: 4 cases
        Pantry  Part  Sent  Owed before  Owed now
        Oak     1.50     1         0.00      0.50
        Elm     1.00     1         0.00      0.00
        Ash     1.50     2         0.00     -0.50

        """,
    )
  })
}

test "the leftovers go where they're most owed in all, not one at a time" with scenarios {
  cases = "item,cases,chilled\nFormula,1,no\nDiapers,1,no\nRice,1,no\n"
  pantries = "pantry,need,fridge_space\nOak,10,0\nElm,10,0\nAsh,10,0\n"
  last = "pantry,owed,dry: Rice,DRY: formula,dry: Diapers\nOak,0,-1.1,0.6,0.5\nElm,0,0.1,0.5,-0.6\nAsh,0,1,-1.1,0.1\n"
  with_tool(cases, pantries, last, () => {
    expect_report(
      "--ledger last --out next --by-item",
      """
        Oak: 1 case
             1  Diapers

        Elm: 1 case
             1  Formula

        Ash: 1 case
             1  Rice

                      Fridge  Chilled  Chilled    Dry   Dry    Owed  Owed
        Pantry  Need   space    share     sent  share  sent  before   now
        Oak       10       0     0.00        0   1.00     1    0.00  0.00
        Elm       10       0     0.00        0   1.00     1    0.00  0.00
        Ash       10       0     0.00        0   1.00     1    0.00  0.00

        3 cases donated: 3 sent, 0 unplaced.

        Formula: 1 case
        Pantry  Part  Sent  Owed before  Owed now
        Oak     0.33     0         0.60      0.93
        Elm     0.33     1         0.50     -0.17
        Ash     0.33     0        -1.10     -0.77

        Diapers: 1 case
        Pantry  Part  Sent  Owed before  Owed now
        Oak     0.33     1         0.50     -0.17
        Elm     0.33     0        -0.60     -0.27
        Ash     0.33     0         0.10      0.43

        Rice: 1 case
        Pantry  Part  Sent  Owed before  Owed now
        Oak     0.33     0        -1.10     -0.77
        Elm     0.33     0         0.10      0.43
        Ash     0.33     1         1.00      0.33

        """,
    )
  })
}

test "unplaced cases have parts, and balances wait for pantries and items" with scenarios {
  cases = "item,cases,chilled\nMilk,2,no\nEggs,1,yes\nMilk,4,yes\nYogurt,0,yes\n"
  pantries = "pantry,need,fridge_space\nOak,10,2\nElm,10,1\n"
  last = "pantry,owed,chilled: Milk,chilled: Eggs,dry: Formula,dry: Milk\nOak,0,0.4,-0.4,-0.75,0.75\nElm,0,-0.4,0.4,,\nAsh,0,,,0.75,-0.75\n"
  with_tool(cases, pantries, last, () => {
    expect_report(
      "--ledger last --out week1 --by-item",
      """
        Oak: 3 cases
             2  Milk (chilled)
             1  Milk

        Elm: 2 cases
             1  Eggs (chilled)
             1  Milk

        UNPLACED (no refrigerator space): 2 cases
             2  Milk (chilled)

                      Fridge  Chilled  Chilled    Dry   Dry    Owed  Owed
        Pantry  Need   space    share     sent  share  sent  before   now
        Oak       10       2     2.00        2   1.00     1    0.00  0.00
        Elm       10       1     1.00        1   1.00     1    0.00  0.00

        7 cases donated: 5 sent, 2 unplaced.

        Eggs (chilled): 1 case
        Pantry  Part  Sent  Owed before  Owed now
        Oak     0.40     0        -0.40      0.00
        Elm     0.20     1         0.40     -0.40

        Milk (chilled): 4 cases, 2 unplaced
        Pantry  Part  Sent  Owed before  Owed now
        Oak     1.60     2         0.40      0.00
        Elm     0.80     0        -0.40      0.40

        Milk: 2 cases
        Pantry  Part  Sent  Owed before  Owed now
        Oak     1.00     1         0.75      0.75
        Elm     1.00     1         0.00      0.00

        """,
    )

    write_file("cases", "item,cases,chilled\nFormula,1,no\nMilk,1,no\n")
    write_file("pantries", "pantry,need,fridge_space\nOak,10,2\nAsh,10,0\n")
    expect_report(
      "--ledger week1 --out week2 --by-item",
      """
        Oak: 1 case
             1  Milk

        Ash: 1 case
             1  Formula

                      Fridge  Chilled  Chilled    Dry   Dry    Owed  Owed
        Pantry  Need   space    share     sent  share  sent  before   now
        Oak       10       2     0.00        0   1.00     1    0.00  0.00
        Ash       10       0     0.00        0   1.00     1    0.00  0.00

        2 cases donated: 2 sent, 0 unplaced.

        Formula: 1 case
        Pantry  Part  Sent  Owed before  Owed now
        Oak     0.50     0        -0.75     -0.25
        Ash     0.50     1         0.75      0.25

        Milk: 1 case
        Pantry  Part  Sent  Owed before  Owed now
        Oak     0.50     1         0.75      0.25
        Ash     0.50     0        -0.75     -0.25

        """,
    )
  })
}

test "if no pantry has a need, every item is unplaced" with scenarios {
  cases = "item,cases,chilled\nRice,3,no\nMilk,1,yes\n"
  pantries = "pantry,need,fridge_space\nOak,0,9\n"
  with_tool(cases, pantries, () => {
    expect_report(
      "--first-week --out next --by-item",
      """
        Oak: 0 cases

        UNPLACED (no pantry has a need): 4 cases
             1  Milk (chilled)
             3  Rice

                      Fridge  Chilled  Chilled    Dry   Dry    Owed  Owed
        Pantry  Need   space    share     sent  share  sent  before   now
        Oak        0       9     0.00        0   0.00     0    0.00  0.00

        4 cases donated: 0 sent, 4 unplaced.

        Milk (chilled): 1 case, 1 unplaced
        Pantry  Part  Sent  Owed before  Owed now
        Oak     0.00     0         0.00      0.00

        Rice: 3 cases, 3 unplaced
        Pantry  Part  Sent  Owed before  Owed now
        Oak     0.00     0         0.00      0.00

        """,
    )
  })
}

// The ledger's columns

test "columns keep their order, and new ones follow in packing-list order" with scenarios {
  cases = "item,cases,chilled\nTea,1,no\nRice,1,no\nMilk,1,yes\nEggs,1,yes\n"
  pantries = "pantry,need,fridge_space\nOak,1,9\nElm,1,9\n"
  last = "pantry,owed,DRY: rice,dry: Oats,dry: Jam\nAsh,0,,,1\n"
  with_tool(cases, pantries, last, () => {
    expect run_command("cases pantries --ledger last --out next").exit_code == 0
    expect read_file("next") is some(saved)
      and saved.starts_with("pantry,owed,dry: Rice,dry: Jam,chilled: Milk,chilled: Eggs,dry: Tea\n")
  })
}

test "a bad number or a repeated column for an item is refused" with scenarios {
  cases = "item,cases,chilled\nFormula,1,no\nRice,9,no\n"
  pantries = "pantry,need,fridge_space\nOak,20,0\nElm,20,0\n"
  last = "pantry,owed,dry: Rice\nOak,0,lots\nElm,0,\n"
  with_tool(cases, pantries, last, () => {
    expected = "a number of cases within a trillion of 0, with at most 6 decimal places"
    expect run_command("cases pantries --ledger last --out next")
      == failure(1, "last, line 2: dry: Rice must be {expected}, not \"lots\"")
    write_file(
      "last",
      "pantry,owed,dry: Ben's rice,dry: BEN’S RICE\nOak,0,0.5,0.25\nElm,0,-0.5,-0.25\n",
    )
    expect run_command("cases pantries --ledger last --out next")
      == failure(1, "last, line 1: there's more than one column called dry: BEN’S RICE")
    expect read_file("next") is none
  })
}
