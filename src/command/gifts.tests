// Cases that a donor reserved for one pantry.
import server/scenarios { read_file, write_file }
import /src/main { expect_mistake, expect_report, with_tool }

test "reserved cases go to their pantry on top of its share" with scenarios {
  cases = "item,cases,chilled,reserved_for\nRice,6,no,\nRice,4,no,Elm\nMilk,1,yes,Elm\n"
  pantries = "pantry,need,fridge_space\nOak,2,20\nElm,1,20\n"
  with_tool(cases, pantries, () => {
    expect_report(
      "--first-week --out week1",
      """
        Oak: 4 cases
             4  Rice

        Elm: 7 cases
             2  Rice
             1  Milk (chilled, reserved)
             4  Rice (reserved)

                      Fridge  Chilled  Chilled    Dry   Dry    Owed  Owed
        Pantry  Need   space    share     sent  share  sent  before   now
        Oak        2      20     0.00        0   4.00     4    0.00  0.00
        Elm        1      20     0.00        0   2.00     2    0.00  0.00

        11 cases donated: 11 sent, 0 unplaced.

        """,
    )
  })
}

test "the ledger doesn't record reserved cases, nor does --by-item" with scenarios {
  cases = "item,cases,chilled,reserved_for\nRice,10,no,Elm\nRice,4,no,\nDiapers,1,no,Oak\n"
  pantries = "pantry,need,fridge_space\nOak,2,20\nElm,1,20\n"
  with_tool(cases, pantries, () => {
    expect_report(
      "--first-week --out week1",
      """
        Oak: 4 cases
             3  Rice
             1  Diapers (reserved)

        Elm: 11 cases
             1  Rice
            10  Rice (reserved)

                      Fridge  Chilled  Chilled    Dry   Dry    Owed   Owed
        Pantry  Need   space    share     sent  share  sent  before    now
        Oak        2      20     0.00        0   2.67     3    0.00  -0.33
        Elm        1      20     0.00        0   1.33     1    0.00   0.33

        15 cases donated: 15 sent, 0 unplaced.

        """,
    )
    expect read_file("week1") == "pantry,owed\n\"Oak\",\"-0.333333\"\nElm,0.333333\n"
    write_file(
      "cases",
      "item,cases,chilled,reserved_for\nRice,4,no,\nDiapers,1,no,\nRice,3,no,Oak\nSoup,2,no,Oak\n",
    )
    expect_report(
      "--ledger week1 --out week2 --by-item",
      """
        Oak: 8 cases
             2  Rice
             1  Diapers
             3  Rice (reserved)
             2  Soup (reserved)

        Elm: 2 cases
             2  Rice

                      Fridge  Chilled  Chilled    Dry   Dry    Owed  Owed
        Pantry  Need   space    share     sent  share  sent  before   now
        Oak        2      20     0.00        0   3.33     3   -0.33  0.00
        Elm        1      20     0.00        0   1.67     2    0.33  0.00

        10 cases donated: 10 sent, 0 unplaced.

        Rice: 4 cases
        Pantry  Part  Sent  Owed before  Owed now
        Oak     2.40     2         0.00      0.40
        Elm     1.60     2         0.00     -0.40

        Diapers: 1 case
        Pantry  Part  Sent  Owed before  Owed now
        Oak     0.60     1         0.00     -0.40
        Elm     0.40     0         0.00      0.40

        """,
    )
  })
}

test "reserved rows are added together, and have no say in the shared items" with scenarios {
  cases = "Reserved for,item,cases,chilled\n st mary’s ,RICE,1,no\n,Beans,2,no\n ,Rice,4,no\nElm,Tea,0,no\nSt Mary's,Milk,1,no\nST  MARY'S,Rice,2,no\nSt Mary's,Milk,2,yes\n,Milk,2,yes\nelm,rice,1,no\n"
  pantries = "pantry,need,fridge_space\nSt Mary's,1,30\nElm,1,30\n"
  with_tool(cases, pantries, () => {
    expect_report(
      "--first-week --out week1",
      """
        St Mary's: 10 cases
             1  Milk (chilled)
             1  Beans
             2  Rice
             2  Milk (chilled, reserved)
             3  RICE (reserved)
             1  Milk (reserved)

        Elm: 5 cases
             1  Milk (chilled)
             1  Beans
             2  Rice
             1  rice (reserved)

                         Fridge  Chilled  Chilled    Dry   Dry    Owed  Owed
        Pantry     Need   space    share     sent  share  sent  before   now
        St Mary's     1      30     1.00        1   3.00     3    0.00  0.00
        Elm           1      30     1.00        1   3.00     3    0.00  0.00

        15 cases donated: 15 sent, 0 unplaced.

        """,
    )
  })
}

test "a week may have nothing but reserved cases" with scenarios {
  cases = "item,cases,chilled,reserved_for\nSoup,1,no,Elm\n"
  pantries = "pantry,need,fridge_space\nOak,2,20\nElm,1,20\n"
  with_tool(cases, pantries, () => {
    expect_report(
      "--first-week --out week1 --by-item",
      """
        Oak: 0 cases

        Elm: 1 case
             1  Soup (reserved)

                      Fridge  Chilled  Chilled    Dry   Dry    Owed  Owed
        Pantry  Need   space    share     sent  share  sent  before   now
        Oak        2      20     0.00        0   0.00     0    0.00  0.00
        Elm        1      20     0.00        0   0.00     0    0.00  0.00

        1 case donated: 1 sent, 0 unplaced.

        """,
    )
  })
}

test "a pantry has no share of milk if a gift fills its refrigerator" with scenarios {
  cases = "item,cases,chilled,reserved_for\nMilk,1,yes,\nRice,1,no,\nEggs,1,yes,Elm\n"
  pantries = "pantry,need,fridge_space\nOak,70,9\nElm,30,1\n"
  with_tool(cases, pantries, () => {
    expect_report(
      "--first-week --out next",
      """
        Oak: 2 cases
             1  Milk (chilled)
             1  Rice

        Elm: 1 case
             1  Eggs (chilled, reserved)

                      Fridge  Chilled  Chilled    Dry   Dry    Owed   Owed
        Pantry  Need   space    share     sent  share  sent  before    now
        Oak       70       9     1.00        1   0.70     1    0.00  -0.30
        Elm       30       1     0.00        0   0.30     0    0.00   0.30

        3 cases donated: 3 sent, 0 unplaced.

        """,
    )
  })
}

test "gifts that a refrigerator can't hold end the unplaced list" with scenarios {
  cases = "item,cases,chilled,reserved_for\nJuice,4,yes,\nRice,3,no,\nSoup,2,no,Elm\nMilk,2,yes,Elm\nEggs,3,yes,Elm\n"
  pantries = "pantry,need,fridge_space\nOak,2,2\nElm,1,3\n"
  with_tool(cases, pantries, () => {
    expect_report(
      "--first-week --out next",
      """
        Oak: 4 cases
             2  Juice (chilled)
             2  Rice

        Elm: 6 cases
             1  Rice
             2  Milk (chilled, reserved)
             1  Eggs (chilled, reserved)
             2  Soup (reserved)

        UNPLACED (no refrigerator space): 4 cases
             2  Juice (chilled)
             2  Eggs (chilled, reserved for Elm)

                      Fridge  Chilled  Chilled    Dry   Dry    Owed  Owed
        Pantry  Need   space    share     sent  share  sent  before   now
        Oak        2       2     2.00        2   2.00     2    0.00  0.00
        Elm        1       3     0.00        0   1.00     1    0.00  0.00

        14 cases donated: 10 sent, 4 unplaced.

        """,
    )
  })
}

// Gifts that are refused

test "cases can't be reserved for a pantry that isn't listed, even 0 of them" with scenarios {
  expect_mistake(
    "item,cases,chilled,reserved_for\nRice,6,no,\nTea,0,no,Pine\n",
    "pantry,need,fridge_space\nOak,2,20\nElm,1,20\n",
    "cases, line 3: this is reserved for \"Pine\", which isn't among this week's pantries",
  )
}

test "cases can't be reserved for a pantry that's closed" with scenarios {
  expect_mistake(
    "item,cases,chilled,reserved_for\nRice,6,no,\nSoup,2,no,Birch\n",
    "pantry,need,fridge_space\nOak,2,20\nElm,1,20\nBirch,0,20\n",
    "cases, line 3: this is reserved for \"Birch\", which has a need of 0",
  )
}

test "a slip in the heading reserved_for doesn't give a gift away" with scenarios {
  heading = each("Reserved", "reserved-for", "Reserved-For")
  expect_mistake(
    "item,cases,chilled,{heading}\nRice,6,no,Elm\n",
    "pantry,need,fridge_space\nOak,2,9\nElm,1,9\n",
    "cases, line 1: the heading \"{heading}\" looks like reserved_for; call it reserved_for or rename it",
  )
}

test "a missing column is reported before a slip in the heading reserved_for" with scenarios {
  expect_mistake(
    "item,cases,Reserved\nRice,6,Elm\n",
    "pantry,need,fridge_space\nOak,2,9\nElm,1,9\n",
    "cases, line 1: there's no column called chilled; expected the headings item,cases,chilled",
  )
}
