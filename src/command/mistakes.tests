// Which cases and pantries are refused, and which only look like mistakes.
import server/scenarios { read_file, run_command, write_file }
import /src/main { expect_mistake, expect_report, failure, pantries_csv, with_tool }

const ditto_message = "this looks like a ditto mark (\"); type the value in its place"

const totals_advice = "looks like a totals row; delete the row or rename it"

test "a mistake is reported with its file and line, and nothing is saved" with scenarios {
  cases = "item,cases,chilled\nRice,1,no\nMilk,2,maybe\n"
  with_tool(cases, () => {
    expect run_command("cases pantries --first-week --out next")
      == failure(1, "cases, line 3: chilled must be yes or no, not \"maybe\"")
    write_file("cases", [0xff])
    expect run_command("cases pantries --first-week --out next").stderr.contains("CSV UTF-8")
    expect read_file("next") is none
  })
}

// Pantries that are listed twice

// A name that's pasted from an e-mail or a web page often has such a character in it.
test "a pantry that's listed twice isn't sent two refrigerators' worth" with scenarios {
  again = each("Oak\u{a0}St", "Oak  St", "Oak St\u{200b}")
  cases = "item,cases,chilled\nMilk,4,yes\n"
  pantries = "pantry,need,fridge_space\nOak St,1,2\n{again},1,2\n"
  with_tool(cases, pantries, () => {
    result = run_command("cases pantries --first-week --out next")
    expect result.stdout == "" and result.exit_code == 1
    expect result.stderr.contains("pantries, line 3: ") and result.stderr.contains("listed twice")
  })
}

test "a pantry isn't sent two shares for two styles of apostrophe" with scenarios {
  cases = "item,cases,chilled\nRice,10,no\nMilk,4,yes\n"
  pantries = "pantry,need,fridge_space\nSt. Anne's,30,2\nSt. Anne’s,30,2\n"
  expect_mistake(cases, pantries, "pantries, line 3: St. Anne’s is listed twice")
}

// Ditto marks

test "ditto marks don't swallow a row of the cases" with scenarios {
  cases = "item,cases,chilled,donor\nRice,10,no,Acme\nBeans,6,no,\"\nPasta,20,no,\"\n"
  expect_mistake(cases, pantries_csv, "cases, line 3: {ditto_message}")
}

test "ditto marks don't give one pantry another's refrigerator" with scenarios {
  cases = "item,cases,chilled\nRice,10,no\nMilk,4,yes\n"
  pantries = "pantry,day,need,fridge_space\nOak,Monday,30,2\nElm,\",10,0\nAsh,\",50,9\n"
  expect_mistake(cases, pantries, "pantries, line 3: {ditto_message}")
}

test "a ditto mark that a spreadsheet saved isn't handed out as an item" with scenarios {
  cases = "item,cases,chilled\nRice,6,no\n\"\"\"\",4,no\nBeans,3,no\n\"\"\"\",5,no\n"
  pantries = "pantry,need,fridge_space\nOak,2,9\nElm,1,9\n"
  expect_mistake(cases, pantries, "cases, line 3: {ditto_message}")
}

test "a ditto mark that a spreadsheet saved doesn't give a pantry a second share" with scenarios {
  pantries = "pantry,need,fridge_space\nOak,2,1\n\"\"\"\",2,1\n"
  expect_mistake("item,cases,chilled\nMilk,2,yes\n", pantries, "pantries, line 3: {ditto_message}")
}

test "inch marks, dittos in unused columns and a ledger's ditto are accepted" with scenarios {
  cases = "item,cases,chilled,Preservatives,donor\n\"12\"\" pizza\",3,no,yes,Acme\nRice,6,no,no,\"\"\"\"\n"
  pantries = "pantry,need,fridge_space\nOak,2,9\nElm,1,9\n"
  last = "pantry,owed\nOak,-0.25\nElm,0\n”,0.25\n"
  with_tool(cases, pantries, last, () => {
    expect_report(
      "--ledger last --out next",
      """
        Oak: 6 cases
             2  12" pizza
             4  Rice

        Elm: 3 cases
             1  12" pizza
             2  Rice

                      Fridge  Chilled  Chilled    Dry   Dry    Owed   Owed
        Pantry  Need   space    share     sent  share  sent  before    now
        Oak        2       9     0.00        0   6.00     6   -0.25  -0.25
        Elm        1       9     0.00        0   3.00     3    0.00   0.00

        9 cases donated: 9 sent, 0 unplaced.

        Note: ” isn't listed this week, and keeps its balance of 0.25.

        """,
    )
  })
}

// Totals rows

test "a totals row among the pantries isn't sent food" with scenarios {
  cases = "item,cases,chilled\nRice,10,no\nMilk,4,yes\n"
  pantries = "pantry,need,fridge_space\nOak,30,2\nElm,10,2\nTotal,40,4\n"
  expect_mistake(cases, pantries, "pantries, line 4: \"Total\" {totals_advice}")
}

test "a totals row among the cases isn't handed out" with scenarios {
  cases = "item,cases,chilled\nRice,10,no\nBeans,6,no\nGRAND TOTAL:,16,no\n"
  expect_mistake(cases, pantries_csv, "cases, line 4: \"GRAND TOTAL:\" {totals_advice}")
}

test "longer names, addresses and notes are planned as usual" with scenarios {
  cases = "item,cases,chilled,note\nTotal cereal,8,no,\"Dock 2,\nafter ten\n\"\n"
  pantries = "pantry,address,need,fridge_space\nTotal Care,\"12 Oak St\nRear door\",30,2\nElm,\"\"\"\",10,2\n"
  with_tool(cases, pantries, () => {
    expect_report(
      "--first-week --out next",
      """
        Total Care: 6 cases
             6  Total cereal

        Elm: 2 cases
             2  Total cereal

                          Fridge  Chilled  Chilled    Dry   Dry    Owed  Owed
        Pantry      Need   space    share     sent  share  sent  before   now
        Total Care    30       2     0.00        0   6.00     6    0.00  0.00
        Elm           10       2     0.00        0   2.00     2    0.00  0.00

        8 cases donated: 8 sent, 0 unplaced.

        """,
    )
  })
}
