// These tests run the real main on a simulated machine.
import server/scenarios {
  CommandResult, check_all_or_nothing, check_concurrent, read_file, run_command, start_command,
  write_file,
}

const cases_csv = "item,cases,chilled\nRice,1,no\n"
const pantries_csv = "pantry,need,fridge_space\nOak,3,0\nElm,1,0\n"
const last_csv = "pantry,owed\nOak,-0.5\nElm,0.5\n"

// Runs `scene` on a machine that has three files, called cases, pantries and last.
fn with_tool(
  cases: Str = cases_csv,
  pantries: Str = pantries_csv,
  last: Str = last_csv,
  scene: fn(),
) {
  files: [(Str, [u8])] = [("cases", cases), ("pantries", pantries), ("last", last)]
  scenarios.run(main, autostart: false, files: files, scene)
}

fn failure(exit_code: u8, message: Str) -> CommandResult {
  CommandResult { exit_code, stderr: "fair-share: {message}\n" }
}

// Runs a week on the cases and the pantries, and expects it to print just this plan.
fn expect_report(options: Str, stdout: Str) {
  expect run_command("cases pantries {options}") == CommandResult { exit_code: 0, stdout }
}

// Runs a first week, and expects it to stop at a mistake in a file, with nothing printed or saved.
fn expect_mistake(cases: Str, pantries: Str, message: Str) {
  with_tool(cases, pantries, () => {
    expect run_command("cases pantries --first-week --out next") == failure(1, message)
    expect read_file("next") is none
  })
}

test "each week's ledger goes into the next" with scenarios {
  with_tool(() => {
    expect run_command("cases pantries --first-week --out 1").stdout.starts_with("Oak: 1 case\n")
    expect read_file("1") == "pantry,owed\n\"Oak\",\"-0.250000\"\nElm,0.250000\n"
    expect run_command("cases pantries --ledger 1 --out 2").stdout.contains("Elm: 0 cases\n")
    expect run_command("cases pantries --ledger 2 --out 3").stdout.contains("Elm: 1 case\n")
    expect run_command("cases pantries --ledger 3 --out 4").stdout.contains("Elm: 0 cases\n")
    expect read_file("4") == "pantry,owed\nOak,0.000000\nElm,0.000000\n"
  })
}

test "a pantry that comes back, typed another way, is still owed" with scenarios {
  pantries = "pantry,need,fridge_space\nOak,1,0\n"
  with_tool(pantries: pantries, () => {
    expect run_command("cases pantries --ledger last --out 1").exit_code == 0
    write_file("pantries", "pantry,need,fridge_space\nAsh,1,0\n ELM ,1,0\n")
    expect run_command("cases pantries --ledger 1 --out 2").stdout.contains("ELM: 1 case\n")
    expect read_file("2") == "pantry,owed\n\"Oak\",\"-0.500000\"\nELM,0.000000\nAsh,0.500000\n"
  })
}

test "running a week again changes nothing" with scenarios {
  with_tool(() => {
    first = run_command("cases pantries --ledger last --out next")
    saved = read_file("next")
    expect first.exit_code == 0
    expect run_command("cases pantries --ledger last --out next") == first
    expect read_file("next") == saved
  })
}

test "an input is never overwritten" with scenarios {
  (out, contents) = each(("cases", cases_csv), ("pantries", pantries_csv), ("./last", last_csv))
  with_tool(() => {
    expect run_command("cases pantries --ledger last --out {out} --replace")
      == failure(2, "{out} is one of the inputs; give --out a new name")
    expect read_file(out.trim_prefix("./")) == contents
  })
}

test "another file is only overwritten on request" with scenarios {
  with_tool(() => {
    expect run_command("cases pantries --first-week --out last")
      == failure(2, "last already exists; give --out a new name, or add --replace")
    expect read_file("last") == last_csv
    expect run_command("cases pantries --first-week --out last --replace").exit_code == 0
    expect read_file("last") != last_csv
  })
}

test "a forgotten or missing ledger isn't taken for a first week" with scenarios {
  with_tool(() => {
    for options in ["", "--ledger last --first-week"] {
      result = run_command("cases pantries --out next {options}")
      expect result.exit_code == 2 and result.stderr.contains("either --ledger or --first-week")
    }

    expect run_command("cases pantries --ledger typo --out next")
      == failure(2, "typo: no such file or folder")
    expect read_file("next") is none
  })
}

test "a mistake is reported with its file and line, and nothing is saved" with scenarios {
  cases = "item,cases,chilled\nRice,1,no\nMilk,2,maybe\n"
  with_tool(cases, () => {
    expect run_command("cases pantries --first-week --out next")
      == failure(1, "cases, line 3: chilled must be yes or no, not \"maybe\"")
    write_file("cases", [0xff])
    expect run_command("cases pantries --first-week --out next").stderr.contains("CSV UTF-8")
    expect read_file("next") is none
  })
}

test "no plan is printed if its ledger can't be saved" with scenarios {
  with_tool(() => {
    expect run_command("cases pantries --first-week --out nowhere/next")
      == failure(3, "couldn't save the ledger: nowhere/next: no such file or folder")
  })
}

test "a plan that couldn't be printed is reported" with scenarios {
  with_tool(() => {
    process = start_command("cases pantries --first-week --out next")
    process.close_output()
    expect process.wait_for_exit(1m) == 3
  })
}

test "whatever fails, the new ledger is whole or isn't there" with scenarios {
  with_tool(() => check_all_or_nothing("cases pantries --ledger last --out next"))
}

table Concurrent | arguments: Str {
  first_week     | "cases pantries --first-week --out next"
  later_week     | "cases pantries --ledger last --out next"
  redo           | "cases pantries --first-week --out next --replace"
  following      | "cases pantries --ledger next --out after"
}

test "two commands at once act as if one ran after the other" (
  first: Concurrent,
  second: Concurrent,
) with scenarios {
  with_tool(() => check_concurrent(first.arguments, second.arguments))
}

// A name that's pasted from an e-mail or a web page often has such a character in it.
test "a pantry that's listed twice isn't sent two refrigerators' worth" with scenarios {
  again = each("Oak\u{a0}St", "Oak  St", "Oak St\u{200b}")
  cases = "item,cases,chilled\nMilk,4,yes\n"
  pantries = "pantry,need,fridge_space\nOak St,1,2\n{again},1,2\n"
  with_tool(cases, pantries, () => {
    result = run_command("cases pantries --first-week --out next")
    expect result.stdout == "" and result.exit_code == 1
    expect result.stderr.contains("pantries, line 3: ") and result.stderr.contains("listed twice")
  })
}

const ditto_message = "this looks like a ditto mark (\"); type the value in its place"

test "ditto marks don't swallow a row of the cases" with scenarios {
  cases = "item,cases,chilled,donor\nRice,10,no,Acme\nBeans,6,no,\"\nPasta,20,no,\"\n"
  expect_mistake(cases, pantries_csv, "cases, line 3: {ditto_message}")
}

test "ditto marks don't give one pantry another's refrigerator" with scenarios {
  cases = "item,cases,chilled\nRice,10,no\nMilk,4,yes\n"
  pantries = "pantry,day,need,fridge_space\nOak,Monday,30,2\nElm,\",10,0\nAsh,\",50,9\n"
  expect_mistake(cases, pantries, "pantries, line 3: {ditto_message}")
}

const totals_advice = "looks like a totals row; delete the row or rename it"

test "a totals row among the pantries isn't sent food" with scenarios {
  cases = "item,cases,chilled\nRice,10,no\nMilk,4,yes\n"
  pantries = "pantry,need,fridge_space\nOak,30,2\nElm,10,2\nTotal,40,4\n"
  expect_mistake(cases, pantries, "pantries, line 4: \"Total\" {totals_advice}")
}

test "a totals row among the cases isn't handed out" with scenarios {
  cases = "item,cases,chilled\nRice,10,no\nBeans,6,no\nGRAND TOTAL:,16,no\n"
  expect_mistake(cases, pantries_csv, "cases, line 4: \"GRAND TOTAL:\" {totals_advice}")
}

test "longer names, addresses and notes are planned as usual" with scenarios {
  cases = "item,cases,chilled,note\nTotal cereal,8,no,\"Dock 2,\nafter ten\n\"\n"
  pantries = "pantry,address,need,fridge_space\nTotal Care,\"12 Oak St\nRear door\",30,2\nElm,\"\"\"\",10,2\n"
  with_tool(cases, pantries, () => {
    expect_report(
      "--first-week --out next",
      """
        Total Care: 6 cases
             6  Total cereal

        Elm: 2 cases
             2  Total cereal

                          Fridge  Chilled  Chilled    Dry   Dry    Owed  Owed
        Pantry      Need   space    share     sent  share  sent  before   now
        Total Care    30       2     0.00        0   6.00     6    0.00  0.00
        Elm           10       2     0.00        0   2.00     2    0.00  0.00

        8 cases donated: 8 sent, 0 unplaced.

        """,
    )
  })
}

test "a ledger keeps the balance of a row called Total" with scenarios {
  last = "pantry,owed\nOak,-0.5\nTotal,0.5\nElm,0\n"
  with_tool(last: last, () => {
    expect run_command("cases pantries --ledger last --out next").exit_code == 0
    expect read_file("next") is some(saved) and saved.contains("\nTotal,0.500000\n")
  })
}

test "a pantry isn't sent two shares for two styles of apostrophe" with scenarios {
  cases = "item,cases,chilled\nRice,10,no\nMilk,4,yes\n"
  pantries = "pantry,need,fridge_space\nSt. Anne's,30,2\nSt. Anne’s,30,2\n"
  expect_mistake(cases, pantries, "pantries, line 3: St. Anne’s is listed twice")
}

test "a pantry gets all of its balance, whatever the style of its apostrophe" with scenarios {
  cases = "item,cases,chilled\nRice,5,no\n"
  pantries = "pantry,need,fridge_space\nElm,30,2\nSt. Anne’s,10,2\n"
  last = "pantry,owed\nSt. Anne's,0.15\nElm,-0.3\nSt. Anne’s,0.15\n"
  with_tool(cases, pantries, last, () => {
    expect_report(
      "--ledger last --out next",
      """
        Elm: 3 cases
             3  Rice

        St. Anne’s: 2 cases
             2  Rice

                          Fridge  Chilled  Chilled    Dry   Dry    Owed   Owed
        Pantry      Need   space    share     sent  share  sent  before    now
        Elm           30       2     0.00        0   3.75     3   -0.30   0.45
        St. Anne’s    10       2     0.00        0   1.25     2    0.30  -0.45

        5 cases donated: 5 sent, 0 unplaced.

        """,
    )
    expect read_file("next") == "\u{feff}pantry,owed\n\"St. Anne’s\",\"-0.450000\"\nElm,0.450000\n"
  })
}

test "a ledger that has lost all of its rows is noticed" with scenarios {
  cases = "item,cases,chilled\nRice,8,no\n"
  pantries = "pantry,need,fridge_space\nOak,30,2\nElm,10,2\n"
  last = "pantry,owed\n"
  with_tool(cases, pantries, last, () => {
    expect_report(
      "--ledger last --out next",
      """
        Oak: 6 cases
             6  Rice

        Elm: 2 cases
             2  Rice

                      Fridge  Chilled  Chilled    Dry   Dry    Owed  Owed
        Pantry  Need   space    share     sent  share  sent  before   now
        Oak       30       2     0.00        0   6.00     6    0.00  0.00
        Elm       10       2     0.00        0   2.00     2    0.00  0.00

        8 cases donated: 8 sent, 0 unplaced.

        Note: Oak is new to the ledger, and starts at 0.
        Note: Elm is new to the ledger, and starts at 0.

        """,
    )
  })
}

test "a pantry is noted as new just when a ledger is given that lacks it" with scenarios {
  has_ledger = each(true, false)
  known = ["Oak", "Elm", "Ash"].filter(_ => each(true, false))
  last = "pantry,owed\n{known.map(name => "{name},0\n").join("")}"
  with_tool(last: last, () => {
    start = if has_ledger { "--ledger last" } else { "--first-week" }
    result = run_command("cases pantries {start} --out next")
    new = ["Oak", "Elm"].filter(name => has_ledger and not known.has(name))
    expect result.exit_code == 0
    expect result.stdout.lines().filter(line => line.starts_with("Note:")).map(line => "{line}")
      == new.map(name => "Note: {name} is new to the ledger, and starts at 0.")
  })
}

test "the rounding of each item is saved, and made up for the next week" with scenarios {
  cases = "item,cases,chilled\nFormula,1,no\nRice,9,no\n"
  pantries = "pantry,need,fridge_space\nOak,20,0\nElm,20,0\n"
  with_tool(cases, pantries, () => {
    expect_report(
      "--first-week --out week1",
      """
        Oak: 5 cases
             1  Formula
             4  Rice

        Elm: 5 cases
             5  Rice

                      Fridge  Chilled  Chilled    Dry   Dry    Owed  Owed
        Pantry  Need   space    share     sent  share  sent  before   now
        Oak       20       0     0.00        0   5.00     5    0.00  0.00
        Elm       20       0     0.00        0   5.00     5    0.00  0.00

        10 cases donated: 10 sent, 0 unplaced.

        """,
    )
    expect read_file("week1") == """
      pantry,owed,dry: Formula,dry: Rice
      "Oak","0.000000","-0.500000","0.500000"
      "Elm","0.000000","0.500000","-0.500000"

      """
    expect_report(
      "--ledger week1 --out week2 --by-item",
      """
        Oak: 5 cases
             5  Rice

        Elm: 5 cases
             1  Formula
             4  Rice

                      Fridge  Chilled  Chilled    Dry   Dry    Owed  Owed
        Pantry  Need   space    share     sent  share  sent  before   now
        Oak       20       0     0.00        0   5.00     5    0.00  0.00
        Elm       20       0     0.00        0   5.00     5    0.00  0.00

        10 cases donated: 10 sent, 0 unplaced.

        Formula: 1 case
        Pantry  Part  Sent  Owed before  Owed now
        Oak     0.50     0        -0.50      0.00
        Elm     0.50     1         0.50      0.00

        Rice: 9 cases
        Pantry  Part  Sent  Owed before  Owed now
        Oak     4.50     5         0.50      0.00
        Elm     4.50     4        -0.50      0.00

        """,
    )
    expect read_file("week2") == "pantry,owed\nOak,0.000000\nElm,0.000000\n"
  })
}

test "columns keep their order, and new ones follow in packing-list order" with scenarios {
  cases = "item,cases,chilled\nTea,1,no\nRice,1,no\nMilk,1,yes\nEggs,1,yes\n"
  pantries = "pantry,need,fridge_space\nOak,1,9\nElm,1,9\n"
  last = "pantry,owed,DRY: rice,dry: Oats,dry: Jam\nAsh,0,,,1\n"
  with_tool(cases, pantries, last, () => {
    expect run_command("cases pantries --ledger last --out next").exit_code == 0
    expect read_file("next") is some(saved)
      and saved.starts_with("pantry,owed,dry: Rice,dry: Jam,chilled: Milk,chilled: Eggs,dry: Tea\n")
  })
}

test "a bad number or a repeated column for an item is refused" with scenarios {
  cases = "item,cases,chilled\nFormula,1,no\nRice,9,no\n"
  pantries = "pantry,need,fridge_space\nOak,20,0\nElm,20,0\n"
  last = "pantry,owed,dry: Rice\nOak,0,lots\nElm,0,\n"
  with_tool(cases, pantries, last, () => {
    expected = "a number of cases within a trillion of 0, with at most 6 decimal places"
    expect run_command("cases pantries --ledger last --out next")
      == failure(1, "last, line 2: dry: Rice must be {expected}, not \"lots\"")
    write_file(
      "last",
      "pantry,owed,dry: Ben's rice,dry: BEN’S RICE\nOak,0,0.5,0.25\nElm,0,-0.5,-0.25\n",
    )
    expect run_command("cases pantries --ledger last --out next")
      == failure(1, "last, line 1: there's more than one column called dry: BEN’S RICE")
    expect read_file("next") is none
  })
}

test "a whole part is sent exactly, and a tie goes to the first pantry and item" with scenarios {
  cases = "item,cases,chilled\nRice,2,no\nBeans,2,no\nFormula,4,no\n"
  pantries = "pantry,need,fridge_space\nOak,60,0\nElm,40,0\nAsh,50,0\n"
  last = "pantry,owed,phone\nOak,0,555-0100\nElm,0,\nAsh,0,ask Oak\n"
  with_tool(cases, pantries, last, () => {
    expect_report(
      "--ledger last --out next --by-item",
      """
        Oak: 3 cases
             1  Rice
             1  Beans
             1  Formula

        Elm: 2 cases
             1  Rice
             1  Formula

        Ash: 3 cases
             1  Beans
             2  Formula

                      Fridge  Chilled  Chilled    Dry   Dry    Owed   Owed
        Pantry  Need   space    share     sent  share  sent  before    now
        Oak       60       0     0.00        0   3.20     3    0.00   0.20
        Elm       40       0     0.00        0   2.13     2    0.00   0.13
        Ash       50       0     0.00        0   2.67     3    0.00  -0.33

        8 cases donated: 8 sent, 0 unplaced.

        Rice: 2 cases
        Pantry  Part  Sent  Owed before  Owed now
        Oak     0.75     1         0.00     -0.25
        Elm     0.50     1         0.00     -0.50
        Ash     0.75     0         0.00      0.75

        Beans: 2 cases
        Pantry  Part  Sent  Owed before  Owed now
        Oak     0.75     1         0.00     -0.25
        Elm     0.50     0         0.00      0.50
        Ash     0.75     1         0.00     -0.25

        Formula: 4 cases
        Pantry  Part  Sent  Owed before  Owed now
        Oak     1.50     1         0.00      0.50
        Elm     1.00     1         0.00      0.00
        Ash     1.50     2         0.00     -0.50

        """,
    )
  })
}

test "the leftovers go where they're most owed in all, not one at a time" with scenarios {
  cases = "item,cases,chilled\nFormula,1,no\nDiapers,1,no\nRice,1,no\n"
  pantries = "pantry,need,fridge_space\nOak,10,0\nElm,10,0\nAsh,10,0\n"
  last = "pantry,owed,dry: Rice,DRY: formula,dry: Diapers\nOak,0,-1.1,0.6,0.5\nElm,0,0.1,0.5,-0.6\nAsh,0,1,-1.1,0.1\n"
  with_tool(cases, pantries, last, () => {
    expect_report(
      "--ledger last --out next --by-item",
      """
        Oak: 1 case
             1  Diapers

        Elm: 1 case
             1  Formula

        Ash: 1 case
             1  Rice

                      Fridge  Chilled  Chilled    Dry   Dry    Owed  Owed
        Pantry  Need   space    share     sent  share  sent  before   now
        Oak       10       0     0.00        0   1.00     1    0.00  0.00
        Elm       10       0     0.00        0   1.00     1    0.00  0.00
        Ash       10       0     0.00        0   1.00     1    0.00  0.00

        3 cases donated: 3 sent, 0 unplaced.

        Formula: 1 case
        Pantry  Part  Sent  Owed before  Owed now
        Oak     0.33     0         0.60      0.93
        Elm     0.33     1         0.50     -0.17
        Ash     0.33     0        -1.10     -0.77

        Diapers: 1 case
        Pantry  Part  Sent  Owed before  Owed now
        Oak     0.33     1         0.50     -0.17
        Elm     0.33     0        -0.60     -0.27
        Ash     0.33     0         0.10      0.43

        Rice: 1 case
        Pantry  Part  Sent  Owed before  Owed now
        Oak     0.33     0        -1.10     -0.77
        Elm     0.33     0         0.10      0.43
        Ash     0.33     1         1.00      0.33

        """,
    )
  })
}

test "unplaced cases have parts, and balances wait for pantries and items" with scenarios {
  cases = "item,cases,chilled\nMilk,2,no\nEggs,1,yes\nMilk,4,yes\nYogurt,0,yes\n"
  pantries = "pantry,need,fridge_space\nOak,10,2\nElm,10,1\n"
  last = "pantry,owed,chilled: Milk,chilled: Eggs,dry: Formula,dry: Milk\nOak,0,0.4,-0.4,-0.75,0.75\nElm,0,-0.4,0.4,,\nAsh,0,,,0.75,-0.75\n"
  with_tool(cases, pantries, last, () => {
    expect_report(
      "--ledger last --out week1 --by-item",
      """
        Oak: 3 cases
             2  Milk (chilled)
             1  Milk

        Elm: 2 cases
             1  Eggs (chilled)
             1  Milk

        UNPLACED (no refrigerator space): 2 cases
             2  Milk (chilled)

                      Fridge  Chilled  Chilled    Dry   Dry    Owed  Owed
        Pantry  Need   space    share     sent  share  sent  before   now
        Oak       10       2     2.00        2   1.00     1    0.00  0.00
        Elm       10       1     1.00        1   1.00     1    0.00  0.00

        7 cases donated: 5 sent, 2 unplaced.

        Eggs (chilled): 1 case
        Pantry  Part  Sent  Owed before  Owed now
        Oak     0.40     0        -0.40      0.00
        Elm     0.20     1         0.40     -0.40

        Milk (chilled): 4 cases, 2 unplaced
        Pantry  Part  Sent  Owed before  Owed now
        Oak     1.60     2         0.40      0.00
        Elm     0.80     0        -0.40      0.40

        Milk: 2 cases
        Pantry  Part  Sent  Owed before  Owed now
        Oak     1.00     1         0.75      0.75
        Elm     1.00     1         0.00      0.00

        """,
    )

    write_file("cases", "item,cases,chilled\nFormula,1,no\nMilk,1,no\n")
    write_file("pantries", "pantry,need,fridge_space\nOak,10,2\nAsh,10,0\n")
    expect_report(
      "--ledger week1 --out week2 --by-item",
      """
        Oak: 1 case
             1  Milk

        Ash: 1 case
             1  Formula

                      Fridge  Chilled  Chilled    Dry   Dry    Owed  Owed
        Pantry  Need   space    share     sent  share  sent  before   now
        Oak       10       2     0.00        0   1.00     1    0.00  0.00
        Ash       10       0     0.00        0   1.00     1    0.00  0.00

        2 cases donated: 2 sent, 0 unplaced.

        Formula: 1 case
        Pantry  Part  Sent  Owed before  Owed now
        Oak     0.50     0        -0.75     -0.25
        Ash     0.50     1         0.75      0.25

        Milk: 1 case
        Pantry  Part  Sent  Owed before  Owed now
        Oak     0.50     1         0.75      0.25
        Ash     0.50     0        -0.75     -0.25

        """,
    )
  })
}

test "reserved cases go to their pantry on top of its share" with scenarios {
  cases = "item,cases,chilled,reserved_for\nRice,6,no,\nRice,4,no,Elm\nMilk,1,yes,Elm\n"
  pantries = "pantry,need,fridge_space\nOak,2,20\nElm,1,20\n"
  with_tool(cases, pantries, () => {
    expect_report(
      "--first-week --out week1",
      """
        Oak: 4 cases
             4  Rice

        Elm: 7 cases
             2  Rice
             1  Milk (chilled, reserved)
             4  Rice (reserved)

                      Fridge  Chilled  Chilled    Dry   Dry    Owed  Owed
        Pantry  Need   space    share     sent  share  sent  before   now
        Oak        2      20     0.00        0   4.00     4    0.00  0.00
        Elm        1      20     0.00        0   2.00     2    0.00  0.00

        11 cases donated: 11 sent, 0 unplaced.

        """,
    )
  })
}

test "the ledger doesn't record reserved cases, nor does --by-item" with scenarios {
  cases = "item,cases,chilled,reserved_for\nRice,10,no,Elm\nRice,4,no,\nDiapers,1,no,Oak\n"
  pantries = "pantry,need,fridge_space\nOak,2,20\nElm,1,20\n"
  with_tool(cases, pantries, () => {
    expect_report(
      "--first-week --out week1",
      """
        Oak: 4 cases
             3  Rice
             1  Diapers (reserved)

        Elm: 11 cases
             1  Rice
            10  Rice (reserved)

                      Fridge  Chilled  Chilled    Dry   Dry    Owed   Owed
        Pantry  Need   space    share     sent  share  sent  before    now
        Oak        2      20     0.00        0   2.67     3    0.00  -0.33
        Elm        1      20     0.00        0   1.33     1    0.00   0.33

        15 cases donated: 15 sent, 0 unplaced.

        """,
    )
    expect read_file("week1") == "pantry,owed\n\"Oak\",\"-0.333333\"\nElm,0.333333\n"
    write_file(
      "cases",
      "item,cases,chilled,reserved_for\nRice,4,no,\nDiapers,1,no,\nRice,3,no,Oak\nSoup,2,no,Oak\n",
    )
    expect_report(
      "--ledger week1 --out week2 --by-item",
      """
        Oak: 8 cases
             2  Rice
             1  Diapers
             3  Rice (reserved)
             2  Soup (reserved)

        Elm: 2 cases
             2  Rice

                      Fridge  Chilled  Chilled    Dry   Dry    Owed  Owed
        Pantry  Need   space    share     sent  share  sent  before   now
        Oak        2      20     0.00        0   3.33     3   -0.33  0.00
        Elm        1      20     0.00        0   1.67     2    0.33  0.00

        10 cases donated: 10 sent, 0 unplaced.

        Rice: 4 cases
        Pantry  Part  Sent  Owed before  Owed now
        Oak     2.40     2         0.00      0.40
        Elm     1.60     2         0.00     -0.40

        Diapers: 1 case
        Pantry  Part  Sent  Owed before  Owed now
        Oak     0.60     1         0.00     -0.40
        Elm     0.40     0         0.00      0.40

        """,
    )
  })
}

test "reserved rows are added together, and have no say in the shared items" with scenarios {
  cases = "Reserved for,item,cases,chilled\n st mary’s ,RICE,1,no\n,Beans,2,no\n ,Rice,4,no\nElm,Tea,0,no\nSt Mary's,Milk,1,no\nST  MARY'S,Rice,2,no\nSt Mary's,Milk,2,yes\n,Milk,2,yes\nelm,rice,1,no\n"
  pantries = "pantry,need,fridge_space\nSt Mary's,1,30\nElm,1,30\n"
  with_tool(cases, pantries, () => {
    expect_report(
      "--first-week --out week1",
      """
        St Mary's: 10 cases
             1  Milk (chilled)
             1  Beans
             2  Rice
             2  Milk (chilled, reserved)
             3  RICE (reserved)
             1  Milk (reserved)

        Elm: 5 cases
             1  Milk (chilled)
             1  Beans
             2  Rice
             1  rice (reserved)

                         Fridge  Chilled  Chilled    Dry   Dry    Owed  Owed
        Pantry     Need   space    share     sent  share  sent  before   now
        St Mary's     1      30     1.00        1   3.00     3    0.00  0.00
        Elm           1      30     1.00        1   3.00     3    0.00  0.00

        15 cases donated: 15 sent, 0 unplaced.

        """,
    )
  })
}

test "a week may have nothing but reserved cases" with scenarios {
  cases = "item,cases,chilled,reserved_for\nSoup,1,no,Elm\n"
  pantries = "pantry,need,fridge_space\nOak,2,20\nElm,1,20\n"
  with_tool(cases, pantries, () => {
    expect_report(
      "--first-week --out week1 --by-item",
      """
        Oak: 0 cases

        Elm: 1 case
             1  Soup (reserved)

                      Fridge  Chilled  Chilled    Dry   Dry    Owed  Owed
        Pantry  Need   space    share     sent  share  sent  before   now
        Oak        2      20     0.00        0   0.00     0    0.00  0.00
        Elm        1      20     0.00        0   0.00     0    0.00  0.00

        1 case donated: 1 sent, 0 unplaced.

        """,
    )
  })
}

test "cases can't be reserved for a pantry that isn't listed, even 0 of them" with scenarios {
  expect_mistake(
    "item,cases,chilled,reserved_for\nRice,6,no,\nTea,0,no,Pine\n",
    "pantry,need,fridge_space\nOak,2,20\nElm,1,20\n",
    "cases, line 3: this is reserved for \"Pine\", which isn't among this week's pantries",
  )
}

test "cases can't be reserved for a pantry that's closed" with scenarios {
  expect_mistake(
    "item,cases,chilled,reserved_for\nRice,6,no,\nSoup,2,no,Birch\n",
    "pantry,need,fridge_space\nOak,2,20\nElm,1,20\nBirch,0,20\n",
    "cases, line 3: this is reserved for \"Birch\", which has a need of 0",
  )
}

test "a slip in the heading reserved_for doesn't give a gift away" with scenarios {
  heading = each("Reserved", "reserved-for", "Reserved-For")
  expect_mistake(
    "item,cases,chilled,{heading}\nRice,6,no,Elm\n",
    "pantry,need,fridge_space\nOak,2,9\nElm,1,9\n",
    "cases, line 1: the heading \"{heading}\" looks like reserved_for; call it reserved_for or rename it",
  )
}

test "a ditto mark that a spreadsheet saved isn't handed out as an item" with scenarios {
  cases = "item,cases,chilled\nRice,6,no\n\"\"\"\",4,no\nBeans,3,no\n\"\"\"\",5,no\n"
  pantries = "pantry,need,fridge_space\nOak,2,9\nElm,1,9\n"
  expect_mistake(cases, pantries, "cases, line 3: {ditto_message}")
}

test "a ditto mark that a spreadsheet saved doesn't give a pantry a second share" with scenarios {
  pantries = "pantry,need,fridge_space\nOak,2,1\n\"\"\"\",2,1\n"
  expect_mistake("item,cases,chilled\nMilk,2,yes\n", pantries, "pantries, line 3: {ditto_message}")
}

test "inch marks, dittos in unused columns and a ledger's ditto are accepted" with scenarios {
  cases = "item,cases,chilled,Preservatives,donor\n\"12\"\" pizza\",3,no,yes,Acme\nRice,6,no,no,\"\"\"\"\n"
  pantries = "pantry,need,fridge_space\nOak,2,9\nElm,1,9\n"
  last = "pantry,owed\nOak,-0.25\nElm,0\n”,0.25\n"
  with_tool(cases, pantries, last, () => {
    expect_report(
      "--ledger last --out next",
      """
        Oak: 6 cases
             2  12" pizza
             4  Rice

        Elm: 3 cases
             1  12" pizza
             2  Rice

                      Fridge  Chilled  Chilled    Dry   Dry    Owed   Owed
        Pantry  Need   space    share     sent  share  sent  before    now
        Oak        2       9     0.00        0   6.00     6   -0.25  -0.25
        Elm        1       9     0.00        0   3.00     3    0.00   0.00

        9 cases donated: 9 sent, 0 unplaced.

        Note: ” isn't listed this week, and keeps its balance of 0.25.

        """,
    )
  })
}

test "an early ledger with an invisible name opens, and so does the next one" with scenarios {
  pantries = "pantry,need,fridge_space\nOak,1,0\n"
  last = "\u{feff}pantry,owed\n\"Oak\",\"-0.500000\"\n\"\u{200b}\",\"0.500000\"\n"
  with_tool(pantries: pantries, last: last, () => {
    for files in ["--ledger last --out next", "--ledger next --out after"] {
      expect_report(
        "{files}",
        """
          Oak: 1 case
               1  Rice

                        Fridge  Chilled  Chilled    Dry   Dry    Owed   Owed
          Pantry  Need   space    share     sent  share  sent  before    now
          Oak        1       0     0.00        0   1.00     1   -0.50  -0.50

          1 case donated: 1 sent, 0 unplaced.

          Note: \u{200b} isn't listed this week, and keeps its balance of 0.50.

          """,
      )
    }
  })
}

test "a pantry has no share of milk if a gift fills its refrigerator" with scenarios {
  cases = "item,cases,chilled,reserved_for\nMilk,1,yes,\nRice,1,no,\nEggs,1,yes,Elm\n"
  pantries = "pantry,need,fridge_space\nOak,70,9\nElm,30,1\n"
  with_tool(cases, pantries, () => {
    expect_report(
      "--first-week --out next",
      """
        Oak: 2 cases
             1  Milk (chilled)
             1  Rice

        Elm: 1 case
             1  Eggs (chilled, reserved)

                      Fridge  Chilled  Chilled    Dry   Dry    Owed   Owed
        Pantry  Need   space    share     sent  share  sent  before    now
        Oak       70       9     1.00        1   0.70     1    0.00  -0.30
        Elm       30       1     0.00        0   0.30     0    0.00   0.30

        3 cases donated: 3 sent, 0 unplaced.

        """,
    )
  })
}

test "a pantry that had the dry leftover one week has the chilled one the next" with scenarios {
  cases = "item,cases,chilled\nMilk,10,yes\nRice,10,no\n"
  pantries = "pantry,need,fridge_space\nOak,95,30\nTiny,5,5\n"
  with_tool(cases, pantries, () => {
    expect_report(
      "--first-week --out 1",
      """
        Oak: 19 cases
            10  Milk (chilled)
             9  Rice

        Tiny: 1 case
             1  Rice

                      Fridge  Chilled  Chilled    Dry   Dry    Owed  Owed
        Pantry  Need   space    share     sent  share  sent  before   now
        Oak       95      30     9.50       10   9.50     9    0.00  0.00
        Tiny       5       5     0.50        0   0.50     1    0.00  0.00

        20 cases donated: 20 sent, 0 unplaced.

        """,
    )
    expect read_file("1")
      == "pantry,owed,owed_chilled\n\"Oak\",\"0.000000\",\"-0.500000\"\nTiny,0.000000,0.500000\n"
    expect_report(
      "--ledger 1 --out 2",
      """
        Oak: 19 cases
             9  Milk (chilled)
            10  Rice

        Tiny: 1 case
             1  Milk (chilled)

                      Fridge  Chilled  Chilled    Dry   Dry    Owed  Owed
        Pantry  Need   space    share     sent  share  sent  before   now
        Oak       95      30     9.50        9   9.50    10    0.00  0.00
        Tiny       5       5     0.50        1   0.50     0    0.00  0.00

        20 cases donated: 20 sent, 0 unplaced.

        """,
    )
    expect read_file("2") == "pantry,owed\nOak,0.000000\nTiny,0.000000\n"
  })
}

test "only a pantry with a leftover can trade, and an absent one keeps its balance" with scenarios {
  cases = "item,cases,chilled\nMilk,1,yes\nRice,2,no\n"
  pantries = "pantry,need,fridge_space\nOak,40,9\nElm,30,9\nAsh,10,9\nHope,20,0\n"
  last =
    "pantry,owed,owed_chilled\nOak,0.1,-1.5\nElm,0.1,0.25\nAsh,-0.4,2\nHope,0.2,\nPine,0,-0.75\n"
  with_tool(cases, pantries, last, () => {
    expect_report(
      "--ledger last --out next",
      """
        Oak: 1 case
             1  Rice

        Elm: 1 case
             1  Milk (chilled)

        Ash: 0 cases

        Hope: 1 case
             1  Rice

                      Fridge  Chilled  Chilled    Dry   Dry    Owed   Owed
        Pantry  Need   space    share     sent  share  sent  before    now
        Oak       40       9     0.50        0   0.80     1    0.10   0.40
        Elm       30       9     0.38        1   0.60     0    0.10   0.08
        Ash       10       9     0.13        0   0.20     0   -0.40  -0.08
        Hope      20       0     0.00        0   0.40     1    0.20  -0.40

        3 cases donated: 3 sent, 0 unplaced.

        """,
    )
    expect read_file("next") is some(saved)
      and saved.ends_with("\n\"Pine\",\"0.000000\",\"-0.750000\"\n")
  })
}
