// How overall and chilled balances pass from one week's ledger to the next.
import server/scenarios { read_file, run_command, write_file }
import /src/main { expect_report, failure, with_tool }

test "each week's ledger goes into the next" with scenarios {
  with_tool(() => {
    expect run_command("cases pantries --first-week --out 1").stdout.starts_with("Oak: 1 case\n")
    expect read_file("1") == "pantry,owed\n\"Oak\",\"-0.250000\"\nElm,0.250000\n"
    expect run_command("cases pantries --ledger 1 --out 2").stdout.contains("Elm: 0 cases\n")
    expect run_command("cases pantries --ledger 2 --out 3").stdout.contains("Elm: 1 case\n")
    expect run_command("cases pantries --ledger 3 --out 4").stdout.contains("Elm: 0 cases\n")
    expect read_file("4") == "pantry,owed\nOak,0.000000\nElm,0.000000\n"
  })
}

test "a forgotten or missing ledger isn't taken for a first week" with scenarios {
  with_tool(() => {
    for options in ["", "--ledger last --first-week"] {
      result = run_command("cases pantries --out next {options}")
      expect result.exit_code == 2 and result.stderr.contains("either --ledger or --first-week")
    }

    expect run_command("cases pantries --ledger typo --out next")
      == failure(2, "typo: no such file or folder")
    expect read_file("next") is none
  })
}

test "a pantry that comes back, typed another way, is still owed" with scenarios {
  pantries = "pantry,need,fridge_space\nOak,1,0\n"
  with_tool(pantries: pantries, () => {
    expect run_command("cases pantries --ledger last --out 1").exit_code == 0
    write_file("pantries", "pantry,need,fridge_space\nAsh,1,0\n ELM ,1,0\n")
    expect run_command("cases pantries --ledger 1 --out 2").stdout.contains("ELM: 1 case\n")
    expect read_file("2") == "pantry,owed\n\"Oak\",\"-0.500000\"\nELM,0.000000\nAsh,0.500000\n"
  })
}

test "a pantry gets all of its balance, whatever the style of its apostrophe" with scenarios {
  cases = "item,cases,chilled\nRice,5,no\n"
  pantries = "pantry,need,fridge_space\nElm,30,2\nSt. Anne’s,10,2\n"
  last = "pantry,owed\nSt. Anne's,0.15\nElm,-0.3\nSt. Anne’s,0.15\n"
  with_tool(cases, pantries, last, () => {
    expect_report(
      "--ledger last --out next",
      """
        Elm: 3 cases
             3  Rice

        St. Anne’s: 2 cases
             2  Rice

                          Fridge  Chilled  Chilled    Dry   Dry    Owed   Owed
        Pantry      Need   space    share     sent  share  sent  before    now
        Elm           30       2     0.00        0   3.75     3   -0.30   0.45
        St. Anne’s    10       2     0.00        0   1.25     2    0.30  -0.45

        5 cases donated: 5 sent, 0 unplaced.

        """,
    )
    expect read_file("next") == "\u{feff}pantry,owed\n\"St. Anne’s\",\"-0.450000\"\nElm,0.450000\n"
  })
}

// Ledgers that were edited, or that an earlier version saved

test "a ledger that has lost all of its rows is noticed" with scenarios {
  cases = "item,cases,chilled\nRice,8,no\n"
  pantries = "pantry,need,fridge_space\nOak,30,2\nElm,10,2\n"
  last = "pantry,owed\n"
  with_tool(cases, pantries, last, () => {
    expect_report(
      "--ledger last --out next",
      """
        Oak: 6 cases
             6  Rice

        Elm: 2 cases
             2  Rice

                      Fridge  Chilled  Chilled    Dry   Dry    Owed  Owed
        Pantry  Need   space    share     sent  share  sent  before   now
        Oak       30       2     0.00        0   6.00     6    0.00  0.00
        Elm       10       2     0.00        0   2.00     2    0.00  0.00

        8 cases donated: 8 sent, 0 unplaced.

        Note: Oak is new to the ledger, and starts at 0.
        Note: Elm is new to the ledger, and starts at 0.

        """,
    )
  })
}

test "a pantry is noted as new just when a ledger is given that lacks it" with scenarios {
  has_ledger = each(true, false)
  known = ["Oak", "Elm", "Ash"].filter(_ => each(true, false))
  last = "pantry,owed\n{known.map(name => "{name},0\n").join("")}"
  with_tool(last: last, () => {
    start = if has_ledger { "--ledger last" } else { "--first-week" }
    result = run_command("cases pantries {start} --out next")
    new = ["Oak", "Elm"].filter(name => has_ledger and not known.has(name))
    expect result.exit_code == 0
    expect result.stdout.lines().filter(line => line.starts_with("Note:")).map(line => "{line}")
      == new.map(name => "Note: {name} is new to the ledger, and starts at 0.")
  })
}

test "a ledger keeps the balance of a row called Total" with scenarios {
  last = "pantry,owed\nOak,-0.5\nTotal,0.5\nElm,0\n"
  with_tool(last: last, () => {
    expect run_command("cases pantries --ledger last --out next").exit_code == 0
    expect read_file("next") is some(saved) and saved.contains("\nTotal,0.500000\n")
  })
}

test "an early ledger with an invisible name opens, and so does the next one" with scenarios {
  pantries = "pantry,need,fridge_space\nOak,1,0\n"
  last = "\u{feff}pantry,owed\n\"Oak\",\"-0.500000\"\n\"\u{200b}\",\"0.500000\"\n"
  with_tool(pantries: pantries, last: last, () => {
    for files in ["--ledger last --out next", "--ledger next --out after"] {
      expect_report(
        "{files}",
        """
          Oak: 1 case
               1  Rice

                        Fridge  Chilled  Chilled    Dry   Dry    Owed   Owed
          Pantry  Need   space    share     sent  share  sent  before    now
          Oak        1       0     0.00        0   1.00     1   -0.50  -0.50

          1 case donated: 1 sent, 0 unplaced.

          Note: \u{200b} isn't listed this week, and keeps its balance of 0.50.

          """,
      )
    }
  })
}

test "owed can't be 1e3, though an item's balance can" with scenarios {
  cases = "item,cases,chilled\nRice,6,no\n"
  pantries = "pantry,need,fridge_space\nOak,2,9\nElm,1,9\n"
  last = "pantry,owed,dry: Rice\nOak,0,1e3\nElm,1e3,0\n"
  with_tool(cases, pantries, last, () => {
    expected = "a number of cases within a trillion of 0, with at most 6 decimal places"
    expect run_command("cases pantries --ledger last --out next")
      == failure(1, "last, line 3: owed must be {expected}, not \"1e3\"")
    expect read_file("next") is none
  })
}

// Trading a dry leftover for a chilled one

test "a pantry that had the dry leftover one week has the chilled one the next" with scenarios {
  cases = "item,cases,chilled\nMilk,10,yes\nRice,10,no\n"
  pantries = "pantry,need,fridge_space\nOak,95,30\nTiny,5,5\n"
  with_tool(cases, pantries, () => {
    expect_report(
      "--first-week --out 1",
      """
        Oak: 19 cases
            10  Milk (chilled)
             9  Rice

        Tiny: 1 case
             1  Rice

                      Fridge  Chilled  Chilled    Dry   Dry    Owed  Owed
        Pantry  Need   space    share     sent  share  sent  before   now
        Oak       95      30     9.50       10   9.50     9    0.00  0.00
        Tiny       5       5     0.50        0   0.50     1    0.00  0.00

        20 cases donated: 20 sent, 0 unplaced.

        """,
    )
    expect read_file("1")
      == "pantry,owed,owed_chilled\n\"Oak\",\"0.000000\",\"-0.500000\"\nTiny,0.000000,0.500000\n"
    expect_report(
      "--ledger 1 --out 2",
      """
        Oak: 19 cases
             9  Milk (chilled)
            10  Rice

        Tiny: 1 case
             1  Milk (chilled)

                      Fridge  Chilled  Chilled    Dry   Dry    Owed  Owed
        Pantry  Need   space    share     sent  share  sent  before   now
        Oak       95      30     9.50        9   9.50    10    0.00  0.00
        Tiny       5       5     0.50        1   0.50     0    0.00  0.00

        20 cases donated: 20 sent, 0 unplaced.

        """,
    )
    expect read_file("2") == "pantry,owed\nOak,0.000000\nTiny,0.000000\n"
  })
}

test "only a pantry with a leftover can trade, and an absent one keeps its balance" with scenarios {
  cases = "item,cases,chilled\nMilk,1,yes\nRice,2,no\n"
  pantries = "pantry,need,fridge_space\nOak,40,9\nElm,30,9\nAsh,10,9\nHope,20,0\n"
  last =
    "pantry,owed,owed_chilled\nOak,0.1,-1.5\nElm,0.1,0.25\nAsh,-0.4,2\nHope,0.2,\nPine,0,-0.75\n"
  with_tool(cases, pantries, last, () => {
    expect_report(
      "--ledger last --out next",
      """
        Oak: 1 case
             1  Rice

        Elm: 1 case
             1  Milk (chilled)

        Ash: 0 cases

        Hope: 1 case
             1  Rice

                      Fridge  Chilled  Chilled    Dry   Dry    Owed   Owed
        Pantry  Need   space    share     sent  share  sent  before    now
        Oak       40       9     0.50        0   0.80     1    0.10   0.40
        Elm       30       9     0.38        1   0.60     0    0.10   0.08
        Ash       10       9     0.13        0   0.20     0   -0.40  -0.08
        Hope      20       0     0.00        0   0.40     1    0.20  -0.40

        3 cases donated: 3 sent, 0 unplaced.

        """,
    )
    expect read_file("next") is some(saved)
      and saved.ends_with("\n\"Pine\",\"0.000000\",\"-0.750000\"\n")
  })
}

test "edited chilled balances decide a trade, until the week is redone without them"
    with scenarios {
  cases = "item,cases,chilled\nMilk,3,yes\nRice,5,no\n"
  pantries = "pantry,need,fridge_space\nOak,12.5,9\nElm,12.5,9\nAsh,12.5,9\nFir,12.5,9\nHope,50,1\n"
  last = "Owed Chilled,pantry,owed\n-0.5,Oak,0\n-0.5,Elm,0\n0.5,Ash,0\n0.5,Fir,0\n1e3,Hope,0.1\n"
  with_tool(cases, pantries, last, () => {
    expect_report(
      "--ledger last --out next",
      """
        Oak: 1 case
             1  Rice

        Elm: 1 case
             1  Rice

        Ash: 1 case
             1  Milk (chilled)

        Fir: 1 case
             1  Milk (chilled)

        Hope: 4 cases
             1  Milk (chilled)
             3  Rice

                      Fridge  Chilled  Chilled    Dry   Dry    Owed   Owed
        Pantry  Need   space    share     sent  share  sent  before    now
        Oak     12.5       9     0.50        0   0.63     1    0.00   0.13
        Elm     12.5       9     0.50        0   0.63     1    0.00   0.13
        Ash     12.5       9     0.50        1   0.63     0    0.00   0.13
        Fir     12.5       9     0.50        1   0.63     0    0.00   0.13
        Hope      50       1     1.00        1   2.50     3    0.10  -0.40

        8 cases donated: 8 sent, 0 unplaced.

        Note: The ledger's balances don't add up to 0, so it has been edited.

        """,
    )

    // Starting afresh takes --replace, and gives another plan.
    saved = read_file("next")
    expect run_command("cases pantries --first-week --out next")
      == failure(2, "next already exists; give --out a new name, or add --replace")
    expect read_file("next") == saved
    expect_report(
      "--first-week --out next --replace",
      """
        Oak: 1 case
             1  Milk (chilled)

        Elm: 1 case
             1  Milk (chilled)

        Ash: 1 case
             1  Rice

        Fir: 1 case
             1  Rice

        Hope: 4 cases
             1  Milk (chilled)
             3  Rice

                      Fridge  Chilled  Chilled    Dry   Dry    Owed   Owed
        Pantry  Need   space    share     sent  share  sent  before    now
        Oak     12.5       9     0.50        1   0.63     0    0.00   0.13
        Elm     12.5       9     0.50        1   0.63     0    0.00   0.13
        Ash     12.5       9     0.50        0   0.63     1    0.00   0.13
        Fir     12.5       9     0.50        0   0.63     1    0.00   0.13
        Hope      50       1     1.00        1   2.50     3    0.00  -0.50

        8 cases donated: 8 sent, 0 unplaced.

        """,
    )

    replaced = read_file("next")
    expect run_command("cases pantries --ledger next --out ./next --replace")
      == failure(2, "./next is one of the inputs; give --out a new name")
    expect read_file("next") == replaced
  })
}
