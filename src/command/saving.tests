// Saving the ledger and printing the plan, without damaging a file or counting a week twice.
import server/scenarios {
  check_all_or_nothing, check_concurrent, read_file, run_command, start_command,
}
import /src/main { cases_csv, failure, last_csv, pantries_csv, with_tool }

test "running a week again changes nothing" with scenarios {
  with_tool(() => {
    first = run_command("cases pantries --ledger last --out next")
    saved = read_file("next")
    expect first.exit_code == 0
    expect run_command("cases pantries --ledger last --out next") == first
    expect read_file("next") == saved
  })
}

test "an input is never overwritten" with scenarios {
  (out, contents) = each(("cases", cases_csv), ("pantries", pantries_csv), ("./last", last_csv))
  with_tool(() => {
    expect run_command("cases pantries --ledger last --out {out} --replace")
      == failure(2, "{out} is one of the inputs; give --out a new name")
    expect read_file(out.trim_prefix("./")) == contents
  })
}

test "another file is only overwritten on request" with scenarios {
  with_tool(() => {
    expect run_command("cases pantries --first-week --out last")
      == failure(2, "last already exists; give --out a new name, or add --replace")
    expect read_file("last") == last_csv
    expect run_command("cases pantries --first-week --out last --replace").exit_code == 0
    expect read_file("last") != last_csv
  })
}

test "no plan is printed if its ledger can't be saved" with scenarios {
  with_tool(() => {
    expect run_command("cases pantries --first-week --out nowhere/next")
      == failure(3, "couldn't save the ledger: nowhere/next: no such file or folder")
  })
}

test "a plan that couldn't be printed is reported" with scenarios {
  with_tool(() => {
    process = start_command("cases pantries --first-week --out next")
    process.close_output()
    expect process.wait_for_exit(1m) == 3
  })
}

test "whatever fails, the new ledger is whole or isn't there" with scenarios {
  with_tool(() => check_all_or_nothing("cases pantries --ledger last --out next"))
}

table Concurrent | arguments: Str {
  first_week     | "cases pantries --first-week --out next"
  later_week     | "cases pantries --ledger last --out next"
  redo           | "cases pantries --first-week --out next --replace"
  following      | "cases pantries --ledger next --out after"
}

test "two commands at once act as if one ran after the other" (
  first: Concurrent,
  second: Concurrent,
) with scenarios {
  with_tool(() => check_concurrent(first.arguments, second.arguments))
}
