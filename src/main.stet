// fair-share CASES PANTRIES (--ledger FILE | --first-week) --out FILE [--by-item]
//
// This is the only module that touches files. It reads them all, plans the week, saves the new
// ledger and then prints the plan.
import cli
import io
import system
import ./inputs
import ./ledger { Ledger }
import ./ledger_file
import ./report
import ./sheet { Mistake }
import ./week

// Divides donated cases of food among pantries by need, within their refrigerator space, and keeps
// a ledger that makes up for rounding in later weeks.
data Options {
  cases: cli.File,     // a CSV file with the columns item,cases,chilled
  pantries: cli.File,  // a CSV file with the columns pantry,need,fridge_space
  ledger: cli.File?,   // the ledger that last week's run wrote
  first_week: Bool,    // start with nobody owed anything, in place of --ledger
  out: cli.File,       // where to write the ledger for next week
  replace: Bool,       // overwrite the --out file, as when redoing a week
  by_item: Bool,       // end the report with who gets how much of each item, and why
} where (ledger is none) == first_week, "give either --ledger or --first-week"

Options is cli.Cli { cases as "CASES", pantries as "PANTRIES", out as "-o --out" }

// The only file that's ever written is the one that `run` saves, and a command only runs one week.
claim never uses files except [files.read, io.update]
claim never uses io.update except [save_ledger]
claim before io.update(_, _, _, _) inside run { not io.update called }
claim before run(_) { not run called }

data Failure { exit_code: u8, message: Text }

fn refused(take message: Text) -> Failure { Failure { exit_code: 2, message } }

fn mistake_in(file: cli.File, mistake: Mistake) -> Failure {
  Failure { exit_code: 1, message: "{file.path()}, line {mistake.line}: {mistake.message}" }
}

fn load<T: Owned>(file: cli.File, parse: fn(Str) -> T fails Mistake) -> T {
  text = io.read_text(file.path()) catch e {
    hint = if e.reason is :not_utf8 { "; save it as \"CSV UTF-8\"" } else { "" }
    fail refused("{e.unquoted()}{hint}")
  }

  parse(text) catch mistake { fail mistake_in(file, mistake) }
}

// If last week's ledger were overwritten, running the command again would count this week twice.
fn check_is_not_output(input: cli.File, out: cli.File) {
  claim if succeeds { io.is_same_file(input.path(), out.path()) returned false }

  is_output = io.is_same_file(input.path(), out.path()) catch e { fail refused(e.unquoted()) }
  if is_output {
    fail refused("{out.path()} is one of the inputs; give --out a new name")
  }
}

// A file that already holds this very ledger is no obstacle, so the same command can be run again.
fn save_ledger(out: cli.File, contents: Str, may_replace: Bool) {
  claim before io.update(path, _, _, _) { identical(path, out.path()) }

  io.update(out.path(), existing => {
    if existing is some(other) and other != contents.bytes and not may_replace {
      fail refused("{out.path()} already exists; give --out a new name, or add --replace")
    }

    copy contents.bytes
  }) catch io.Error(e) {
    fail Failure { exit_code: 3, message: "couldn't save the ledger: {e.unquoted()}" }
  }
}

fn run(options: Options) {
  // Nobody acts on a plan whose ledger wasn't saved.
  claim before io.write_stdout(_) { io.update returned _ }
  claim never uses Console except [io.write_stdout]

  // Only --out is saved, and only once each input has been found to be a different file.
  claim before save_ledger(out, _, may_replace) {
    identical(out, options.out)
      and may_replace == options.replace
      and check_is_not_output(options.cases, out) returned _
      and check_is_not_output(options.pantries, out) returned _
      and if options.ledger is some(file) { check_is_not_output(file, out) returned _ }
  }

  // Each reader is given the text of the file that the command line names for it.
  claim before inputs.read_stock(text) {
    last io.read_text(options.cases.path(), _) returned contents and text == contents
  }

  claim before inputs.read_pantries(text) {
    last io.read_text(options.pantries.path(), _) returned contents and text == contents
  }

  claim before ledger_file.read(text) {
    options.ledger is some(file)
      and (last io.read_text(file.path(), _) returned contents and text == contents)
  }

  // There's one plan, and it's made from what the three readers returned.
  claim week.plan.calls.size <= 1
  claim before week.plan(stock, pantries, ledger) {
    (last inputs.read_stock returned read_stock and identical(read_stock, stock))
      and (last inputs.read_pantries returned read_pantries and read_pantries == pantries)
      and if options.ledger is none {
        ledger.accounts.is_empty()
      } else {
        last ledger_file.read returned read_ledger and identical(read_ledger, ledger)
      }
  }

  // A row that's reserved for no open pantry stops the run before there's a plan.
  claim before week.plan(stock, pantries, _) { inputs.check_gifts(stock, pantries) returned _ }

  // What's saved is that plan's ledger, and what's printed is its report.
  claim before ledger_file.write(written) {
    last week.plan returned plan and identical(written, plan.next_ledger)
  }

  claim before save_ledger(_, contents, _) {
    last ledger_file.write returned text and contents == text
  }

  claim before report.write(stock, pantries, ledger, reported, is_first_week, by_item) {
    (last week.plan(stock, pantries, ledger) returned plan and identical(reported, plan))
      and is_first_week == (options.ledger is none)
      and by_item == options.by_item
  }

  claim before io.write_stdout(printed) {
    last report.write returned text and printed == text.bytes
  }

  stock = load(options.cases, inputs.read_stock)
  pantries = load(options.pantries, inputs.read_pantries)
  inputs.check_gifts(stock, pantries) catch mistake { fail mistake_in(options.cases, mistake) }
  ledger = if options.ledger is some(file) { load(file, ledger_file.read) } else { Ledger() }

  check_is_not_output(options.cases, options.out)
  check_is_not_output(options.pantries, options.out)
  if options.ledger is some(file) { check_is_not_output(file, options.out) }

  plan = week.plan(stock, pantries, ledger)
  text = report.write(stock, pantries, ledger, plan, options.first_week, options.by_item)
  save_ledger(options.out, ledger_file.write(plan.next_ledger), options.replace)
  io.write_stdout(text) catch e {
    message = "the ledger was saved, but the plan wasn't all printed ({e.unquoted()}); run it again"
    fail Failure { exit_code: 3, message }
  }
}

fn main() -> u8 {
  options = cli.read<Options>("fair-share") catch e { return cli.report(e) }
  run(options) catch failure {
    return io.report(failure.exit_code, "fair-share: {system.unquoted_line(failure.message)}")
  }

  0
}
