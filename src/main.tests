// Helpers that run the real main on a simulated machine. The tests that use them are in command/,
// with a file for each subject.
import server/scenarios { CommandResult, read_file, run_command }

pub const cases_csv = "item,cases,chilled\nRice,1,no\n"
pub const pantries_csv = "pantry,need,fridge_space\nOak,3,0\nElm,1,0\n"
pub const last_csv = "pantry,owed\nOak,-0.5\nElm,0.5\n"

// Runs `scene` on a machine that has three files, called cases, pantries and last.
pub fn with_tool(
  cases: Str = cases_csv,
  pantries: Str = pantries_csv,
  last: Str = last_csv,
  scene: fn(),
) {
  files: [(Str, [u8])] = [("cases", cases), ("pantries", pantries), ("last", last)]
  scenarios.run(main, autostart: false, files: files, scene)
}

pub fn failure(exit_code: u8, message: Str) -> CommandResult {
  CommandResult { exit_code, stderr: "fair-share: {message}\n" }
}

// Runs a week on the cases and the pantries, and expects it to print just this plan.
pub fn expect_report(options: Str, stdout: Str) {
  expect run_command("cases pantries {options}") == CommandResult { exit_code: 0, stdout }
}

// Runs a first week, and expects it to stop at a mistake in a file, with nothing printed or saved.
pub fn expect_mistake(cases: Str, pantries: Str, message: Str) {
  with_tool(cases, pantries, () => {
    expect run_command("cases pantries --first-week --out next") == failure(1, message)
    expect read_file("next") is none
  })
}
