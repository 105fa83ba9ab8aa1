// Runs the real main on a simulated machine, for the tests in end_to_end/, which has a file for
// each subject.
import server/scenarios { CommandResult, read_file, run_command, write_file }

pub fn with_tool(scene: fn()) { scenarios.run(main, autostart: false, scene) }

pub fn page_from(results: Str, arguments: Str) -> Text {
  write_file("r.txt", results)
  expect run_command("--results r.txt {arguments} -o page.svg") == CommandResult {}
  read_file("page.svg") else panic("no page was saved")
}

pub fn expect_refusal(arguments: Str, exit_code: Int, message: Str) {
  result = run_command(arguments)
  expect result.exit_code == exit_code and result.stdout == "" and result.stderr.contains(message)
}
