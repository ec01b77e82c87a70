// Runs the real main on a simulated machine, for the tests of any topic.
import server/scenarios { run_command, write_file }
import ./bench { Bench }
import ../main

pub fn with_tool(scene: fn()) { scenarios.run(main.main, autostart: false, scene) }

// What the command prints for this bench's log.
pub fn report_on(bench: Bench, options: Str = "") -> Text {
  write_file("log", bench.log())
  ran = run_command("log {options}")
  expect ran.exit_code == 0 and ran.stderr == ""
  ran.stdout
}
