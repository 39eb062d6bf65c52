// Runs the real main on a simulated machine, for the tests in this folder and src/main.tests.
import server/scenarios { CommandResult, run_command }
import ../main

const storm: [u8] = embed "../../examples/storm.txt"

pub fn with_tool(scene: fn()) {
  scenarios.run(main.main, autostart: false, files: [("storm", storm.utf8_lossy())], scene)
}

pub fn expect_output(input: Str, output: Str) {
  with_tool(() => {
    expect run_command("", input: input) == CommandResult { stdout: output }
  })
}
