// Runs the real main on a simulated machine, for the tests in this folder and in main.tests.
import server/scenarios
import ../main

pub const example: Str = embed "../../examples/hidden.txt"

// The machine has the example as hidden.txt.
pub fn with_tool(scene: fn()) {
  scenarios.run(main.main, autostart: false, files: [("hidden.txt", example)], scene)
}
