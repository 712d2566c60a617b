// The tests in runs/ run the real main on this simulated machine, with a file for each subject.
// They share the helpers in runs/drawn.tests, runs/expected.tests and runs/printed.tests.
import server/scenarios

pub const sample = "# size count\n8 100\n24 50\n30 40\n100 10\n1000\n"

pub fn with_tool(scene: fn()) {
  scenarios.run(main, autostart: false, files: [("in", sample)], scene)
}
