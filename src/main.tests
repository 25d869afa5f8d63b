// The tests that run the real main are in src/scenes, by subject.
import server/scenarios

// Runs a scene on a simulated machine, whose clock starts at 09:00 on 2027-03-01. It has this
// configuration, and an inbox with no runs.
pub fn with_config(config: Str, scene: fn()) {
  files: [(Str, [u8])] = [("products.json", config), ("in/README", "")]
  scenarios.run(main, autostart: false, files: files, scene)
}
