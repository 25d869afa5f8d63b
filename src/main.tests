// These tests run the real main on a simulated machine, whose clock starts at 09:00 on 2027-03-01.
// The sample product needs 2 members of 6 by 10:00, and 3 more for a reissue.
import server/scenarios
import ./samples { config_text }

pub fn with_tool(scene: fn()) {
  files: [(Str, [u8])] = [("products.json", config_text), ("in/README", "")]
  scenarios.run(main, autostart: false, files: files, scene)
}
