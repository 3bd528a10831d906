// Runs the real main on a simulated machine, which has test/walk.json as the file "walk".
import server/scenarios
import ./main
import ./sample_studies { walk }

pub fn with_tool(scene: fn()) {
  scenarios.run(main.main, autostart: false, files: [("walk", walk)], scene)
}
