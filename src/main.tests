// The scenes that run the whole server are in src/scenes, a file for each subject.
import server/scenarios

pub fn with_server(scene: fn()) {
  scenarios.run(main, settings: ["MANAGER_NAME=meera", "MANAGER_PASSWORD=meera password"], scene)
}
