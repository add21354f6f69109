// The tests of the whole server are in scenes/, with a file for each subject. They build their
// requests by bodies.tests, and send them by scenes/planner.tests.
import server/scenarios

// Runs `scene` against the real server, on a simulated network, disk and clock.
pub fn with_server(scene: fn()) { scenarios.run(main, scene) }
