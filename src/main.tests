// Scenes run the real main on a simulated network, disk and clock.
import server/scenarios
// These are here so that stet eval has them.
import ./account { joined }
import ./rooms { friends }

// Starts the server, with no settings and no data, and runs a scene.
pub fn play(scene: fn()) { scenarios.run(main, scene) }
