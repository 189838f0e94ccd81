// Scenes run the real main on a simulated network, disk and clock.
import server/scenarios

import ./helpers/accounts { joined }  // so that stet eval has it

// Starts the server, with no settings and no data, and runs a scene.
pub fn with_server(scene: fn()) { scenarios.run(main, scene) }

pub fn serve() -> u8 { main() }
