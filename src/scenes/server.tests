// Starts the real server for a scene, on a simulated network, disk and clock.
import server/scenarios { start, write_file }
import ../main

pub fn with_server(scene: fn()) {
  scenarios.run(main.main, settings: ["HEAD_NAME=head", "HEAD_PASSWORD=head password"], scene)
}

// A scene saved this, on the server that rounded shares up, let anyone join, and kept every head.
// It has the heads head and pat, and the panelists ann, bo, cy and dee@example.com. Its second
// color is a gray, with one study that accepted 0.70 lighter, stronger and greener. That study
// rejected (50.6, -0.2, 0.3), which is exactly on their edge, and a referred batch reads the same.
const old_data = embed "../../test/old_data/"

pub fn with_old_server(scene: fn()) {
  scenarios.run(main.main, autostart: false, () => {
    for (name, contents) in old_data { write_file("data/{name}", contents) }
    start_with_head("pat")
    scene()
  })
}

pub fn start_with_head(name: Str) { start(["HEAD_NAME={name}", "HEAD_PASSWORD={name} password"]) }
