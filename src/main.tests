// These run the real main on a simulated network and clock. The tests that do so are in scenes/, in
// a file for each feature.
import server/scenarios { HostProcess, start_command, wait }

pub fn with_server(scenario: fn()) {
  scenarios.run(main, settings: ["--listen", "127.0.0.1:8090"], scenario)
}

// For a scenario that sends the server other signals than SIGTERM, or needs it to stay down.
pub fn with_process(scenario: fn(HostProcess)) {
  scenarios.run(main, autostart: false, () => {
    server = start_command("--listen 127.0.0.1:8090")
    wait(1s)
    scenario(server)
  })
}
