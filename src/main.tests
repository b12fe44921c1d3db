// Starts the real server on a simulated network, disk and clock, for the tests in src/scenes.
import server/scenarios

const clerk_settings = ["CLERK_NAME=clerk", "CLERK_PASSWORD=clerk password"]

pub fn with_server(scenario: fn()) { scenarios.run(main, settings: clerk_settings, scenario) }

// test/run.py reaches the real limit.
fn small_main() -> u8 {
  serve(10) catch e { panic("the server failed: {e}") }
  0
}

pub fn with_ten_bytes_a_proposal(scenario: fn()) {
  scenarios.run(small_main, settings: clerk_settings, scenario)
}
