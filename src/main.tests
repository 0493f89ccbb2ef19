// Starts the real server on a simulated network, disk and clock, for the tests in scenes/. They're
// filed by subject, and the steps that they share are in scenes/steps.tests.
import server/scenarios
import ./luck { LoadedDice }

const steward_settings: [Str] = ["STEWARD_NAME=steward", "STEWARD_PASSWORD=steward password"]

pub fn with_server(scenario: fn()) { scenarios.run(main, settings: steward_settings, scenario) }

// The same, but `Luck` chooses the weather and each seed's heft.
pub fn with_luck(scenario: fn()) {
  scenarios.run(() => main_with_luck(), settings: steward_settings, scenario)
}

fn main_with_luck() -> u8 {
  with Random = LoadedDice {} { return main() }
}
