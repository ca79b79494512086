// Runs the real main on a simulated machine. The tests that do so are in command_tests/, with a
// file for each subject.
import server/scenarios { start_command }

pub const shower = """
  time,rain_mm
  2020-02-29T22:00,0
  2020-02-29T23:00,0
  2020-03-01T00:00,0.254
  2020-03-01T01:00,3
  """

// The machine has `shower` in shower.csv.
pub fn with_tool(scene: fn()) {
  scenarios.run(main, autostart: false, files: [("shower.csv", shower)], scene)
}

// The machine has this file in rain.csv.
pub fn with_rain(file: Str, scene: fn()) {
  scenarios.run(main, autostart: false, files: [("rain.csv", file)], scene)
}

test "a reader that goes away ends the tool with 141" with scenarios {
  with_tool(() => {
    process = start_command("levels shower.csv --roof 50 --use 240 --tank 15")
    process.close_output()
    expect process.wait_for_exit(1m) == 141
  })
}
