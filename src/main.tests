// These tests run the real main on a simulated machine.
import server/scenarios { CommandResult, run_command, write_file }

const town: [u8] = embed "../examples/town.json"

fn with_tool(scene: fn()) { scenarios.run(main, autostart: false, scene) }

test "a plant's file is read" with scenarios {
  with_tool(() => {
    write_file("town.json", town)
    expect run_command("town.json") == CommandResult { stdout: "3 tanks\n" }
  })
}

test "a missing file or a mistake in one exits with 2, and prints no timetable" with scenarios {
  with_tool(() => {
    expect run_command("x")
      == CommandResult { exit_code: 2, stderr: "blower: \"x\": no such file or folder\n" }
    write_file("bad.json", town.replace("1000", "0"))
    expect run_command("bad.json") == CommandResult {
      exit_code: 2,
      stderr: "blower: \"tanks[0].volume_m3\": must be from 0.000001 to 1e9\n",
    }
  })
}
