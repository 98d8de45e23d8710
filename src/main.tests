// These tests run the real main on a simulated machine.
import server/scenarios { CommandResult, run_command, write_file }

const town: [u8] = embed "../examples/town.json"

fn with_tool(scene: fn()) { scenarios.run(main, autostart: false, scene) }

// With these minimums, the only timetables are never on, always on and one run of 12 hours.
const pond = """
  \{
    "tanks": [\{ "volume_m3": 400, "aerated": true }],
    "nitrification": \{ "mg_per_l_per_hour": 10, "half_saturation_mg_per_l": 1 },
    "denitrification": \{ "mg_per_l_per_hour": 5, "half_saturation_mg_per_l": 1 },
    "blower": \{ "kilowatts": 10, "min_run_minutes": 720, "min_rest_minutes": 720 },
    "prices_per_kwh": [0.1, 0.3, 0.3, 0.1],
    "dry": \{ "flow_m3_per_hour": [100], "ammonia_mg_per_l": [21] },
    "limits_mg_per_l": \{ "ammonia": \{ "peak": 20.5 } }
  }
  """

test "the cheapest passing timetable is printed" with scenarios {
  with_tool(() => {
    write_file("pond.json", pond)

    // Ammonia rises from 1 toward 21 for three residence times, so it peaks at 21 - 20 / e³.
    expect run_command("pond.json --grid 120 --rounds 0") == CommandResult {
      stdout: """
        The cheapest passing timetable, of 14 tried:

        on     off        run     rest
        18:00  06:00  720 min  720 min

        Each day: 720 min of air, 120.0 kWh, costing 12.00 (nonstop would cost 48.00).

        mg/L             dry  limit   used
        ammonia peak  20.004   20.5  97.6%

        """,
    }
  })
}

test "it exits with 1 if nothing passes" with scenarios {
  with_tool(() => {
    write_file("pond.json", pond.replace("20.5", "0.5"))
    result = run_command("pond.json --grid 120 --rounds 0")
    expect result.exit_code == 1 and result.stdout.starts_with("No timetable passed")
  })
}

test "a plant that's slow to simulate gets a warning, and then its answer" with scenarios {
  set_time_limit(120s)
  with_tool(() => {
    rigid = pond.replace("720", "1440").replace("20.5", "25")
    write_file("tiny.json", rigid.replace("400", "0.4"))
    tiny = run_command("tiny.json --rounds 0")
    expect tiny.exit_code == 0 and tiny.stderr.ends_with("each minute takes 26 steps\n")

    write_file("huge.json", rigid.replace("400", "72000"))
    huge = run_command("huge.json --rounds 0")
    expect huge.exit_code == 0
    expect huge.stderr == "blower: this will be slow, as the tanks hold 30 days of dry inflow\n"
  })
}

test "a missing file or a mistake in one exits with 2, and prints no timetable" with scenarios {
  with_tool(() => {
    expect run_command("x")
      == CommandResult { exit_code: 2, stderr: "blower: \"x\": no such file or folder\n" }
    write_file("bad.json", town.replace("1000", "0"))
    expect run_command("bad.json") == CommandResult {
      exit_code: 2,
      stderr: "blower: \"tanks[0].volume_m3\": must be from 0.000001 to 1e9\n",
    }
  })
}
