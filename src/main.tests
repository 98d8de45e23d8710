// These tests run the real main on a simulated machine. main_storms.tests and main_current.tests do
// the same for storms, and for the timetable that the operator runs now.
import json
import server/scenarios { CommandResult, run_command, write_file }
import ./plant_files { PlantFile, blower, one_tank, permit, pond, stormy_two_tanks, two_tanks }
import ./samples { reaction, town_file }

pub fn with_tool(scene: fn()) { scenarios.run(main, autostart: false, scene) }

// Runs the command with no annealing, so that it only tries evenly spaced runs.
pub fn run_on(works: PlantFile, grid: Int) -> CommandResult {
  write_file("plant.json", json.encode(works))
  run_command("--grid {grid} --rounds 0 plant.json")
}

test "the cheapest passing timetable is printed" with scenarios {
  with_tool(() => {
    // Ammonia rises from 1 toward 21 for three residence times, so it peaks at 21 - 20 / e³.
    expect run_on(pond, grid: 120) == CommandResult {
      stdout: """
        The cheapest passing timetable, of 14 tried:

        on     off        run     rest
        18:00  06:00  720 min  720 min

        Each day: 720 min of air, 120.0 kWh, costing 12.00 (nonstop would cost 48.00).

        mg/L             dry  limit   used
        ammonia peak  20.004   20.5  97.6%

        """,
    }
  })
}

test "the count of timetables tried goes up in steps of 256, and then adds never and always"
    with scenarios {
  set_time_limit(120s)
  with_tool(() => {
    works = PlantFile {
      ..two_tanks,
      blower: blower(30.0, min_run: 480, min_rest: 300),
      limits_mg_per_l: permit(`"ammonia": { "peak": 13.5 }`),
    }

    expect run_on(works, grid: 30) == CommandResult {
      stdout: """
        The cheapest passing timetable, of 514 tried:

        on     off        run     rest
        02:00  16:00  840 min  600 min

        Each day: 840 min of air, 420.0 kWh, costing 72.60 (nonstop would cost 139.20).

        mg/L             dry  limit   used
        ammonia peak  13.418   13.5  99.4%

        """,
    }
  })
}

test "it exits with 1 if nothing passes" with scenarios {
  with_tool(() => {
    works = PlantFile { ..pond, limits_mg_per_l: permit(`"ammonia": { "peak": 0.5 }`) }
    result = run_on(works, grid: 120)
    expect result.exit_code == 1 and result.stdout.starts_with("No timetable passed")
  })
}

test "a nearest miss that only misses by the tolerance shows no limit as over" with scenarios {
  with_tool(() => {
    works = PlantFile {
      ..pond,
      prices_per_kwh: [0.1, 0.3],
      limits_mg_per_l: permit(`"ammonia": { "peak": 1.001 }`),
    }

    expect run_on(works, grid: 720) == CommandResult {
      exit_code: 1,
      stdout: """
        No timetable passed, of 4 tried. This is the outflow of the nearest miss:

        mg/L            dry  limit   used
        ammonia peak  1.000  1.001  99.9%

        """,
    }
  })
}

test "a plant that's slow to simulate gets a warning, and then its answer" with scenarios {
  set_time_limit(120s)
  with_tool(() => {
    works = PlantFile {
      ..pond,
      blower: blower(10.0, min_run: 1440, min_rest: 1440),
      limits_mg_per_l: permit(`"ammonia": { "peak": 25 }`),
    }

    tiny = run_on(PlantFile { ..works, tanks: one_tank(0.4) }, grid: 10)
    expect tiny.exit_code == 0 and tiny.stderr.ends_with("each minute takes 26 steps\n")

    huge = run_on(PlantFile { ..works, tanks: one_tank(72000.0) }, grid: 10)
    expect huge.exit_code == 0
    expect huge.stderr == "blower: this will be slow, as the tanks hold 30 days of dry inflow\n"
  })
}

test "a plant that holds weeks of inflow is shown at its settled levels" with scenarios {
  set_time_limit(120s)
  with_tool(() => {
    works = PlantFile {
      ..pond,
      tanks: one_tank(60000.0),
      nitrification: reaction(0.05, 1.0),
      denitrification: reaction(0.02, 1.0),
      blower: blower(10.0, min_run: 1440, min_rest: 1440),
      prices_per_kwh: [0.1, 0.3],
      limits_mg_per_l: permit(`"ammonia": { "mean": 5 }`),
    }

    expect run_on(works, grid: 10) == CommandResult {
      stdout: """
        The cheapest passing timetable, of 2 tried:

        Run the blower all day.

        Each day: 1440 min of air, 240.0 kWh, costing 48.00 (nonstop would cost 48.00).

        mg/L            dry  limit   used
        ammonia mean  1.782      5  35.6%

        """,
      stderr: "blower: this will be slow, as the tanks hold 25 days of dry inflow\n",
    }
  })
}

test "a missing file or a mistake in one exits with 2, and prints no timetable" with scenarios {
  with_tool(() => {
    expect run_command("x")
      == CommandResult { exit_code: 2, stderr: "blower: \"x\": no such file or folder\n" }
    write_file("bad.json", town_file.replace(`"volume_m3": 1000`, `"volume_m3": 0`))
    expect run_command("bad.json") == CommandResult {
      exit_code: 2,
      stderr: "blower: \"tanks[0].volume_m3\": must be from 0.000001 to 1e9\n",
    }
  })
}

test "a misspelled pollutant exits with 2, and is named" with scenarios {
  with_tool(() => {
    limits_mg_per_l = permit(`"ammonia": { "peak": 10 }, "total_nitrogn": { "mean": 12 }`)
    result = run_on(PlantFile { ..two_tanks, limits_mg_per_l }, grid: 10)
    expect result.exit_code == 2 and result.stdout == "" and result.stderr.contains("total_nitrogn")
  })
}

test "a blank limit exits with 2, and names its pollutant" with scenarios {
  set_time_limit(120s)
  with_tool(() => {
    (limits, mistake) = each(
      (`"ammonia": { "peak": null }, "nitrate": { "mean": 14 }`, `ammonia.peak": is null`),
      (
        `"ammonia": { "peak": 10 }, "total_nitrogen": {}`,
        `total_nitrogen": needs a peak or a mean`,
      ),
    )

    expect run_on(PlantFile { ..stormy_two_tanks, limits_mg_per_l: permit(limits) }, grid: 720)
      == CommandResult { exit_code: 2, stderr: "blower: \"limits_mg_per_l.{mistake}\n" }
  })
}
