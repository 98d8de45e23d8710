// These tests run the real main on a simulated machine.
import server/scenarios { CommandResult, run_command, write_file }
import ./limits { Measure, Pollutant, tolerance }
import ./plain
import ./samples { town_file }
import ./timetable { Run, Timetable }

fn with_tool(scene: fn()) { scenarios.run(main, autostart: false, scene) }

// With these minimums, the only timetables are never on, always on and one run of 12 hours.
const pond = """
  \{
    "tanks": [\{ "volume_m3": 400, "aerated": true }],
    "nitrification": \{ "mg_per_l_per_hour": 10, "half_saturation_mg_per_l": 1 },
    "denitrification": \{ "mg_per_l_per_hour": 5, "half_saturation_mg_per_l": 1 },
    "blower": \{ "kilowatts": 10, "min_run_minutes": 720, "min_rest_minutes": 720 },
    "prices_per_kwh": [0.1, 0.3, 0.3, 0.1],
    "dry": \{ "flow_m3_per_hour": [100], "ammonia_mg_per_l": [21] },
    "limits_mg_per_l": \{ "ammonia": \{ "peak": 20.5 } }
  }
  """

test "the cheapest passing timetable is printed" with scenarios {
  with_tool(() => {
    write_file("pond.json", pond)

    // Ammonia rises from 1 toward 21 for three residence times, so it peaks at 21 - 20 / e³.
    expect run_command("pond.json --grid 120 --rounds 0") == CommandResult {
      stdout: """
        The cheapest passing timetable, of 14 tried:

        on     off        run     rest
        18:00  06:00  720 min  720 min

        Each day: 720 min of air, 120.0 kWh, costing 12.00 (nonstop would cost 48.00).

        mg/L             dry  limit   used
        ammonia peak  20.004   20.5  97.6%

        """,
    }
  })
}

test "it exits with 1 if nothing passes" with scenarios {
  with_tool(() => {
    write_file("pond.json", pond.replace("20.5", "0.5"))
    result = run_command("pond.json --grid 120 --rounds 0")
    expect result.exit_code == 1 and result.stdout.starts_with("No timetable passed")
  })
}

test "a plant that's slow to simulate gets a warning, and then its answer" with scenarios {
  set_time_limit(120s)
  with_tool(() => {
    rigid = pond.replace("720", "1440").replace("20.5", "25")
    write_file("tiny.json", rigid.replace("400", "0.4"))
    tiny = run_command("tiny.json --rounds 0")
    expect tiny.exit_code == 0 and tiny.stderr.ends_with("each minute takes 26 steps\n")

    write_file("huge.json", rigid.replace("400", "72000"))
    huge = run_command("huge.json --rounds 0")
    expect huge.exit_code == 0
    expect huge.stderr == "blower: this will be slow, as the tanks hold 30 days of dry inflow\n"
  })
}

test "a missing file or a mistake in one exits with 2, and prints no timetable" with scenarios {
  with_tool(() => {
    expect run_command("x")
      == CommandResult { exit_code: 2, stderr: "blower: \"x\": no such file or folder\n" }
    write_file("bad.json", town_file.replace(`"volume_m3": 1000`, `"volume_m3": 0`))
    expect run_command("bad.json") == CommandResult {
      exit_code: 2,
      stderr: "blower: \"tanks[0].volume_m3\": must be from 0.000001 to 1e9\n",
    }
  })
}

// The plants below are the rain ticket's. Each lacks its storms and its limits.
const basin = """
  "tanks": [\{ "volume_m3": 600, "aerated": true }],
  "nitrification": \{ "mg_per_l_per_hour": 0, "half_saturation_mg_per_l": 1 },
  "denitrification": \{ "mg_per_l_per_hour": 0, "half_saturation_mg_per_l": 1 },
  "blower": \{ "kilowatts": 10, "min_run_minutes": 720, "min_rest_minutes": 720 },
  "prices_per_kwh": [0.2],
  "dry": \{ "flow_m3_per_hour": [100], "ammonia_mg_per_l": [10], "nitrate_mg_per_l": [2] }
  """

const two_tanks = """
  "tanks": [\{ "volume_m3": 400, "aerated": false }, \{ "volume_m3": 1600, "aerated": true }],
  "recycle_m3_per_hour": 240,
  "nitrification": \{ "mg_per_l_per_hour": 6, "half_saturation_mg_per_l": 1 },
  "denitrification": \{ "mg_per_l_per_hour": 3, "half_saturation_mg_per_l": 0.5 },
  "blower": \{ "kilowatts": 30, "min_run_minutes": 120, "min_rest_minutes": 120 },
  "prices_per_kwh": [0.1, 0.11, 0.13, 0.19, 0.23, 0.2, 0.17, 0.18, 0.35, 0.31, 0.21, 0.14],
  "dry": \{
    "flow_m3_per_hour": [60, 70, 140, 110, 130, 90],
    "ammonia_mg_per_l": [24, 32, 40, 30, 34, 28]
  }
  """

const flush = """
  \{
    "name": "flush", "between": ["22:00", "02:00"], "every_minutes": 90,
    "rain": \{ "minutes": 180, "flow_m3_per_hour": [100], "ammonia_mg_per_l": [31] }
  }
  """

const cloudburst = """
  "name": "cloudburst",
  "rain": \{ "minutes": 180, "flow_m3_per_hour": [300, 420, 100], "ammonia_mg_per_l": [25, 6, 0] }
  """

const basin_limits = `"ammonia": { "peak": 20, "mean": 15 }, "nitrate": { "peak": 4 }`
const two_tank_limits = `"ammonia": { "peak": 10 }, "nitrate": { "mean": 14 }`

fn try_storms(works: Str, storms: Str, limits: Str, grid: Int) -> CommandResult {
  write_file("plant.json", "\{{works}, \"storms\": [{storms}], \"limits_mg_per_l\": \{{limits}}}")
  run_command("--grid {grid} --rounds 0 plant.json")
}

test "a window may run through midnight, and each row names its own worst start" with scenarios {
  with_tool(() => {
    expect try_storms(basin, flush, basin_limits, grid: 720) == CommandResult {
      stdout: """
        The cheapest passing timetable, of 4 tried:

        Leave the blower off all day.

        Each day: 0 min of air, 0.0 kWh, costing 0.00 (nonstop would cost 48.00).

        mg/L             dry   flush   from  limit   used
        ammonia peak  10.000  16.637  22:00     20  83.2%
        ammonia mean  10.000  12.304  23:30     15  82.0%
        nitrate peak   2.000   2.000      -      4  50.0%

        flush: tried 3 of 241 possible starts. The rest may break a limit. Lower every_minutes to try more.

        """,
    }
  })
}

test "rain with no window is tried at every half hour" with scenarios {
  set_time_limit(120s)
  with_tool(() => {
    expect try_storms(two_tanks, "\{{cloudburst}}", two_tank_limits, grid: 120) == CommandResult {
      stdout: """
        The cheapest passing timetable, of 187 tried:

        on     off        run     rest
        02:00  04:00  120 min  120 min
        06:00  08:00  120 min  120 min
        10:00  12:00  120 min  120 min
        14:00  16:00  120 min  120 min
        18:00  20:00  120 min  120 min
        22:00  00:00  120 min  120 min

        Each day: 720 min of air, 360.0 kWh, costing 67.80 (nonstop would cost 139.20).

        mg/L            dry  cloudburst   from  limit   used
        ammonia peak  6.331       9.590  12:00     10  95.9%
        nitrate mean  3.957       4.330  02:30     14  30.9%

        cloudburst: tried 48 of 1,440 possible starts. The rest may break a limit. Lower every_minutes to try more.

        """,
    }
  })
}

test "equal times give one start, and a storm with an inflow has no from" with scenarios {
  set_time_limit(120s)
  with_tool(() => {
    storms = """
      \{ {cloudburst}, "between": ["05:15", "05:15"] },
      \{ "name": "damp", "inflow": \{ "flow_m3_per_hour": [150], "ammonia_mg_per_l": [27] } }
      """

    expect try_storms(two_tanks, storms, two_tank_limits, grid: 120) == CommandResult {
      stdout: """
        The cheapest passing timetable, of 187 tried:

        on     off        run     rest
        00:00  02:00  120 min  168 min
        04:48  06:48  120 min  168 min
        09:36  11:36  120 min  168 min
        14:24  16:24  120 min  168 min
        19:12  21:12  120 min  168 min

        Each day: 600 min of air, 300.0 kWh, costing 55.44 (nonstop would cost 139.20).

        mg/L            dry  cloudburst   from   damp  limit   used
        ammonia peak  8.107       8.798  05:15  8.126     10  88.0%
        nitrate mean  3.283       3.604  05:15  3.623     14  25.9%

        """,
    }
  })
}

test "rain may last for days, and fall while no sewage flows" with scenarios {
  with_tool(() => {
    works = basin.replace(
      `[100], "ammonia_mg_per_l": [10], "nitrate_mg_per_l": [2]`,
      `[0, 150, 100, 0], "ammonia_mg_per_l": [5, 12, 8, 5]`,
    )

    thaw = """
      \{
        "name": "thaw", "between": ["06:00", "18:00"], "every_minutes": 240,
        "rain": \{
          "minutes": 2100,
          "flow_m3_per_hour": [20, 0, 40, 60, 80, 120, 52],
          "nitrate_mg_per_l": [1, 3, 6, 14]
        }
      }
      """

    limits = `"nitrate": { "peak": 12, "mean": 8 }, "total_nitrogen": { "mean": 15 }`
    expect try_storms(works, thaw, limits, grid: 720) == CommandResult {
      stdout: """
        The cheapest passing timetable, of 4 tried:

        Leave the blower off all day.

        Each day: 0 min of air, 0.0 kWh, costing 0.00 (nonstop would cost 48.00).

        mg/L                    dry    thaw   from  limit   used
        nitrate peak          0.000  10.778  18:00     12  89.8%
        nitrate mean          0.000   4.845  18:00      8  60.6%
        total nitrogen mean  10.400  11.424  14:00     15  76.2%

        thaw: tried 4 of 721 possible starts. The rest may break a limit. Lower every_minutes to try more.

        """,
    }
  })
}

test "the nearest miss is shown at its worst starts" with scenarios {
  set_time_limit(120s)
  with_tool(() => {
    works = two_tanks.replace("240", "200")
    storm = "\{{cloudburst}, \"every_minutes\": 100}".replace("420", "440")
    expect try_storms(works, storm, `"ammonia": { "peak": 3, "mean": 2 }`, grid: 240)
      == CommandResult {
        exit_code: 1,
        stdout: """
          No timetable passed, of 56 tried. This is the outflow of the nearest miss:

          mg/L            dry  cloudburst   from  limit    used
          ammonia peak  1.176       4.150  10:00      3  138.3%  over
          ammonia mean  0.613       1.528  10:00      2   76.4%

          """,
      }
  })
}

test "a mistake in a rain storm exits with 2, and names its field" with scenarios {
  with_tool(() => {
    (from, to, field) = each(
      (`"flush",`, `"flush", "days": 1,`, "days"),
      ("[100]", "[100, 100, 100, 100, 100, 100, 100, 100]", "rain"),
      ("02:00", "24:00", "between"),
    )

    result = try_storms(basin, flush.replace(from, to), basin_limits, grid: 10)
    expect result.exit_code == 2 and result.stdout == "" and result.stderr.contains(field)
  })
}

// The plants below are the comparison ticket's.
const damp = `{ "name": "damp", "inflow": { "flow_m3_per_hour": [150], "ammonia_mg_per_l": [27] } }`
const morning_and_damp = "\{ {cloudburst}, \"between\": [\"05:15\", \"05:15\"] }, {damp}"

fn running(works: Str, runs: Str) -> Text { "{works}, \"current_timetable\": {runs}" }

test "current runs that overlap or touch exit with 2, even across midnight" with scenarios {
  with_tool(() => {
    runs = each(
      `[["05:00", "09:00"], ["13:00", "17:00"], ["22:00", "05:30"]]`,
      `[["00:00", "03:00"], ["12:00", "15:00"], ["21:00", "00:00"]]`,
    )

    expect try_storms(running(two_tanks, runs), morning_and_damp, two_tank_limits, grid: 10)
      == CommandResult {
        exit_code: 2,
        stderr: "blower: \"current_timetable\": has runs that overlap or touch\n",
      }
  })
}

test "the saving is rounded from exact costs, so it needn't match the printed ones" with scenarios {
  set_time_limit(120s)
  with_tool(() => {
    works = running(
      two_tanks.replace(`"kilowatts": 30`, `"kilowatts": 37`),
      `[["22:30", "01:00"], ["06:00", "09:15"], ["11:40", "14:40"], ["17:00", "20:00"]]`,
    )

    expect try_storms(works, morning_and_damp, two_tank_limits, grid: 120) == CommandResult {
      stdout: """
        The cheapest passing timetable, of 187 tried:

        on     off        run     rest
        00:00  02:00  120 min  168 min
        04:48  06:48  120 min  168 min
        09:36  11:36  120 min  168 min
        14:24  16:24  120 min  168 min
        19:12  21:12  120 min  168 min

        Each day: 600 min of air, 370.0 kWh, costing 68.38 (nonstop would cost 171.68).
        Your current timetable costs 91.54, so this saves 23.17 a day.

        mg/L            dry  cloudburst   from   damp  limit   used
        ammonia peak  8.107       8.798  05:15  8.126     10  88.0%
        nitrate mean  3.283       3.604  05:15  3.623     14  25.9%

        """,
    }
  })
}

test "a lone run with equal times costs what nonstop does" with scenarios {
  set_time_limit(120s)
  with_tool(() => {
    works = running(two_tanks, `[["07:00", "07:00"]]`)
    expect try_storms(works, morning_and_damp, `"ammonia": { "peak": 10 }`, grid: 120)
      == CommandResult {
        stdout: """
          The cheapest passing timetable, of 187 tried:

          on     off        run     rest
          00:00  02:00  120 min  168 min
          04:48  06:48  120 min  168 min
          09:36  11:36  120 min  168 min
          14:24  16:24  120 min  168 min
          19:12  21:12  120 min  168 min

          Each day: 600 min of air, 300.0 kWh, costing 55.44 (nonstop would cost 139.20).
          Your current timetable costs 139.20, so this saves 83.76 a day.

          mg/L            dry  cloudburst   from   damp  limit   used
          ammonia peak  8.107       8.798  05:15  8.126     10  88.0%

          """,
      }
  })
}

test "a cheaper current timetable is kept, with its runs in order" with scenarios {
  set_time_limit(120s)
  with_tool(() => {
    works = running(two_tanks, """
      [["13:30", "15:40"], ["23:45", "01:45"], ["19:00", "21:00"],
       ["09:30", "11:30"], ["04:30", "06:30"]]
      """)

    expect try_storms(works, morning_and_damp, two_tank_limits, grid: 120) == CommandResult {
      stdout: """
        Keep your current timetable. Nothing cheaper passed, of 187 tried:

        on     off        run     rest
        04:30  06:30  120 min  180 min
        09:30  11:30  120 min  120 min
        13:30  15:40  130 min  200 min
        19:00  21:00  120 min  165 min
        23:45  01:45  120 min  165 min

        Each day: 610 min of air, 305.0 kWh, costing 54.60 (nonstop would cost 139.20).

        mg/L            dry  cloudburst   from   damp  limit   used
        ammonia peak  8.115       8.549  05:15  8.132     10  85.5%
        nitrate mean  3.453       3.704  05:15  3.795     14  27.1%

        """,
    }
  })
}

test "a tie goes to the current timetable, though it has more starts" with scenarios {
  set_time_limit(120s)
  with_tool(() => {
    works = running(
      two_tanks
        .replace(`120, "min_rest_minutes": 120`, `60, "min_rest_minutes": 180`)
        .replace("0.1, 0.11, 0.13, 0.19, 0.23, 0.2, 0.17, 0.18, 0.35, 0.31, 0.21, 0.14", "0.2"),
      `[["02:00", "03:30"], ["08:00", "10:30"], ["13:50", "16:30"], ["19:50", "22:10"]]`,
    )

    expect try_storms(works, damp, `"ammonia": { "peak": 13 }`, grid: 120) == CommandResult {
      stdout: """
        Keep your current timetable. Nothing cheaper passed, of 187 tried:

        on     off        run     rest
        02:00  03:30   90 min  270 min
        08:00  10:30  150 min  200 min
        13:50  16:30  160 min  200 min
        19:50  22:10  140 min  230 min

        Each day: 540 min of air, 270.0 kWh, costing 54.00 (nonstop would cost 144.00).

        mg/L            dry    damp  limit   used
        ammonia peak  9.252  10.875     13  83.7%

        """,
    }
  })
}

test "a kept timetable is shown at its own worst starts" with scenarios {
  set_time_limit(120s)
  with_tool(() => {
    works = running(
      two_tanks,
      `[["00:30", "03:01"], ["08:15", "10:50"], ["12:50", "16:05"], ["18:45", "21:00"]]`,
    )

    storm = "\{{cloudburst}, \"every_minutes\": 180}"
    limits = `"ammonia": { "peak": 9 }, "total_nitrogen": { "mean": 10 }`
    expect try_storms(works, storm, limits, grid: 240) == CommandResult {
      stdout: """
        Keep your current timetable. Nothing cheaper passed, of 56 tried:

        on     off        run     rest
        00:30  03:01  151 min  314 min
        08:15  10:50  155 min  120 min
        12:50  16:05  195 min  160 min
        18:45  21:00  135 min  210 min

        Each day: 636 min of air, 318.0 kWh, costing 60.48 (nonstop would cost 139.20).

        mg/L                   dry  cloudburst   from  limit   used
        ammonia peak         6.941       8.811  12:00      9  97.9%
        total nitrogen mean  8.247       9.506  15:00     10  95.1%

        cloudburst: tried 8 of 1,440 possible starts. The rest may break a limit. Lower every_minutes to try more.

        """,
    }
  })
}

test "an empty list is a blower that's off all day" with scenarios {
  with_tool(() => {
    expect try_storms(running(basin, "[]"), flush, basin_limits, grid: 720) == CommandResult {
      stdout: """
        Keep your current timetable. Nothing cheaper passed, of 4 tried:

        Leave the blower off all day.

        Each day: 0 min of air, 0.0 kWh, costing 0.00 (nonstop would cost 48.00).

        mg/L             dry   flush   from  limit   used
        ammonia peak  10.000  16.637  22:00     20  83.2%
        ammonia mean  10.000  12.304  23:30     15  82.0%
        nitrate peak   2.000   2.000      -      4  50.0%

        flush: tried 3 of 241 possible starts. The rest may break a limit. Lower every_minutes to try more.

        """,
    }
  })
}

test "a timetable that can't be kept gets the usual answer, and the reason" with scenarios {
  with_tool(() => {
    (runs, limit, reason) = each(
      ("[]", "20.5", "its ammonia peak of 21.000 is over the limit of 20.5"),
      ("[]", "0.5", "its ammonia peak of 21.000 is over the limit of 0.5"),
      ("[]", "21.01", "its ammonia peak of 21.000 is within the tolerance of the limit of 21.01"),
      (`[["18:00", "05:59"]]`, "20.5", "a run or a rest is shorter than the blower's minimum"),
    )

    works = pond.replace("20.5", limit)
    write_file("usual.json", works)
    write_file("mine.json", works.replace(`"dry":`, "\"current_timetable\": {runs}, \"dry\":"))
    expect run_command("mine.json --grid 120 --rounds 0") == CommandResult {
      ..run_command("usual.json --grid 120 --rounds 0"),
      stderr: "blower: your current timetable can't be kept, as {reason}\n",
    }
  })
}

// The plants below are those of the ticket on missed breaches.
test "a blank limit exits with 2, and names its pollutant" with scenarios {
  set_time_limit(120s)
  with_tool(() => {
    (limits, mistake) = each(
      (`"ammonia": { "peak": null }, "nitrate": { "mean": 14 }`, `ammonia.peak": is null`),
      (
        `"ammonia": { "peak": 10 }, "total_nitrogen": {}`,
        `total_nitrogen": needs a peak or a mean`,
      ),
    )

    expect try_storms(two_tanks, morning_and_damp, limits, grid: 720)
      == CommandResult { exit_code: 2, stderr: "blower: \"limits_mg_per_l.{mistake}\n" }
  })
}

fn objections(reasons: [Str]) -> Text {
  reasons.map(reason => "blower: your current timetable can't be kept, as {reason}\n").join("")
}

test "a near miss doesn't hide a breach of a later limit" with scenarios {
  set_time_limit(120s)
  with_tool(() => {
    works = running(two_tanks.replace("240", "260"), """
      [["13:30", "15:40"], ["23:45", "01:45"], ["19:00", "21:00"],
       ["09:30", "11:30"], ["04:30", "06:30"]]
      """)

    limits = `"ammonia": { "peak": 8.545 }, "nitrate": { "peak": 6 }`
    expect try_storms(works, morning_and_damp, limits, grid: 120) == CommandResult {
      exit_code: 1,
      stdout: """
        No timetable passed, of 187 tried. This is the outflow of the nearest miss:

        mg/L            dry  cloudburst   from   damp  limit    used
        ammonia peak  8.037       8.454  05:15  8.049  8.545   98.9%
        nitrate peak  8.220       8.347  05:15  8.230      6  139.1%  over

        """,
      stderr: objections([
        "its ammonia peak of 8.540 is within the tolerance of the limit of 8.545",
        "its nitrate peak of 9.411 is over the limit of 6",
      ]),
    }
  })
}

test "a broken minimum doesn't hide a breach, or change the report" with scenarios {
  set_time_limit(120s)
  with_tool(() => {
    works = running(
      two_tanks,
      `[["01:00", "02:30"], ["09:00", "11:00"], ["14:00", "16:00"], ["20:00", "22:00"]]`,
    )

    expect try_storms(works, morning_and_damp, two_tank_limits, grid: 120) == CommandResult {
      ..try_storms(two_tanks, morning_and_damp, two_tank_limits, grid: 120),
      stderr: objections([
        "a run or a rest is shorter than the blower's minimum",
        "its ammonia peak of 13.570 is over the limit of 10",
      ]),
    }
  })
}

// Where a limit is, and how many tolerances above the current timetable's level that puts it.
table Room  | tolerances: F64 | words: Str? {
  not_given | 0.0             | none
  clear     | 3.0             | none
  narrow    | 0.5             | "within the tolerance of"
  broken    | -3.0            | "over"
}

test "every reason is given, once and in order, whichever limits and minimums are missed" (
  rooms: [[Room; 2]; 3],
  is_short: Bool,
) with scenarios {
  set_time_limit(120s)

  // Power is free, so nothing is cheaper than the current timetable.
  free = pond.replace("0.1, 0.3, 0.3, 0.1", "0")
  (minutes, off) = if is_short { (600, "10:00") } else { (720, "12:00") }
  outflow = plain.run(plant.parse(free), Timetable { runs: [Run(0, minutes)] }, 4)[0]
  var reasons = List<Text>(), entries = List<Text>()
  if is_short {
    reasons.push("a run or a rest is shorter than the blower's minimum")
  }

  for i, pollutant in Pollutant.all {
    var fields = List<Text>()
    for j, measure in Measure.all {
      room = rooms[i][j]
      if room == :not_given { continue }
      level = outflow.level(pollutant, measure)
      limit = level + room.tolerances * tolerance(level)
      fields.push("\"{measure.name}\": {limit}")
      how = room.words else continue
      reasons.push(
        "its {pollutant.title} {measure.name} of {level.to_fixed(3)} is {how} the limit of {limit}"
      )
    }

    // The file's order isn't the report's.
    if not fields.is_empty() {
      entries.insert(0, "\"{pollutant.name}\": \{{fields.join(", ")}}")
    }
  }

  if entries.is_empty() { entries.push(`"ammonia": { "peak": 100 }`) }
  works = free
    .replace(`"ammonia": { "peak": 20.5 }`, entries.join(", "))
    .replace(`"dry":`, "\"current_timetable\": [[\"00:00\", \"{off}\"]], \"dry\":")
  with_tool(() => {
    write_file("mine.json", works)
    result = run_command("mine.json --grid 720 --rounds 0")
    expect result.stderr == objections(reasons.map(reason => reason[..]))
    expect result.stdout.starts_with("Keep") == reasons.is_empty()
  })
}

test "the report ends with each rain whose window has minutes that weren't tried" with scenarios {
  set_time_limit(120s)
  with_tool(() => {
    storms = """
      \{
        "name": "thaw", "between": ["23:50", "00:10"],
        "rain": \{ "minutes": 240, "flow_m3_per_hour": [150], "ammonia_mg_per_l": [19] }
      },
      \{ {cloudburst.replace("cloudburst", "burst")}, "between": ["10:00", "10:05"], "every_minutes": 1 },
      {damp},
      \{ {cloudburst}, "between": ["06:00", "19:00"], "every_minutes": 360 }
      """

    expect try_storms(two_tanks, storms, `"ammonia": { "peak": 11 }`, grid: 240) == CommandResult {
      stdout: """
        The cheapest passing timetable, of 56 tried:

        on     off        run     rest
        00:00  02:00  120 min  168 min
        04:48  06:48  120 min  168 min
        09:36  11:36  120 min  168 min
        14:24  16:24  120 min  168 min
        19:12  21:12  120 min  168 min

        Each day: 600 min of air, 300.0 kWh, costing 55.44 (nonstop would cost 139.20).

        mg/L            dry   thaw   from  burst   from   damp  cloudburst   from  limit   used
        ammonia peak  8.107  8.317  23:50  9.724  10:05  8.126      10.680  18:00     11  97.1%

        thaw: tried 1 of 21 possible starts. The rest may break a limit. Lower every_minutes to try more.
        cloudburst: tried 3 of 781 possible starts. The rest may break a limit. Lower every_minutes to try more.

        """,
    }
  })
}
