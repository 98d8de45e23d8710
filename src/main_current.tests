// Runs the command on plants that have a current timetable to compare with.
import json
import server/scenarios { CommandResult }
import ./limits { Measure, Pollutant, tolerance }
import ./main { run_on, with_tool }
import ./plain
import ./plant { Blower }
import ./plant_files {
  PlantFile, Runs, StormEntry, basin, blower, cloudburst, damp, flush, permit, pond,
  stormy_two_tanks, two_tanks,
}
import ./timetable { Run, Timetable }

// In `stormy_two_tanks`, this passes, and is cheaper than any evenly spaced runs that do.
const thrifty: Runs = [
  ("13:30", "15:40"),
  ("23:45", "01:45"),
  ("19:00", "21:00"),
  ("09:30", "11:30"),
  ("04:30", "06:30"),
]

test "current runs that overlap or touch exit with 2, even across midnight" with scenarios {
  with_tool(() => {
    current_timetable: Runs = each(
      [("05:00", "09:00"), ("13:00", "17:00"), ("22:00", "05:30")],
      [("00:00", "03:00"), ("12:00", "15:00"), ("21:00", "00:00")],
    )

    expect run_on(PlantFile { ..stormy_two_tanks, current_timetable }, grid: 10) == CommandResult {
      exit_code: 2,
      stderr: "blower: \"current_timetable\": has runs that overlap or touch\n",
    }
  })
}

// A cheaper timetable passes.

test "the saving is rounded from exact costs, so it needn't match the printed ones" with scenarios {
  set_time_limit(120s)
  with_tool(() => {
    works = PlantFile {
      ..stormy_two_tanks,
      blower: Blower { ..two_tanks.blower, kilowatts: 37.0 },
      current_timetable: [
        ("22:30", "01:00"),
        ("06:00", "09:15"),
        ("11:40", "14:40"),
        ("17:00", "20:00"),
      ],
    }

    expect run_on(works, grid: 120) == CommandResult {
      stdout: """
        The cheapest passing timetable, of 187 tried:

        on     off        run     rest
        00:00  02:00  120 min  168 min
        04:48  06:48  120 min  168 min
        09:36  11:36  120 min  168 min
        14:24  16:24  120 min  168 min
        19:12  21:12  120 min  168 min

        Each day: 600 min of air, 370.0 kWh, costing 68.38 (nonstop would cost 171.68).
        Your current timetable costs 91.54, so this saves 23.17 a day.

        mg/L            dry  cloudburst   from   damp  limit   used
        ammonia peak  8.107       8.798  05:15  8.126     10  88.0%
        nitrate mean  3.283       3.604  05:15  3.623     14  25.9%

        """,
    }
  })
}

test "a lone run with equal times costs what nonstop does" with scenarios {
  set_time_limit(120s)
  with_tool(() => {
    works = PlantFile {
      ..stormy_two_tanks,
      limits_mg_per_l: permit(`"ammonia": { "peak": 10 }`),
      current_timetable: [("07:00", "07:00")],
    }

    expect run_on(works, grid: 120) == CommandResult {
      stdout: """
        The cheapest passing timetable, of 187 tried:

        on     off        run     rest
        00:00  02:00  120 min  168 min
        04:48  06:48  120 min  168 min
        09:36  11:36  120 min  168 min
        14:24  16:24  120 min  168 min
        19:12  21:12  120 min  168 min

        Each day: 600 min of air, 300.0 kWh, costing 55.44 (nonstop would cost 139.20).
        Your current timetable costs 139.20, so this saves 83.76 a day.

        mg/L            dry  cloudburst   from   damp  limit   used
        ammonia peak  8.107       8.798  05:15  8.126     10  88.0%

        """,
    }
  })
}

test "a saving is shown between two costs that are negative" with scenarios {
  set_time_limit(120s)
  with_tool(() => {
    works = PlantFile {
      ..two_tanks,
      prices_per_kwh: [0.03, -0.21, -0.17, 0.05, 0.11, -0.02, 0.09, 0.04],
      limits_mg_per_l: permit(`"ammonia": { "peak": 22 }`),
      current_timetable: [("02:00", "08:00"), ("14:00", "19:00")],
    }

    expect run_on(works, grid: 120) == CommandResult {
      stdout: """
        The cheapest passing timetable, of 187 tried:

        on     off        run     rest
        02:00  10:00  480 min  960 min

        Each day: 480 min of air, 240.0 kWh, costing -31.80 (nonstop would cost -7.20).
        Your current timetable costs -24.00, so this saves 7.80 a day.

        mg/L             dry  limit   used
        ammonia peak  19.970     22  90.8%

        """,
    }
  })
}

// The current timetable is kept.

test "a cheaper current timetable is kept, with its runs in order" with scenarios {
  set_time_limit(120s)
  with_tool(() => {
    works = PlantFile { ..stormy_two_tanks, current_timetable: thrifty }
    expect run_on(works, grid: 120) == CommandResult {
      stdout: """
        Keep your current timetable. Nothing cheaper passed, of 187 tried:

        on     off        run     rest
        04:30  06:30  120 min  180 min
        09:30  11:30  120 min  120 min
        13:30  15:40  130 min  200 min
        19:00  21:00  120 min  165 min
        23:45  01:45  120 min  165 min

        Each day: 610 min of air, 305.0 kWh, costing 54.60 (nonstop would cost 139.20).

        mg/L            dry  cloudburst   from   damp  limit   used
        ammonia peak  8.115       8.549  05:15  8.132     10  85.5%
        nitrate mean  3.453       3.704  05:15  3.795     14  27.1%

        """,
    }
  })
}

test "a tie goes to the current timetable, though it has more starts" with scenarios {
  set_time_limit(120s)
  with_tool(() => {
    works = PlantFile {
      ..two_tanks,
      blower: blower(30.0, min_run: 60, min_rest: 180),
      prices_per_kwh: [0.2],
      storms: [damp],
      limits_mg_per_l: permit(`"ammonia": { "peak": 13 }`),
      current_timetable: [
        ("02:00", "03:30"),
        ("08:00", "10:30"),
        ("13:50", "16:30"),
        ("19:50", "22:10"),
      ],
    }

    expect run_on(works, grid: 120) == CommandResult {
      stdout: """
        Keep your current timetable. Nothing cheaper passed, of 187 tried:

        on     off        run     rest
        02:00  03:30   90 min  270 min
        08:00  10:30  150 min  200 min
        13:50  16:30  160 min  200 min
        19:50  22:10  140 min  230 min

        Each day: 540 min of air, 270.0 kWh, costing 54.00 (nonstop would cost 144.00).

        mg/L            dry    damp  limit   used
        ammonia peak  9.252  10.875     13  83.7%

        """,
    }
  })
}

test "a kept timetable is shown at its own worst starts" with scenarios {
  set_time_limit(120s)
  with_tool(() => {
    works = PlantFile {
      ..two_tanks,
      storms: [StormEntry { ..cloudburst, every_minutes: 180 }],
      limits_mg_per_l: permit(`"ammonia": { "peak": 9 }, "total_nitrogen": { "mean": 10 }`),
      current_timetable: [
        ("00:30", "03:01"),
        ("08:15", "10:50"),
        ("12:50", "16:05"),
        ("18:45", "21:00"),
      ],
    }

    expect run_on(works, grid: 240) == CommandResult {
      stdout: """
        Keep your current timetable. Nothing cheaper passed, of 56 tried:

        on     off        run     rest
        00:30  03:01  151 min  314 min
        08:15  10:50  155 min  120 min
        12:50  16:05  195 min  160 min
        18:45  21:00  135 min  210 min

        Each day: 636 min of air, 318.0 kWh, costing 60.48 (nonstop would cost 139.20).

        mg/L                   dry  cloudburst   from  limit   used
        ammonia peak         6.941       8.811  12:00      9  97.9%
        total nitrogen mean  8.247       9.506  15:00     10  95.1%

        cloudburst: tried 8 of 1,440 possible starts. The rest may break a limit. Lower every_minutes to try more.

        """,
    }
  })
}

test "a current timetable that passes is kept when none that was tried does" with scenarios {
  with_tool(() => {
    works = PlantFile {
      ..pond,
      blower: blower(10.0, min_run: 721, min_rest: 1),
      prices_per_kwh: [0.1, 0.3],
      limits_mg_per_l: permit(`"ammonia": { "mean": 6.5 }, "nitrate": { "mean": 16 }`),
      current_timetable: [("03:10", "20:20")],
    }

    expect run_on(works, grid: 1440) == CommandResult {
      stdout: """
        Keep your current timetable. Nothing cheaper passed, of 3 tried:

        on     off         run     rest
        03:10  20:20  1030 min  410 min

        Each day: 1030 min of air, 171.7 kWh, costing 33.83 (nonstop would cost 48.00).

        mg/L             dry  limit   used
        ammonia mean   4.840    6.5  74.5%
        nitrate mean  13.934     16  87.1%

        """,
    }
  })
}

test "an empty list is a blower that's off all day" with scenarios {
  with_tool(() => {
    works = PlantFile { ..basin, storms: [flush], current_timetable: [] }
    expect run_on(works, grid: 720) == CommandResult {
      stdout: """
        Keep your current timetable. Nothing cheaper passed, of 4 tried:

        Leave the blower off all day.

        Each day: 0 min of air, 0.0 kWh, costing 0.00 (nonstop would cost 48.00).

        mg/L             dry   flush   from  limit   used
        ammonia peak  10.000  16.637  22:00     20  83.2%
        ammonia mean  10.000  12.304  23:30     15  82.0%
        nitrate peak   2.000   2.000      -      4  50.0%

        flush: tried 3 of 241 possible starts. The rest may break a limit. Lower every_minutes to try more.

        """,
    }
  })
}

// The current timetable is turned down.

fn objections(reasons: [Str]) -> Text {
  reasons.map(reason => "blower: your current timetable can't be kept, as {reason}\n").join("")
}

test "a timetable that can't be kept gets the usual answer, and the reason" with scenarios {
  with_tool(() => {
    never_on: Runs = []
    too_short: Runs = [("18:00", "05:59")]
    (runs, peak, reason) = each(
      (never_on, 20.5, "its ammonia peak of 21.000 is over the limit of 20.5"),
      (never_on, 0.5, "its ammonia peak of 21.000 is over the limit of 0.5"),
      (never_on, 21.01, "its ammonia peak of 21.000 is within the tolerance of the limit of 21.01"),
      (too_short, 20.5, "a run or a rest is shorter than the blower's minimum"),
    )

    usual = PlantFile { ..pond, limits_mg_per_l: permit("\"ammonia\": \{ \"peak\": {peak} }") }
    expect run_on(PlantFile { ..usual, current_timetable: runs }, grid: 120)
      == CommandResult { ..run_on(usual, grid: 120), stderr: objections([reason]) }
  })
}

test "a near miss doesn't hide a breach of a later limit" with scenarios {
  set_time_limit(120s)
  with_tool(() => {
    works = PlantFile {
      ..stormy_two_tanks,
      recycle_m3_per_hour: 260,
      limits_mg_per_l: permit(`"ammonia": { "peak": 8.545 }, "nitrate": { "peak": 6 }`),
      current_timetable: thrifty,
    }

    expect run_on(works, grid: 120) == CommandResult {
      exit_code: 1,
      stdout: """
        No timetable passed, of 187 tried. This is the outflow of the nearest miss:

        mg/L            dry  cloudburst   from   damp  limit    used
        ammonia peak  8.037       8.454  05:15  8.049  8.545   98.9%
        nitrate peak  8.220       8.347  05:15  8.230      6  139.1%  over

        """,
      stderr: objections([
        "its ammonia peak of 8.540 is within the tolerance of the limit of 8.545",
        "its nitrate peak of 9.411 is over the limit of 6",
      ]),
    }
  })
}

test "a broken minimum doesn't hide a breach, or change the report" with scenarios {
  set_time_limit(120s)
  with_tool(() => {
    works = PlantFile {
      ..stormy_two_tanks,
      current_timetable: [
        ("01:00", "02:30"),
        ("09:00", "11:00"),
        ("14:00", "16:00"),
        ("20:00", "22:00"),
      ],
    }

    expect run_on(works, grid: 120) == CommandResult {
      ..run_on(stormy_two_tanks, grid: 120),
      stderr: objections([
        "a run or a rest is shorter than the blower's minimum",
        "its ammonia peak of 13.570 is over the limit of 10",
      ]),
    }
  })
}

// Where a limit is, and how many tolerances above the current timetable's level that puts it.
table Room  | tolerances: F64 | words: Str? {
  not_given | 0.0             | none
  clear     | 3.0             | none
  narrow    | 0.5             | "within the tolerance of"
  broken    | -3.0            | "over"
}

test "every reason is given, once and in order, whichever limits and minimums are missed" (
  rooms: [[Room; 2]; 3],
  is_short: Bool,
) with scenarios {
  set_time_limit(120s)

  // Power is free, so nothing is cheaper than the current timetable.
  free = PlantFile { ..pond, prices_per_kwh: [0.0] }
  (minutes, off) = if is_short { (600, "10:00") } else { (720, "12:00") }
  mine = Timetable { runs: [Run(0, minutes)] }
  outflow = plain.run(plant.parse(json.encode(free)), mine, 4).dry
  var reasons = List<Text>(), entries = List<Text>()
  if is_short {
    reasons.push("a run or a rest is shorter than the blower's minimum")
  }

  for i, pollutant in Pollutant.all {
    var fields = List<Text>()
    for j, measure in Measure.all {
      room = rooms[i][j]
      if room == :not_given { continue }
      level = outflow.level(pollutant, measure)
      limit = level + room.tolerances * tolerance(level)
      fields.push("\"{measure.name}\": {limit}")
      how = room.words else continue
      reasons.push(
        "its {pollutant.title} {measure.name} of {level.to_fixed(3)} is {how} the limit of {limit}"
      )
    }

    // The file's order isn't the report's.
    if not fields.is_empty() {
      entries.insert(0, "\"{pollutant.name}\": \{{fields.join(", ")}}")
    }
  }

  if entries.is_empty() { entries.push(`"ammonia": { "peak": 100 }`) }
  works = PlantFile {
    ..free,
    limits_mg_per_l: permit(entries.join(", ")),
    current_timetable: [("00:00", off)],
  }

  with_tool(() => {
    result = run_on(works, grid: 720)
    expect result.stderr == objections(reasons.map(reason => reason[..]))
    expect result.stdout.starts_with("Keep") == reasons.is_empty()
  })
}
