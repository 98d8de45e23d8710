// Runs the command on plants with storms.
import server/scenarios { CommandResult }
import ./main { run_on, with_tool }
import ./plant_files {
  InflowEntry, PlantFile, RainEntry, StormEntry, basin, cloudburst, damp, flush, flush_rain,
  heavy_rain, permit, stormy_two_tanks, two_tanks,
}

test "a window may run through midnight, and each row names its own worst start" with scenarios {
  with_tool(() => {
    expect run_on(PlantFile { ..basin, storms: [flush] }, grid: 720) == CommandResult {
      stdout: """
        The cheapest passing timetable, of 4 tried:

        Leave the blower off all day.

        Each day: 0 min of air, 0.0 kWh, costing 0.00 (nonstop would cost 48.00).

        mg/L             dry   flush   from  limit   used
        ammonia peak  10.000  16.637  22:00     20  83.2%
        ammonia mean  10.000  12.304  23:30     15  82.0%
        nitrate peak   2.000   2.000      -      4  50.0%

        flush: tried 3 of 241 possible starts. The rest may break a limit. Lower every_minutes to try more.

        """,
    }
  })
}

test "rain with no window is tried at every half hour" with scenarios {
  set_time_limit(120s)
  with_tool(() => {
    expect run_on(PlantFile { ..two_tanks, storms: [cloudburst] }, grid: 120) == CommandResult {
      stdout: """
        The cheapest passing timetable, of 187 tried:

        on     off        run     rest
        02:00  04:00  120 min  120 min
        06:00  08:00  120 min  120 min
        10:00  12:00  120 min  120 min
        14:00  16:00  120 min  120 min
        18:00  20:00  120 min  120 min
        22:00  00:00  120 min  120 min

        Each day: 720 min of air, 360.0 kWh, costing 67.80 (nonstop would cost 139.20).

        mg/L            dry  cloudburst   from  limit   used
        ammonia peak  6.331       9.590  12:00     10  95.9%
        nitrate mean  3.957       4.330  02:30     14  30.9%

        cloudburst: tried 48 of 1,440 possible starts. The rest may break a limit. Lower every_minutes to try more.

        """,
    }
  })
}

test "equal times give one start, and a storm with an inflow has no from" with scenarios {
  set_time_limit(120s)
  with_tool(() => {
    expect run_on(stormy_two_tanks, grid: 120) == CommandResult {
      stdout: """
        The cheapest passing timetable, of 187 tried:

        on     off        run     rest
        00:00  02:00  120 min  168 min
        04:48  06:48  120 min  168 min
        09:36  11:36  120 min  168 min
        14:24  16:24  120 min  168 min
        19:12  21:12  120 min  168 min

        Each day: 600 min of air, 300.0 kWh, costing 55.44 (nonstop would cost 139.20).

        mg/L            dry  cloudburst   from   damp  limit   used
        ammonia peak  8.107       8.798  05:15  8.126     10  88.0%
        nitrate mean  3.283       3.604  05:15  3.623     14  25.9%

        """,
    }
  })
}

test "each storm has its own levels and starts, with an inflow between two rains" with scenarios {
  set_time_limit(120s)
  with_tool(() => {
    inflow = InflowEntry {
      flow_m3_per_hour: [190, 230],
      ammonia_mg_per_l: [30],
      nitrate_mg_per_l: [9],
    }

    works = PlantFile {
      ..two_tanks,
      recycle_m3_per_hour: 220,
      storms: [
        StormEntry { ..cloudburst, name: "dawn", between: ("04:00", "08:00"), every_minutes: 240 },
        StormEntry { name: "wet spell", days: 3, inflow },
        StormEntry { ..cloudburst, name: "dusk", between: ("17:00", "17:01"), every_minutes: 1 },
      ],
      limits_mg_per_l: permit(`"ammonia": { "peak": 4.5, "mean": 2.5 }`),
    }

    expect run_on(works, grid: 240) == CommandResult {
      stdout: """
        The cheapest passing timetable, of 56 tried:

        Run the blower all day.

        Each day: 1440 min of air, 720.0 kWh, costing 139.20 (nonstop would cost 139.20).

        mg/L            dry   dawn   from  wet spell   dusk   from  limit   used
        ammonia peak  1.186  3.299  08:00      2.031  3.207  17:01    4.5  73.3%
        ammonia mean  0.615  1.276  08:00      1.688  1.273  17:00    2.5  67.5%

        dawn: tried 2 of 241 possible starts. The rest may break a limit. Lower every_minutes to try more.

        """,
    }
  })
}

test "rain may last for days, and fall while no sewage flows" with scenarios {
  with_tool(() => {
    thaw = StormEntry {
      name: "thaw",
      between: ("06:00", "18:00"),
      every_minutes: 240,
      rain: RainEntry {
        minutes: 2100,
        flow_m3_per_hour: [20, 0, 40, 60, 80, 120, 52],
        nitrate_mg_per_l: [1, 3, 6, 14],
      },
    }

    works = PlantFile {
      ..basin,
      dry: InflowEntry { flow_m3_per_hour: [0, 150, 100, 0], ammonia_mg_per_l: [5, 12, 8, 5] },
      storms: [thaw],
      limits_mg_per_l: permit(
        `"nitrate": { "peak": 12, "mean": 8 }, "total_nitrogen": { "mean": 15 }`
      ),
    }

    expect run_on(works, grid: 720) == CommandResult {
      stdout: """
        The cheapest passing timetable, of 4 tried:

        Leave the blower off all day.

        Each day: 0 min of air, 0.0 kWh, costing 0.00 (nonstop would cost 48.00).

        mg/L                    dry    thaw   from  limit   used
        nitrate peak          0.000  10.778  18:00     12  89.8%
        nitrate mean          0.000   4.845  18:00      8  60.6%
        total nitrogen mean  10.400  11.424  14:00     15  76.2%

        thaw: tried 4 of 721 possible starts. The rest may break a limit. Lower every_minutes to try more.

        """,
    }
  })
}

test "the nearest miss is shown at its worst starts" with scenarios {
  set_time_limit(120s)
  with_tool(() => {
    rain = RainEntry { ..heavy_rain, flow_m3_per_hour: [300, 440, 100] }
    works = PlantFile {
      ..two_tanks,
      recycle_m3_per_hour: 200,
      storms: [StormEntry { ..cloudburst, rain, every_minutes: 100 }],
      limits_mg_per_l: permit(`"ammonia": { "peak": 3, "mean": 2 }`),
    }

    expect run_on(works, grid: 240) == CommandResult {
      exit_code: 1,
      stdout: """
        No timetable passed, of 56 tried. This is the outflow of the nearest miss:

        mg/L            dry  cloudburst   from  limit    used
        ammonia peak  1.176       4.150  10:00      3  138.3%  over
        ammonia mean  0.613       1.528  10:00      2   76.4%

        """,
    }
  })
}

test "the report ends with each rain whose window has minutes that weren't tried" with scenarios {
  set_time_limit(120s)
  with_tool(() => {
    storms: List<StormEntry> = [
      StormEntry {
        name: "thaw",
        between: ("23:50", "00:10"),
        rain: RainEntry { minutes: 240, flow_m3_per_hour: [150], ammonia_mg_per_l: [19] },
      },
      StormEntry { ..cloudburst, name: "burst", between: ("10:00", "10:05"), every_minutes: 1 },
      damp,
      StormEntry { ..cloudburst, between: ("06:00", "19:00"), every_minutes: 360 },
    ]

    works = PlantFile { ..two_tanks, storms, limits_mg_per_l: permit(`"ammonia": { "peak": 11 }`) }

    expect run_on(works, grid: 240) == CommandResult {
      stdout: """
        The cheapest passing timetable, of 56 tried:

        on     off        run     rest
        00:00  02:00  120 min  168 min
        04:48  06:48  120 min  168 min
        09:36  11:36  120 min  168 min
        14:24  16:24  120 min  168 min
        19:12  21:12  120 min  168 min

        Each day: 600 min of air, 300.0 kWh, costing 55.44 (nonstop would cost 139.20).

        mg/L            dry   thaw   from  burst   from   damp  cloudburst   from  limit   used
        ammonia peak  8.107  8.317  23:50  9.724  10:05  8.126      10.680  18:00     11  97.1%

        thaw: tried 1 of 21 possible starts. The rest may break a limit. Lower every_minutes to try more.
        cloudburst: tried 3 of 781 possible starts. The rest may break a limit. Lower every_minutes to try more.

        """,
    }
  })
}

test "a storm with both rain and an inflow exits with 2" with scenarios {
  with_tool(() => {
    works = PlantFile {
      ..two_tanks,
      storms: [StormEntry { ..cloudburst, inflow: damp.inflow }],
      limits_mg_per_l: permit(`"ammonia": { "peak": 10 }`),
    }

    expect run_on(works, grid: 10) == CommandResult {
      exit_code: 2,
      stderr: "blower: \"storms[0]\": can't have both rain and inflow\n",
    }
  })
}

test "a mistake in a rain storm exits with 2, and names its field" with scenarios {
  with_tool(() => {
    uneven = RainEntry { ..flush_rain, flow_m3_per_hour: List.filled(8, 100) }
    (storm, field) = each(
      (StormEntry { ..flush, days: 1 }, "days"),
      (StormEntry { ..flush, rain: uneven }, "rain"),
      (StormEntry { ..flush, between: ("22:00", "24:00") }, "between"),
    )

    result = run_on(PlantFile { ..basin, storms: [storm] }, grid: 10)
    expect result.exit_code == 2 and result.stdout == "" and result.stderr.contains(field)
  })
}
