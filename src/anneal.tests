import ./plant { Blower, Ceilings, Permit, Plant }
import ./samples { village }
import ./timetable { Run, always_on, never_on }

fn seeds(judge: Judge, timetables: [Timetable]) -> List<Standing> {
  judge.try_batch(timetables).map(best => Standing { best })
}

test "annealing finds the shortest run that passes, to the minute" {
  set_time_limit(120s)

  // From 1, ammonia reaches 21 - 20 exp(-rest / 240). With its tolerance, that's under 18.32 after
  // a rest of 480 minutes, and over after 481. The minimum run leaves no room for a second rest.
  judge = Judge(Plant {
    ..village(),
    blower: Blower { kilowatts: 1.0, min_run_minutes: 721, min_rest_minutes: 60 },
    prices_per_kwh: [0.1],
    limits_mg_per_l: Permit { ammonia: Ceilings { peak: 18.32, mean: none } },
  })

  seed = Timetable { runs: [Run { start: 0, minutes: each(940, 1000) }] }  // One of these fails.
  best = anneal(judge, seeds(judge, [seed]), 10).best
  expect best.passes() and best.timetable.minutes_on() == 960
}

test "annealing never loses its best seed, and counts what it tries" {
  set_time_limit(120s)
  judge = Judge(Plant { ..village(), prices_per_kwh: [-0.1] })
  rounds = each(0, 2)
  standing = anneal(judge, seeds(judge, [never_on(), always_on()]), rounds)
  expect standing.best.timetable == always_on()
  expect 2 + rounds * chain_count <= standing.tried <= 2 + rounds * chain_count * lane_count
}

test "it copes with free power, and with minimums that leave nothing to vary" {
  set_time_limit(120s)
  blower = Blower { kilowatts: 1.0, min_run_minutes: 1440, min_rest_minutes: 1440 }
  judge = Judge(Plant { ..village(), blower, prices_per_kwh: [0] })
  expect anneal(judge, seeds(judge, [never_on()]), rounds_per_stage + 1).best.timetable
    == always_on()
}
