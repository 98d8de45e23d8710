// The expected levels here come from solving the equations by hand.
import ./plant { Inflow, Tank }
import ./samples { rain_between, reaction, shower, steady, village, wet_days }
import ./storm { Storm }
import ./timetable { Run, always_on, never_on }

fn is_close(level: F64, exact: F64) -> Bool { level.is_near(exact, 2e-4 * (1.0 + exact)) }

fn without_reactions() -> Plant {
  Plant { ..village(), nitrification: reaction(0.0, 1.0), denitrification: reaction(0.0, 1.0) }
}

test "air turns ammonia into nitrate, and loses no nitrogen" {
  // (21 - a) / 4 = 10 a / (1 + a) at a = 1.
  outflow = run(village(), always_on()).dry
  expect is_close(outflow.ammonia.peak, 1.0) and is_close(outflow.ammonia.mean, 1.0)
  expect is_close(outflow.nitrate.peak, 20.0) and is_close(outflow.total_nitrogen.mean, 21.0)
}

test "without air, nitrate is removed and ammonia passes through" {
  // (11 - n) / 4 = 5 n / (1 + n) at n = 1.
  works = Plant { ..village(), dry: steady(100.0, 21.0, 11.0) }
  outflow = run(works, never_on()).dry
  expect is_close(outflow.ammonia.mean, 21.0) and is_close(outflow.nitrate.mean, 1.0)

  unaerated = Plant { ..works, tanks: [Tank { volume_m3: 400.0, aerated: false }] }
  expect run(unaerated, always_on()).dry == outflow
}

test "the recycle carries nitrate back to a tank without air" {
  // With 200 m3 an hour through both, the first has 10 of ammonia and 1 of nitrate, and the second
  // has 1 and 10. So the first removes 8 mg/L × 100 m3 an hour, and the second converts 9 × 200.
  works = Plant {
    ..village(),
    tanks: [Tank { volume_m3: 320.0, aerated: false }, Tank { volume_m3: 360.0, aerated: true }],
    recycle_m3_per_hour: 100.0,
    dry: steady(100.0, 19.0, 0.0),
  }

  outflow = run(works, always_on()).dry
  expect is_close(outflow.ammonia.mean, 1.0) and is_close(outflow.nitrate.mean, 10.0)
}

test "a daily cycle's peak, and a mean that's weighted by flow" {
  // The level closes in on 20 for 3 residence times, and then on 0 for 1.5.
  dry = Inflow { flow_m3_per_hour: [100.0, 50.0], ammonia_mg_per_l: [20.0, 0.0] }
  outflow = run(Plant { ..without_reactions(), dry }, never_on()).dry
  expect is_close(outflow.ammonia.peak, 20.0 * (1.0 - (-3.0).exp()) / (1.0 - (-4.5).exp()))
  expect is_close(outflow.ammonia.mean, 20.0 * 100.0 / 150.0)
}

test "ammonia builds up during a rest that crosses midnight" {
  // It starts from 1, and closes in on 21 for one residence time.
  outflow = run(village(), Timetable { runs: [Run { start: 120, minutes: 1200 }] }).dry
  expect is_close(outflow.ammonia.peak, 21.0 - 20.0 * (-1.0).exp())
}

test "each storm starts from the dry cycle, and lasts for its days" {
  slow = steady(10.0, 121.0, 0.0)  // A day is 0.6 residence times.
  storms: List<Storm> = [wet_days(2, slow), wet_days(1, slow)]
  forecast = run(Plant { ..without_reactions(), storms }, never_on())
  expect is_close(forecast.dry.ammonia.peak, 21.0)
  expect is_close(forecast.storms[0][0].outflow.ammonia.peak, 121.0 - 100.0 * (-1.2).exp())
  expect is_close(forecast.storms[1][0].outflow.ammonia.peak, 121.0 - 100.0 * (-0.6).exp())
}

test "a storm is charged with what leaves on the day after it" {
  // The last hour's slug fills the tank to 100 (1 - e^-0.25), and nearly all of it leaves next day.
  var ammonia = List.filled(24, 0.0)
  ammonia[23] = 100.0
  inflow = Inflow { flow_m3_per_hour: [100.0], ammonia_mg_per_l: ammonia.map(value => value) }
  works = Plant {
    ..without_reactions(),
    dry: steady(100.0, 0.0, 0.0),
    storms: [wet_days(1, inflow)],
  }

  exact = 100.0 * (1.0 - (-0.25).exp()) * (1.0 - (-6.0).exp()) / 6.0
  expect is_close(run(works, never_on()).storms[0][0].outflow.ammonia.mean, exact)
}

test "each start finds the dry cycle, and its rain carries on past midnight" {
  // For two hours the flow is doubled, so the level closes in on 41 for one residence time.
  storms: List<Storm> = [rain_between(1320, 60, 60, shower(120, 100.0, 61.0))]
  forecast = run(Plant { ..without_reactions(), storms }, never_on())
  expect forecast.starts() == [[1320, 1380, 0, 60]]
  expect forecast.storms[0].all(at => is_close(at.outflow.ammonia.peak, 41.0 - 20.0 * (-1.0).exp()))
}

test "a mean runs from midnight to midnight, and is weighted by the rain's flow too" {
  // The rain brings 12,000 g. From 00:00, all but what's left after 22 dry hours leaves that day,
  // in 2,600 m3. From 22:00, the next day has what's in the tank, in 2,400 m3.
  storms: List<Storm> = [rain_between(1320, 0, 120, shower(120, 100.0, 60.0))]
  forecast = run(Plant { ..without_reactions(), dry: steady(100.0, 0.0, 0.0), storms }, never_on())
  held = 400.0 * 30.0 * (1.0 - (-1.0).exp())
  expect is_close(forecast.storms[0][0].outflow.ammonia.mean, held * (1.0 - (-6.0).exp()) / 2400.0)
  expect is_close(
    forecast.storms[0][1].outflow.ammonia.mean,
    (12000.0 - held * (-5.5).exp()) / 2600.0,
  )
}

test "a slow plant isn't taken to have settled while it still drifts" {
  works = Plant { ..without_reactions(), dry: steady(1.0, 21.0, 0.0) }
  expect is_close(run(works, never_on()).dry.ammonia.mean, 21.0)
}

test "a violent reaction takes smaller steps, and doesn't overshoot zero" {
  works = Plant { ..village(), nitrification: reaction(100.0, 0.1) }
  expect Pace(works).steps_per_minute == 101
  expect is_close(run(works, always_on()).dry.ammonia.peak, 0.00554)
}

test "nitrate that dies away to nothing stays at zero or above" {
  dry = Inflow { ..steady(100.0, 0.0, 0.0), nitrate_mg_per_l: [5.0, 0.0, 0.0, 0.0] }
  works = Plant { ..village(), denitrification: reaction(100.0, each(0.7, 1.9)), dry }
  expect run(works, never_on()).dry.nitrate.mean >= 0.0
}

test "tanks that are still drifting when their start should have washed out never settle" {
  set_time_limit(120s)
  var tanks: List<Water> = [Water {}]
  expect settle(samples.lagoon(), samples.hasty, never_on(), edit tanks) fails :never_settles

  // That was after 101 days, each of which replaced 0.12% of the water.
  expect is_close(tanks[0].ammonia, 21.0 * (1.0 - (-101.0 * 0.0012).exp()))
}
