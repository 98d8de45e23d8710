// With one tank and no reactions, the expected bounds can be worked out by hand.
import ./samples { rain_between, reaction, shower, steady, village, wet_days }
import ./storm { Storm }

// The tank holds a day's inflow, so a dry day leaves 1/e of any difference.
fn day_tank() -> Plant {
  Plant {
    ..village(),
    nitrification: reaction(0.0, 1.0),
    denitrification: reaction(0.0, 1.0),
    dry: steady(400.0 / 24.0, 20.0, 0.0),
    storms: [wet_days(1, steady(10.0, 90.0, 10.0))],
  }
}

fn bounds_of(works: Plant) -> Bounds { Bounds(works, Pace(works), Machine(works, Pace(works))) }

// The sum of 1/e, 1/e² and so on.
fn day_tank_lingering() -> F64 { 1.0 / ((1.0).exp() - 1.0) }

fn floor_from(ammonia: F32, has_doubt: Bool) -> Floor {
  lanes = Machine(day_tank(), Pace(day_tank()))
  var batch = Batch(lanes)
  lane = batch.load(never_on(), dry, [Contents { ammonia }])
  batch.run_day(lanes)
  bounds_of(day_tank()).floor([Contents { ammonia }], batch, lane, has_doubt)
}

test "from tanks that are too full, a floor comes down to the cycle and just past it" {
  floor = floor_from(30.0, has_doubt: false)
  expect floor.spare.ammonia.is_near(10.0 * (-1.0).exp(), 0.001)
  expect 19.98 < floor.dry_day.ammonia.peak < 20.0
}

test "from the cycle itself, a floor allows for a full run that stops short of it" {
  // A day counts as a repeat if each level moves by half of 0.0001 × (1 + the level).
  (has_doubt, fullest) = each((false, 20.0), (true, 100.0))
  drift = 0.5e-4 * (2.0 + fullest)
  expect floor_from(20.0, has_doubt).spare.ammonia.is_near(drift * day_tank_lingering(), 1e-6)
}

test "an aftermath that's taken as over may have had this far to rise" {
  expect bounds_of(day_tank())
    .unsettled().total
    .is_near(0.5e-4 * 102.0 * (1.0 + day_tank_lingering()), 1e-6)
}

test "later days are at most higher by the tanks' excess, and all that the cycle had left to rise" {
  rise = Gap { ammonia: 1.0, total: 2.0 }
  most = bounds_of(day_tank()).at_most(Outflow {}, rise, above: Gap { ammonia: 10.0, total: 30.0 })
  expect most.ammonia.peak.is_near(11.0 + day_tank_lingering(), 0.001)
  expect most.nitrate.mean.is_near(32.0 + 2.0 * day_tank_lingering(), 0.001)
  expect most.total_nitrogen == most.nitrate
}

test "the margin for rounding grows with the times that water goes round" {
  expect bounds_of(day_tank()).rounding > 1440.0 * F64(F32.epsilon())
  looped = Plant { ..day_tank(), recycle_m3_per_hour: 1000.0 * 400.0 / 24.0 }
  expect bounds_of(looped).rounding > bounds_of(day_tank()).rounding + 2000.0 * F64(F32.epsilon())
}

test "rain that's stronger than the sewage can fill the tanks further" {
  (ammonia, strongest) = each((5.0, 20.0), (300.0, 300.0))
  storms: List<Storm> = [rain_between(0, 0, 1, shower(60, 10.0, ammonia))]
  expect bounds_of(Plant { ..day_tank(), storms }).strongest == strongest
}
