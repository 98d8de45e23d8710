// The plain run: one timetable at a time, in 64-bit floats. It defines the model, and it confirms
// every recommendation, so it shares none of the lanes' arithmetic.
import ./feed { Day, Feed, day_of }
import ./forecast { AtStart, Forecast }
import ./limits { Level, Outflow }
import ./pace { Fineness, Pace }
import ./plant { Plant, Reaction }
import ./settling { Settling, plain_margin }
import ./storm { Arrival }
import ./timetable { Timetable }

type Concentration = F64 where it >= 0.0

data Water { ammonia: Concentration = 0.0, nitrate: Concentration = 0.0 }

// What the plant is given during one minute.
data Conditions { flow: F64, inflow: Water, has_air: Bool }

pub fn run(works: Plant, timetable: Timetable, fineness: Fineness = 1) -> Forecast {
  claim if succeeds { result.covers(works) }

  // Each arrival has a run of its own, from the dry cycle.
  claim if succeeds {
    every i, storm in works.storms {
      every j, arrival in storm.arrivals() {
        identical(
          result.storms[i][j].outflow,
          run_storm(
            works,
            Pace(works, fineness),
            timetable,
            arrival,
            dry_cycle(works, Pace(works, fineness), timetable).1,
          ),
        )
      }
    }
  }

  pace = Pace(works, fineness)
  (dry, tanks) = dry_cycle(works, pace, timetable)
  storms = works.storms.map(storm => storm.arrivals().map(arrival => AtStart {
    start: arrival.start,
    outflow: run_storm(works, pace, timetable, arrival, copy tanks),
  }))

  Forecast { dry, storms }
}

// Returns a settled dry day's outflow, and what it leaves in the tanks.
fn dry_cycle(works: Plant, pace: Pace, timetable: Timetable) -> (Outflow, List<Water>) {
  var tanks = List.filled(works.tanks.size, Water {})
  (dry_day, _) = settle(works, pace, timetable, edit tanks)
  (dry_day, tanks)
}

fn run_storm(
  works: Plant,
  pace: Pace,
  timetable: Timetable,
  arrival: Arrival,
  take tanks: List<Water>,
) -> Outflow {
  dry_day = day_of(works.dry)
  var worst = Outflow {}
  for day in 0..arrival.days() {
    worst = worst.worst(run_day(works, pace, timetable, arrival.day(dry_day, day), edit tanks))
  }

  // What a storm washes in may only reach the outflow after it's over.
  (_, aftermath) = settle(works, pace, timetable, edit tanks)
  worst.worst(aftermath)
}

// Runs dry days until they settle, and returns the last one's outflow and the worst of all of them.
fn settle(
  works: Plant,
  pace: Pace,
  timetable: Timetable,
  edit tanks: List<Water>,
) -> (Outflow, Outflow) {
  dry_day = day_of(works.dry)
  var worst = Outflow {}, days = 0
  loop {
    before = copy tanks
    today = run_day(works, pace, timetable, dry_day, edit tanks)
    worst = worst.worst(today)
    days += 1
    if has_settled(pace, days, before, tanks) { return (today, worst) }
  }
}

fn has_settled(pace: Pace, dry_days: Int, before: [Water], after: [Water]) -> Bool {
  var settling = Settling(pace)
  for i, water in after {
    settling.note_level(before[i].ammonia, water.ammonia)
    settling.note_level(before[i].nitrate, water.nitrate)

    drift = (water.ammonia - before[i].ammonia).abs() + (water.nitrate - before[i].nitrate).abs()
    settling.note_drift(drift, plain_margin)
  }

  settling.is_done(dry_days)
}

fn run_day(
  works: Plant,
  pace: Pace,
  timetable: Timetable,
  day: Day,
  edit tanks: List<Water>,
) -> Outflow {
  var ammonia = Level {}, nitrate = Level {}, total = Level {}, weight = 0.0
  for minute, feed in day {
    now = conditions(feed, timetable.is_on(minute))
    for _ in 0..pace.steps_per_minute {
      before = tanks[tanks.size - 1]
      step(works, now, pace.step_hours(), edit tanks)
      after = tanks[tanks.size - 1]

      record(edit ammonia, now.flow, before.ammonia, after.ammonia)
      record(edit nitrate, now.flow, before.nitrate, after.nitrate)
      record(edit total, now.flow, before.ammonia + before.nitrate, after.ammonia + after.nitrate)
      weight += now.flow
    }
  }

  Outflow {
    ammonia: Level { ..ammonia, mean: ammonia.mean / weight },
    nitrate: Level { ..nitrate, mean: nitrate.mean / weight },
    total_nitrogen: Level { ..total, mean: total.mean / weight },
  }
}

// Until the day ends, `mean` holds a sum that's weighted by flow.
fn record(edit level: Level, flow: F64, before: F64, after: F64) {
  level.peak = max(level.peak, after)
  level.mean += flow * (before + after) / 2.0
}

fn conditions(feed: Feed, has_air: Bool) -> Conditions {
  Conditions {
    flow: feed.flow,
    inflow: Water { ammonia: feed.ammonia, nitrate: feed.nitrate },
    has_air,
  }
}

// Heun's method: the average of where the tanks are and where two Euler steps would take them.
fn step(works: Plant, now: Conditions, hours: F64, edit tanks: List<Water>) {
  ahead = euler_step(works, now, hours, euler_step(works, now, hours, tanks))
  for i, water in ahead { tanks[i] = blend(tanks[i], water, 0.5) }
}

fn euler_step(works: Plant, now: Conditions, hours: F64, tanks: [Water]) -> List<Water> {
  flow = now.flow + works.recycle_m3_per_hour
  fresh_share = if flow > 0.0 { now.flow / flow } else { 0.0 }
  head = blend(tanks[tanks.size - 1], now.inflow, fresh_share)
  List.filled_by(tanks.size, i => {
    tank = works.tanks[i]
    water = tanks[i]
    mixed = blend(water, if i == 0 { head } else { tanks[i - 1] }, hours * flow / tank.volume_m3)
    if now.has_air and tank.aerated {
      converted = hours * rate(works.nitrification, water.ammonia)
      Water { ammonia: mixed.ammonia - converted, nitrate: mixed.nitrate + converted }
    } else {
      Water { ..mixed, nitrate: mixed.nitrate - hours * rate(works.denitrification, water.nitrate) }
    }
  })
}

// Replaces a share of the water with other water.
fn blend(water: Water, other: Water, share: F64) -> Water {
  Water {
    ammonia: (1.0 - share) * water.ammonia + share * other.ammonia,
    nitrate: (1.0 - share) * water.nitrate + share * other.nitrate,
  }
}

// Monod's law, in mg/L an hour.
fn rate(reaction: Reaction, mg_per_l: Concentration) -> F64 {
  reaction.mg_per_l_per_hour * (mg_per_l / (reaction.half_saturation_mg_per_l + mg_per_l))
}
