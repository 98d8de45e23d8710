// Tries plants whose outflow is far weaker than their inflow, and whose tanks take days to fill.
// A drift that's nothing to the first tank is then a lot to the last. model.stet says where the
// levels end up. test/strong.sh runs the first 16. To try others, build it and give it a first seed
// and a count.
import random { Rng }
import ./draw { scale }
import ./harness { Flaw, try_seeds }
import ./model
import /src/forecast { Forecast }
import /src/lanes { Simulator }
import /src/plain
import /src/plant { Blower, Ceilings, Inflow, Permit, Plant, Reaction, Series, Tank }
import /src/storm { Storm }
import /src/timetable { Run, Timetable, never_on }

// Returns a steady or an uneven series with this mean.
fn any_series(mean: F64, edit rng: Rng) -> Series {
  swing = if rng.chance(0.5) { 0.0 } else { 0.1 * rng.float() }
  [mean * (1.0 - swing), mean * (1.0 + swing)]
}

// The last tank can remove about all that comes by day, so its peak depends most on its feed. Less
// may come at night, and then its level at midnight says little about that peak.
fn any_case(edit rng: Rng) -> (Plant, Timetable) {
  flow = scale(1.0, 1000.0, edit rng)
  night_flow = flow * [0.0, 0.0, 0.3, 1.0][rng.below(4)]
  strength = scale(300.0, 1e6, edit rng)
  hours = scale(4.0, 16.0, edit rng)
  rate = strength / hours * (0.98 + 0.04 * rng.float())
  reaction = Reaction {
    mg_per_l_per_hour: rate,
    half_saturation_mg_per_l: rate / scale(20.0, 100.0, edit rng),
  }

  // Nitrate is removed in the balancing tanks too, so it takes more to fill them.
  balancing_hours = List.filled_by(rng.between(1, 2), _ => scale(12.0, 100.0, edit rng))
  is_nitrate = rng.chance(0.25)
  nitrate = strength + rate * balancing_hours.sum() * 2.0 * flow / (flow + night_flow)
  dry = Inflow {  // allow(slow-guard): it runs once for each plant
    flow_m3_per_hour: [night_flow, flow, flow, night_flow],
    ammonia_mg_per_l: any_series(if is_nitrate { 1.0 } else { strength }, edit rng),
    nitrate_mg_per_l: any_series(if is_nitrate { nitrate } else { 0.0 }, edit rng),
  }

  works = Plant {
    tanks: balancing_hours.map(held => Tank { volume_m3: flow * held, aerated: false })
      + [Tank { volume_m3: flow * hours, aerated: true }],
    recycle_m3_per_hour: if rng.chance(0.8) { 0.0 } else { flow * scale(0.01, 1.0, edit rng) },
    nitrification: reaction,
    denitrification: if is_nitrate {
      reaction
    } else {
      Reaction { ..reaction, mg_per_l_per_hour: 0.0 }
    },
    blower: Blower { kilowatts: 1.0, min_run_minutes: 1, min_rest_minutes: 1 },
    prices_per_kwh: [0.1],
    dry,
    storms: List.filled_by(rng.below(2), _ => {
      inflow = Inflow { ..dry, ammonia_mg_per_l: [strength * scale(0.9, 1.1, edit rng)] }
      Storm { name: "storm", kind: :inflow(inflow, days: 1) }
    }),
    limits_mg_per_l: Permit { ammonia: Ceilings { peak: 1.0, mean: none } },
  }

  if is_nitrate { return (works, never_on()) }
  (works, Timetable { runs: [Run(rng.below(360), rng.between(1080, 1440))] })
}

// Short steps may use half of the tolerance, so settling has to leave them that.
fn check_levels(name: Str, found: Forecast, solved: Forecast) {
  if not found.agrees_with(solved, share: 0.25) {
    fail Flaw { what: "{name} gave {found}, but it's {solved}" }
  }
}

// The lanes' levels are judged, and the plain run's are shown.
fn check(seed: Int) {
  var rng = random.new(seed)
  (works, timetable) = any_case(edit rng)
  solved = model.solve(works, timetable)
  check_levels("the plain run", plain.run(works, timetable, 4), solved)
  check_levels("a lane", Simulator(works, 4).run([timetable])[0], solved)
}

fn flaw_in(seed: Int) -> Text? {
  check(seed) catch e { return "seed {seed}: {e}" }
  none
}

fn main() -> u8 { try_seeds(16, flaw_in) }
