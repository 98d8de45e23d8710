// Tries the lanes and the bounds on plants that are too slow for `stet test`'s unoptimized code.
// They have up to 14 tanks and 4 storms, and hold from half an hour to over a month of inflow.
// test/plants.sh runs the first 400, and every eighth again with rain. To try others, build it and
// give it a first seed and a count.
import random { Rng }
import ./draw { any_permit_near, any_rain_storm, scale }
import ./harness { Flaw, try_seeds }
import /src/forecast { Forecast }
import /src/judge { Judge }
import /src/kernel { Batch, Contents }
import /src/limits { Limit, Measure, Outflow, Pollutant }
import /src/pace { Pace }
import /src/plain
import /src/plant {
  Blower, Ceilings, Inflow, Permit, Plant, Reaction, Series, Tank, minutes_per_day,
}
import /src/probe { Probe }
import /src/screen { Screen }
import /src/storm { Storm }
import /src/sweep
import /src/threats { Threat }
import /src/timetable { Run, Timetable, always_on, evenly_spaced, never_on }

// Returns a steady, an uneven or a patchy series. Its first value is never 0.
fn any_series(usual: F64, edit rng: Rng) -> Series {
  count = [1, 2, 5, 24, 96, 1440][rng.below(6)]
  gaps = [0.0, 0.0, 0.3, 0.9][rng.below(4)]
  List.filled_by(count, i => {
    if i > 0 and rng.chance(gaps) { 0.0 } else { usual * scale(0.4, 2.5, edit rng) }
  })
}

fn any_inflow(flow: F64, mg_per_l: F64, edit rng: Rng) -> Inflow {
  Inflow {  // allow(slow-guard): it runs once for each plant
    flow_m3_per_hour: any_series(flow, edit rng),
    ammonia_mg_per_l: any_series(mg_per_l, edit rng),
    nitrate_mg_per_l: any_series(mg_per_l * scale(0.01, 2.0, edit rng), edit rng),
  }
}

// `load` is the rate that would just remove all that flows in.
fn any_reaction(load: F64, mg_per_l: F64, edit rng: Rng) -> Reaction {
  Reaction {
    mg_per_l_per_hour: if rng.chance(0.1) { 0.0 } else { load * scale(0.2, 10.0, edit rng) },
    half_saturation_mg_per_l: mg_per_l * scale(0.001, 3.0, edit rng),
  }
}

fn any_plant(edit rng: Rng) -> Plant {
  loop {
    works = any_plant_however_slow(edit rng)
    Pace { steps_per_minute, residence_days } = Pace(works)
    if F64(steps_per_minute * works.tanks.size) * (0.2 + residence_days) < 150.0 { return works }
  }
}

fn any_plant_however_slow(edit rng: Rng) -> Plant {
  tanks = List.filled_by(rng.between(1, 14), _ => {
    Tank { volume_m3: scale(200.0, 2000.0, edit rng), aerated: rng.chance(0.7) }
  })

  hours = scale(0.5, 24.0 * 40.0, edit rng)
  flow = tanks.sum(tank => tank.volume_m3) / hours
  mg_per_l = if rng.chance(0.5) { 30.0 } else { scale(0.1, 1e6, edit rng) }
  Plant {
    tanks,
    recycle_m3_per_hour: if rng.chance(0.4) { 0.0 } else { flow * scale(0.1, 100.0, edit rng) },
    nitrification: any_reaction(mg_per_l / hours, mg_per_l, edit rng),
    denitrification: any_reaction(mg_per_l / hours, mg_per_l, edit rng),
    blower: Blower { kilowatts: 1.0, min_run_minutes: 1, min_rest_minutes: 1 },
    prices_per_kwh: [0.1],
    dry: any_inflow(flow, mg_per_l, edit rng),
    storms: List.filled_by(rng.below(5), _ => {
      days = rng.between(1, 5)
      inflow = any_inflow(
        flow * scale(0.3, 8.0, edit rng),
        mg_per_l * scale(0.1, 10.0, edit rng),
        edit rng,
      )

      Storm { name: "storm", kind: :inflow(inflow, days) }
    }),
    limits_mg_per_l: Permit { ammonia: Ceilings { peak: 1.0, mean: none } },
  }
}

fn check_lane(works: Plant, timetable: Timetable, from_lane: Forecast) {
  expected = plain.run(works, timetable)
  if not from_lane.agrees_with(expected) {
    fail Flaw { what: "a lane gave {from_lane}, and the plain run {expected}" }
  }
}

// Screens the timetable from each of `starts`, trying every storm for a random number of days.
fn screened(
  judge: Judge,
  timetable: Timetable,
  most_air: Timetable?,
  starts: [List<Contents>],
  edit rng: Rng,
) -> List<Outflow> {
  simulator = judge.simulator
  limit = Limit { pollutant: :ammonia, measure: :peak, mg_per_l: 1e-6 }
  likely = starts.map(_ => List.filled_by(simulator.courses.size - 1, i => {
    Threat { weather: i + 1, limit, lift: 1.0, days: 1 + rng.below(1 << rng.below(6)) }
  }))

  var screens = starts.map(tanks => Screen(simulator, tanks, most_air))
  var batch = Batch(simulator.machine)
  while not screens.all(screen => screen.is_done()) {
    batch.clear()
    for edit screen in screens { screen.load(simulator, timetable, edit batch) }
    batch.run_day(simulator.machine)
    for k, edit screen in screens { screen.collect(simulator, judge.bounds, likely[k], batch) }
  }

  screens.map(screen => screen.levels)
}

// A screen comes closest to the full run from tanks that are near its cycle, or just above it.
fn starts_near(cycle: [Contents], edit rng: Rng) -> List<List<Contents>> {
  List.filled_by(16, k => {
    most = if k == 0 { 0.0 } else { scale(1e-5, 10.0, edit rng) }
    cycle.map(tank => Contents {
      ammonia: tank.ammonia * F32(1.0 + most * if k % 3 == 1 { rng.float() } else { 1.0 }),
      nitrate: tank.nitrate * F32(1.0 + most * if k % 3 == 0 { 1.0 } else { rng.float() }),
    })
  })
}

fn check_floors(screens: [Outflow], full_run: Forecast) {
  worst = full_run.worst()
  for screen in screens {
    for pollutant in Pollutant.all {
      for measure in Measure.all {
        (floor, level) = (screen.level(pollutant, measure), worst.level(pollutant, measure))
        if not (floor <= level) {
          fail Flaw { what: "a screen put the {pollutant} {measure} at {floor}, but it's {level}" }
        }
      }
    }
  }
}

// A probe's excess only rises, and ends as just what a full run gives.
fn check_probes(judge: Judge, similar: Probe, timetables: [Timetable]) {
  trials = judge.try_batch(timetables)
  var probes = timetables.map(timetable => Probe(judge, timetable))
  var batch = Batch(judge.simulator.machine)
  while not probes.all(probe => probe.is_known()) {
    batch.clear()
    for edit probe in probes { probe.load(judge, similar.tanks, edit batch) }
    batch.run_day(judge.simulator.machine)
    for k, edit probe in probes {
      before = probe.trial.excess
      probe.collect(judge, similar.threats, batch)
      (after, last) = (probe.trial.excess, trials[k].excess)
      if not (before <= after <= last) or (probe.is_known() and after != last) {
        fail Flaw { what: "a probe's excess went from {before} to {after}, but it's {last}" }
      }
    }
  }
}

// The sweep finds the cheapest timetable on its grid that passes a full run, if there is one.
fn check_sweep(works: Plant) {
  judge = Judge(Plant {
    ..works,
    blower: Blower { kilowatts: 1.0, min_run_minutes: 200, min_rest_minutes: 200 },
  })

  var timetables: List<Timetable> = [never_on(), always_on()]
  for count in 1..=3 {
    for minutes in 200..=1440 / count - 200 by 240 {
      for start in 0..1440 / count by 240 {
        timetables.push(evenly_spaced(count, Run(start, minutes)))
      }
    }
  }

  expected = judge.try_batch(timetables).filter(trial => trial.passes()).map(trial => trial.cost)
  found = sweep.sweep(judge, 240, 1).seeds.filter(seed => seed.passes()).map(seed => seed.cost)
  if found.min() != expected.min() { fail Flaw { what: "the sweep lost the cheapest timetable" } }
}

// Adds up to a week of rain, which may be far weaker than the sewage or far stronger.
fn add_rain(edit works: Plant, edit rng: Rng) {
  flow = works.dry.flow_m3_per_hour[0] * scale(0.1, 4.0, edit rng)
  mg_per_l = works.dry.ammonia_mg_per_l[0] * scale(0.01, 30.0, edit rng)
  rain = any_rain_storm(10080, flow, mg_per_l, edit rng)
  works.storms.insert(rng.between(0, works.storms.size), rain)
}

fn check(seed: Int, has_rain: Bool) {
  var rng = random.new(seed)
  var works = any_plant(edit rng)
  if has_rain { add_rain(edit works, edit rng) }
  judge = Judge(works)

  // The first and the last of these have the least and the most air.
  count = 1 + rng.below(1 << rng.below(6))
  period = minutes_per_day / count
  doubt = 1 + rng.below(1 << rng.below(3))
  minutes = rng.between(1, period - 2 * doubt - 1)
  start = rng.between(doubt, period - 1)
  least = evenly_spaced(count, Run(start, minutes))
  most = evenly_spaced(count, Run(start - doubt, minutes + 2 * doubt))
  timetables = [least]
    + List.filled_by(6, _ => Timetable {
      runs: least.runs.map(run => {
        early = rng.below(doubt + 1)
        Run(run.start - early, run.minutes + early + rng.below(doubt + 1))
      }),
    })
    + [most]

  full_runs = judge.simulator.run(timetables)
  check_lane(works, least, full_runs[0])

  var tight = copy works
  tight.limits_mg_per_l = any_permit_near(full_runs[0].worst(), chance: 0.5, edit rng)
  tight.prices_per_kwh = if rng.chance(0.5) { [0.1, 0.3, 0.2] } else { [0.2, -0.1, 0.3, 0] }
  similar = probe.studied(Judge(tight), [least])[0]
  starts = starts_near(similar.tanks, edit rng)
  check_floors(screened(judge, least, none, starts, edit rng), full_runs[0])
  range = screened(judge, least, most, starts, edit rng)
  for full_run in full_runs { check_floors(range, full_run) }
  check_probes(Judge(tight), similar, timetables)
  check_sweep(tight)
}

// A minute has 16,384 steps here, and the ammonia flows through unchanged. In 32 bits, a plain sum
// of a minute's levels would round down at every step, and up if they were a little higher.
fn check_stiff_plant() {
  steep = Reaction { mg_per_l_per_hour: 0.163835, half_saturation_mg_per_l: 1e-6 }
  level = 16.0078
  works = Plant {
    tanks: [Tank { volume_m3: 600.0, aerated: true }],
    nitrification: steep,
    denitrification: steep,
    blower: Blower { kilowatts: 1.0, min_run_minutes: 1, min_rest_minutes: 1 },
    prices_per_kwh: [0.1],
    dry: Inflow { flow_m3_per_hour: [100.0], ammonia_mg_per_l: [level] },
    limits_mg_per_l: Permit { ammonia: Ceilings { peak: 1.0, mean: none } },
  }

  var rng = random.new(0)
  judge = Judge(works)
  full_run = judge.simulator.run([never_on()])[0]
  starts: List<List<Contents>> = [[Contents { ammonia: 16.0084 }]]
  check_floors(screened(judge, never_on(), none, starts, edit rng), full_run)
  mean = full_run.dry.ammonia.mean
  if not mean.is_near(level, 5e-5 * level) { fail Flaw { what: "the mean of {level} is {mean}" } }
}

fn flaw_in(seed: Int) -> Text? {
  check(seed, has_rain: false) catch e { return "seed {seed}: {e}" }
  if seed % 8 != 0 { return none }
  check(seed, has_rain: true) catch e { return "seed {seed}, with rain: {e}" }
  none
}

fn main() -> u8 {
  exit_code = try_seeds(400, flaw_in)
  check_stiff_plant()
  exit_code
}
