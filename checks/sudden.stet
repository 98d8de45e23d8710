// Tries whole searches on plants whose levels change within minutes, where a step's error is
// largest: pumped inflows, slugs of strong water, small tanks and short runs. model.stet judges
// each answer. test/sudden.sh runs the first 200, each without rain, with it, and with a current
// timetable. To try others, build it and give it a first seed and a count.
import random { Rng }
import ./draw { any_rain_storm, scale }
import ./harness { Flaw, try_seeds }
import ./model
import /src/confirmation { Recommendation }
import /src/forecast { Forecast }
import /src/limits { Measure, Outflow, Pollutant, tolerance }
import /src/plant { Blower, Ceilings, Inflow, Permit, Plant, Reaction, Series, Tank }
import /src/search { Effort }
import /src/storm { Storm }
import /src/timetable { Run, Timetable, evenly_spaced }
import /src/window { ClockTime }

// Returns a series that's at `high` for some spells of 1 to 15 minutes, and far lower in between.
fn any_bursts(high: F64, edit rng: Rng) -> Series {
  count = [1440, 720, 288, 96][rng.below(4)]
  spacing = rng.between(1, 48)
  low = high * [0.0, 0.01, 0.3][rng.below(3)]
  List.filled_by(count, i => if i % spacing == 0 { high } else { low })
}

fn any_inflow(flow: F64, edit rng: Rng) -> Inflow {
  Inflow {  // allow(slow-guard): it runs once for each plant
    flow_m3_per_hour: if rng.chance(0.5) { [flow] } else { any_bursts(flow, edit rng) },
    ammonia_mg_per_l: any_bursts(scale(10.0, 1000.0, edit rng), edit rng),
    nitrate_mg_per_l: any_bursts(scale(0.1, 100.0, edit rng), edit rng),
  }
}

fn any_reaction(edit rng: Rng) -> Reaction {
  half = scale(0.2, 20.0, edit rng)
  Reaction { mg_per_l_per_hour: half * scale(0.05, 10.0, edit rng), half_saturation_mg_per_l: half }
}

fn any_plant(edit rng: Rng) -> Plant {
  flow = scale(200.0, 2000.0, edit rng)
  minimum = [2, 5, 20, 120][rng.below(4)]
  Plant {
    tanks: List.filled_by(rng.between(1, 3), _ => {
      Tank { volume_m3: scale(100.0, 300.0, edit rng), aerated: rng.chance(0.7) }
    }),
    recycle_m3_per_hour: if rng.chance(0.7) { 0.0 } else { flow * scale(0.1, 2.0, edit rng) },
    nitrification: any_reaction(edit rng),
    denitrification: any_reaction(edit rng),
    blower: Blower { kilowatts: 1.0, min_run_minutes: minimum, min_rest_minutes: minimum },
    prices_per_kwh: [0.1, 0.3, 0.2],
    dry: any_inflow(flow, edit rng),
    storms: List.filled_by(rng.below(2), _ => {
      inflow = any_inflow(flow * scale(1.0, 3.0, edit rng), edit rng)
      Storm { name: "storm", kind: :inflow(inflow, days: 1) }
    }),
    limits_mg_per_l: Permit { ammonia: Ceilings { peak: 1.0, mean: none } },
  }
}

// Returns limits that these levels clear with some room, so that the search has a timetable to
// find and can then press it against them.
fn permit_above(forecast: Forecast) -> Permit {
  worst = forecast.worst()
  ceilings = Pollutant.all.map(pollutant => {
    above = Measure.all.map(measure => 0.01 + 1.02 * worst.level(pollutant, measure))
    Ceilings { peak: above[0], mean: above[1] }
  })

  Permit { ammonia: ceilings[0], nitrate: ceilings[1], total_nitrogen: ceilings[2] }
}

// The recommended timetable really meets every limit, and the levels that are printed are its own.
fn check(seed: Int, has_rain: Bool) {
  var rng = random.new(seed)
  var works = any_plant(edit rng)
  if has_rain {
    rain =
      any_rain_storm(3000, scale(200.0, 2000.0, edit rng), scale(1.0, 1000.0, edit rng), edit rng)
    works.storms.insert(rng.between(0, works.storms.size), rain)
  }

  minutes = works.blower.min_run_minutes
  known = evenly_spaced(720 / minutes, Run(0, minutes))
  works.limits_mg_per_l = permit_above(model.solve(works, known))

  finding = search.search(works, Effort { grid: 240, rounds: 10 })
  :recommended(choice) = finding.verdict else fail Flaw { what: "nothing was recommended" }
  check_levels(works, choice)
}

fn check_levels(works: Plant, choice: Recommendation) {
  solved = model.solve(works, choice.timetable)
  shown = choice.forecast
  if solved.starts() != shown.starts() { fail Flaw { what: "the wrong starts were tried" } }
  check_outflow(works, solved.dry, shown.dry)
  for i, starts in solved.storms {
    for j, at in starts { check_outflow(works, at.outflow, shown.storms[i][j].outflow) }
  }
}

fn check_outflow(works: Plant, solved: Outflow, shown: Outflow) {
  for limit in limits.supplied(works.limits_mg_per_l) {
    (level, printed) = (limit.level(solved), limit.level(shown))
    name = "the {limit.pollutant} {limit.measure}"
    if not (level <= limit.mg_per_l) {
      fail Flaw { what: "{name} is {level}, which is over its limit of {limit.mg_per_l}" }
    }

    if not printed.is_near(level, tolerance(level) / 2.0) {
      fail Flaw { what: "{name} is {level}, but it's printed as {printed}" }
    }
  }
}

// Power is free, so nothing is cheaper than the current timetable. It has to be kept if it's well
// under the limits, which are those of a timetable like it, and is only kept if it meets them.
fn check_current(seed: Int) {
  var rng = random.new(seed)
  var works = any_plant(edit rng)
  minutes = works.blower.min_run_minutes
  count = 720 / minutes
  mine = evenly_spaced(count, Run(rng.below(2 * minutes), minutes))
  works.limits_mg_per_l = permit_above(model.solve(works, evenly_spaced(count, Run(0, minutes))))
  works.prices_per_kwh = [0]
  var listed = mine.runs.map(run => {
    [ClockTime { minute: run.start }, ClockTime { minute: run.end() % 1440 }]
  })

  rng.shuffle(edit listed)
  works.current_timetable = listed

  finding = search.search(works, Effort { grid: 1440, rounds: 0 })
  if finding.comparison == :kept {
    :recommended(choice) = finding.verdict else fail Flaw { what: "nothing was recommended" }
    if choice.timetable != mine { fail Flaw { what: "the wrong timetable was kept" } }
    check_levels(works, choice)
  } else if is_well_under(works, mine) {
    fail Flaw { what: "it passes, but wasn't kept" }
  }
}

fn is_well_under(works: Plant, timetable: Timetable) -> Bool {
  worst = model.solve(works, timetable).worst()
  limits.supplied(works.limits_mg_per_l).all(limit => {
    level = limit.level(worst)
    level + 2.0 * tolerance(level) <= limit.mg_per_l
  })
}

fn flaw_in(seed: Int) -> Text? {
  check(seed, has_rain: false) catch e { return "seed {seed}: {e}" }
  check(seed, has_rain: true) catch e { return "seed {seed}, with rain: {e}" }
  check_current(seed) catch e { return "seed {seed}, with a current timetable: {e}" }
  none
}

fn main() -> u8 { try_seeds(200, flaw_in) }
