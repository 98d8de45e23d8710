import random { Rng }
import ./forecast { Forecast }
import ./limits { Limit, Measure, Pollutant }
import ./plant { Inflow, Plant, Tank }
import ./samples { Recipe, any_timetable, reaction, steady, town, village, wet_days }
import ./timetable { Run, always_on, evenly_spaced, never_on }

// Where a screen starts, and which storm days it tries.
data Hints { tanks: List<Contents>, likely: List<Threat> }

// Runs the screens side by side.
fn screened(works: Plant, jobs: [(Timetable, Hints)], most_air: Timetable? = none) -> List<Screen> {
  simulator = Simulator(works)
  margins = Bounds(works, simulator.pace, simulator.machine)
  var screens = jobs.map(((_, hints)) => Screen(simulator, hints.tanks, most_air))
  var batch = Batch(simulator.machine)
  while not screens.all(screen => screen.is_done()) {
    batch.clear()
    for k, edit screen in screens { screen.load(simulator, jobs[k].0, edit batch) }
    batch.run_day(simulator.machine)
    for k, edit screen in screens { screen.collect(simulator, margins, jobs[k].1.likely, batch) }
  }

  screens
}

fn sure_threat(weather: Int, days: Int) -> Threat {
  Threat {
    weather,
    limit: Limit { pollutant: :ammonia, measure: :peak, mg_per_l: 1.0 },
    lift: 2.0,
    days,
  }
}

// Returns how far each of a screen's levels is below the full run's.
fn shortfalls(screen: Screen, full_run: Forecast) -> List<F64> {
  highest = full_run.worst()
  Pollutant.all.flat_map(pollutant => Measure.all.map(measure => {
    highest.level(pollutant, measure) - screen.levels.level(pollutant, measure)
  }))
}

fn any_hints(works: Plant, edit rng: Rng) -> Hints {
  most = [0.0, 1.0, 30.0, 200.0][rng.below(4)]
  Hints {
    tanks: works.tanks.map(_ => Contents {
      ammonia: F32(most * rng.float()),
      nitrate: F32(most * rng.float()),
    }),
    likely: List.filled_by(
      works.storms.size,
      i => sure_threat(i + 1, 1 + rng.below(1 << rng.below(4))),
    ),
  }
}

fn check_floors(works: Plant, seed: Int) {
  var rng = random.new(seed)
  jobs = List.filled_by(16, _ => (any_timetable(edit rng), any_hints(works, edit rng)))
  full_runs = Simulator(works).run(jobs.map(((timetable, _)) => timetable))
  for k, screen in screened(works, jobs) {
    expect shortfalls(screen, full_runs[k]).all(shortfall => shortfall >= 0.0)
  }
}

test "a screen is never above the full run, whatever its hints" (recipe: Recipe, seed: u32) {
  set_time_limit(120s)
  check_floors(recipe.plant(), seed)
}

test "nor in a plant that holds its water for days, with nothing to damp a difference" {
  set_time_limit(120s)
  slug = Inflow { flow_m3_per_hour: [10.0], ammonia_mg_per_l: [0.0, 200.0] }
  check_floors(
    Plant {
      ..village(),
      tanks: List.filled(3, Tank { volume_m3: 200.0, aerated: true }),
      nitrification: reaction(each(0.0, 0.3), 1.0),
      denitrification: reaction(0.0, 1.0),
      dry: steady(10.0, 21.0, 2.0),
      storms: [wet_days(1, slug)],
    },
    7,
  )
}

test "a range's screen is never above the full run of a timetable within it" (
  recipe: Recipe,
  seed: u32,
) {
  set_time_limit(120s)
  works = recipe.plant()
  var rng = random.new(seed)
  doubt = 1 << rng.below(7)
  least = evenly_spaced(5, Run { start: 100, minutes: 80 })
  most = evenly_spaced(5, Run(100 - doubt, 80 + 2 * doubt))
  between = [least, most] + List.filled_by(14, _ => Timetable {
    runs: least.runs.map(run => {
      early = rng.below(doubt + 1)
      Run(run.start - early, run.minutes + early + rng.below(doubt + 1))
    }),
  })

  screen = screened(works, [(least, any_hints(works, edit rng))], most)[0]
  for full_run in Simulator(works).run(between) {
    expect shortfalls(screen, full_run).all(shortfall => shortfall >= 0.0)
  }
}

test "from a similar timetable's tanks, a screen comes close to the full run" {
  set_time_limit(120s)
  first = evenly_spaced(12, Run { start: 10, minutes: 50 })
  var second = copy first
  second.runs[4].minutes -= 5

  hints = Hints {
    tanks: Simulator(town()).clean_tanks(),
    likely: [sure_threat(1, 2), sure_threat(2, 3)],
  }

  var tanks = hints.tanks
  for _ in 0..4 {
    tanks = screened(town(), [(first, Hints { tanks, likely: [] })])[0].tanks
  }

  screen = screened(town(), [(second, Hints { ..hints, tanks })])[0]
  full_run = Simulator(town()).run([second])[0]
  expect shortfalls(screen, full_run).all(shortfall => 0.0 <= shortfall < 0.02)
}
