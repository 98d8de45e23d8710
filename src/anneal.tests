import random
import ./lanes { Simulator }
import ./plant { Blower, Ceilings, Inflow, Permit, Plant, Tank }
import ./round { variations_per_round }
import ./samples { Recipe, rain_between, shower, town, village, wet_days, with_tight_limits }
import ./timetable { Run, Timetable, always_on, evenly_spaced, never_on }
import ./vary { Scratch, vary }

// The same search, with a full run for every timetable that's drawn.
fn plain_anneal(judge: Judge, seeds: [Trial], rounds: Size) -> Standing {
  ranked = seeds.sorted_by(trial => (trial.excess, trial.cost))
  var chains = List.filled_by(16, i => {
    PlainChain { current: ranked[i % ranked.size], best: ranked[i % ranked.size] }
  })

  var standing = Standing { best: standing_of(seeds).best, tried: 0 }
  for first in 0..rounds by 50 {
    temperature = 2e-3 * (5e-5 / 2e-3).pow(F64(first) / F64(rounds))
    scoring = Scoring { stakes: plain_stakes(judge, standing.best), temperature }
    stages = List.filled_by(16, i => {
      plain_stage(judge, chains[i], min(50, rounds - first), scoring, first * 16 + i)
    })

    standing =
      best_of([standing] + stages.map(((links, tried)) => Standing { best: links.best, tried }))
    chains = stages.map(((links, _)) => links).sorted_by(c => (c.best.excess, c.best.cost))
    for i in 0..4 { chains[15 - i] = chains[i] }
  }

  standing
}

fn plain_stakes(judge: Judge, best: Trial) -> F64 {
  prices = List.filled_by(1440, minute => judge.tariff.run_cost(Run(minute, 1)))
  var regret = 0
  for minute, price in prices {
    if best.timetable.is_on(minute) == (price > 0) { regret = max(regret, price.abs()) }
  }

  counted =
    prices.map(price => if best.passes() { min(price.abs(), 4 * regret) } else { price.abs() })
  F64(max(counted.sum(), 1))
}

data PlainChain { current: Trial, best: Trial, penalty: F64 = 5.0 }

// Returns where the chain has got to, and how many timetables it tried.
fn plain_stage(
  judge: Judge,
  take state: PlainChain,
  rounds: Size,
  scoring: Scoring,
  seed: Int,
) -> (PlainChain, Int) {
  Scoring { stakes, temperature } = scoring
  var rng = random.new(seed), tried = 0, scratch = Scratch()
  for _ in 0..rounds {
    var batch = List<Timetable>()
    for _ in 0..320 {
      if vary(state.current.timetable, judge.blower, edit rng, edit scratch) is some(varied) {
        batch.push_unique(varied)
      }

      if batch.size == 16 { break }
    }

    var trials = judge.try_batch(batch)
    tried += trials.size
    state.best = standing_of([state.best] + trials).best

    trials.push(state.current)
    scores = trials.map(trial => {
      F64(trial.cost) / stakes
        + state.penalty * trial.excess
        + temperature * (-(1.0 - rng.float()).ln()).ln()
    })

    state.current = trials[scores.find_min_by(score => score) else panic("one was just pushed")]
    growth = if state.current.passes() { 1.0 / 1.03 } else { 1.03 }
    state.penalty = (state.penalty * growth).clamp(1e-3, 1e3)
  }

  (state, tried)
}

// Walks two chains in the same lanes, and compares each with a plain one.
fn check_walks(works: Plant, start: Timetable, rounds: Size, temperature: F64, seed: Int) {
  judge = Judge(works)
  best = judge.try_batch([start])[0]
  stakes = F64(max(cost_range(judge.tariff, Int.max_value()), 1))
  scoring = Scoring { stakes, temperature }
  begin = Chain { current: probe.studied(judge, [start])[0], best, penalty: 0.5 }
  walks = finish(judge, List.filled_by(2, i => Walk(judge, begin, rounds, scoring, seed + i)))
  for i, walk in walks {
    plain_begin = PlainChain { current: best, best, penalty: 0.5 }
    Chain { current, best: found, penalty } = walk.chain()
    expect (PlainChain { current: current.trial, best: found, penalty }, walk.contest.tried)
      == plain_stage(judge, plain_begin, rounds, scoring, seed + i)
  }
}

test "a chain takes the same path as one that gives every timetable a full run" (
  recipe: Recipe,
  seed: u32,
) {
  set_time_limit(120s)
  start = evenly_spaced(2, Run { start: 100, minutes: 400 })
  works = with_tight_limits(recipe.plant(), start, seed)
  check_walks(works, start, 4, if seed % 2 == 0 { hottest } else { coldest }, seed)
}

test "so does a chain in the example, from a timetable that passes and one that doesn't" {
  set_time_limit(120s)
  check_walks(town(), evenly_spaced(13, Run(0, each(40, 50))), 15, 5e-4, 1)
}

test "so does a chain that has to pass at every start of some rain" {
  set_time_limit(120s)
  start = evenly_spaced(2, Run { start: 100, minutes: 400 })
  works = Plant { ..village(), storms: [rain_between(1000, 900, 73, shower(200, 150.0, 40.0))] }
  check_walks(with_tight_limits(works, start, each(1, 2)), start, 4, hottest, 1)
}

test "the chains are compared between stages as they are in the plain search" {
  set_time_limit(120s)
  blower = Blower { kilowatts: 1.0, min_run_minutes: 720, min_rest_minutes: 719 }
  quick = Plant { ..village(), blower, dry: samples.steady(400.0, 12.0, 0.0) }
  judge = Judge(quick)
  first = judge.try_batch([Timetable { runs: [Run { start: 600, minutes: 720 }] }, never_on()])
  (found, expected) = (anneal(judge, first, 52), plain_anneal(judge, first, 52))
  expect (found.best, found.tried) == (expected.best, expected.tried)
}

test "annealing finds the shortest run that passes, to the minute" {
  set_time_limit(120s)

  // From 1, ammonia reaches 21 - 20 exp(-rest / 240). With its tolerance, that's under 18.32 after
  // a rest of 480 minutes, and over after 481. The minimum run leaves no room for a second rest.
  judge = Judge(Plant {
    ..village(),
    blower: Blower { kilowatts: 1.0, min_run_minutes: 721, min_rest_minutes: 60 },
    prices_per_kwh: [0.1],
    limits_mg_per_l: Permit { ammonia: Ceilings { peak: 18.32, mean: none } },
  })

  seed = Timetable { runs: [Run(0, each(940, 1000))] }  // One of these fails.
  best = anneal(judge, judge.try_batch([seed]), 10).best
  expect best.passes() and best.timetable.minutes_on() == 960
}

test "a negative price adds to what's at stake" {
  expect cost_range(Tariff([0.10, -0.30]), Int.max_value()) == 720 * 400_000
}

test "a huge price is only at stake while it's paid, or nothing passes" {
  tariff = Tariff([0.1, 1000])
  morning = Trial { timetable: Timetable { runs: [Run(0, 720)] }, cost: 0, excess: 0.0 }
  whole = 720.0 * 1000.1e6
  expect stakes_for(tariff, morning) == 720.0 * 0.5e6
  expect stakes_for(tariff, Trial { ..morning, excess: 0.1 }) == whole
  expect stakes_for(tariff, Trial { ..morning, timetable: Timetable { runs: [Run(0, 721)] } })
    == whole

  // A negative price is at stake until all of it is earned.
  expect stakes_for(Tariff([0.1, -1000]), morning) == whole
  expect stakes_for(Tariff([0.1, -1000]), Trial { ..morning, timetable: always_on() })
    == 720.0 * 0.5e6
}

test "annealing never loses its best seed, and counts what it tries" {
  set_time_limit(120s)
  judge = Judge(Plant { ..village(), prices_per_kwh: [-0.1] })
  rounds = each(0, 2)
  standing = anneal(judge, judge.try_batch([never_on(), always_on()]), rounds)
  expect standing.best.timetable == always_on()
  expect rounds * chain_count <= standing.tried <= rounds * chain_count * variations_per_round
}

test "it copes with free power, and with minimums that leave nothing to vary" {
  set_time_limit(120s)
  blower = Blower { kilowatts: 1.0, min_run_minutes: 1440, min_rest_minutes: 1440 }
  judge = Judge(Plant { ..village(), blower, prices_per_kwh: [0] })
  expect anneal(judge, judge.try_batch([never_on()]), rounds_per_stage + 1).best.timetable
    == always_on()
}

test "a storm's aftermath is followed for as long as it could decide a limit" {
  set_time_limit(120s)

  // The slug takes days to reach the last tank.
  slug = Inflow { flow_m3_per_hour: [10.0], ammonia_mg_per_l: [21.0, 21.0, 21.0, 300.0] }
  works = Plant {
    ..village(),
    tanks: List.filled(4, Tank { volume_m3: 150.0, aerated: true }),
    nitrification: samples.reaction(0.5, 1.0),
    dry: samples.steady(10.0, 21.0, 0.0),
    storms: [wet_days(1, slug)],
  }

  start = evenly_spaced(2, Run { start: 100, minutes: 400 })
  check_walks(with_tight_limits(works, start, each(1, 2)), start, 2, hottest, 1)
}

test "annealing stops if tanks never settle under a variation" {
  set_time_limit(120s)
  judge = Judge(Plant {
    ..village(),
    limits_mg_per_l: Permit { ammonia: Ceilings { peak: 30.0, mean: none } },
  })

  begin = Chain {
    current: probe.studied(judge, [always_on()])[0],
    best: judge.try_batch([always_on()])[0],
  }

  walk = Walk(judge, begin, 1, Scoring { stakes: 1.0, temperature: coldest }, 0)
  hasty = Judge {
    ..judge,
    simulator: Simulator { ..Simulator(samples.lagoon()), pace: samples.hasty },
  }

  expect finish_in_teams(hasty, [walk]) fails :never_settles
}
