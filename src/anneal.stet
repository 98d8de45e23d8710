// The second part of the search: simulated annealing, which fits the runs to the day's load and
// prices. Several chains look separately, and compare what they've found between stages.
import parallel
import ./chain { Chain, Walk }
import ./fault { outcome_of }
import ./judge { Judge, Standing, Trial, best_of, standing_of }
import ./kernel { Batch }
import ./plant { minutes_per_day }
import ./probe
import ./round { Scoring }
import ./tariff { Cost, Tariff }
import ./timetable { Timetable }

// This is fixed, so that the search finds the same timetable on any number of cores.
pub const chain_count = 16

// One chain needs too few lanes to fill a vector, so this many share one. It affects only speed.
const chains_per_team = 4

// Between stages, a few of the worst chains start again from the best.
const rounds_per_stage = 50
const replaced_chains = 4

const hottest = 2e-3
const coldest = 5e-5

// Returns the best of the seeds and of all that's tried from them, and how many more those were.
pub fn anneal(judge: Judge, seeds: [Trial], rounds: Size) -> Standing {
  require seeds.size > 0
  proved require every seed in seeds { seed.is_priced(judge.tariff.prices) }

  claim if succeeds {
    result.is_sound(judge.tariff.prices) and result.best.is_best_of(seeds, judge.tariff.prices)
  }

  spec prices = judge.tariff.prices
  var standing = Standing { best: standing_of(seeds).best, tried: 0 }
  if rounds == 0 { return standing }

  ranked = seeds.sorted_by(trial => (trial.excess, trial.cost))
  starts = probe.studied(judge, ranked.first_items(chain_count).map(trial => trial.timetable))
  var chains = List.filled_by(chain_count, i => {
    Chain { current: starts[i % starts.size], best: ranked[i % ranked.size] }
  })

  for first in 0..rounds by rounds_per_stage {
    invariant standing.is_sound(prices) and standing.best.is_best_of(seeds, prices)
    invariant every chain in chains { chain.best.is_priced(prices) }

    temperature = hottest * (coldest / hottest).pow(F64(first) / F64(rounds))
    stakes = stakes_for(judge.tariff, standing.best)
    length = min(rounds_per_stage, rounds - first)
    begun = List.filled_by(chain_count, i => {
      Walk(judge, chains[i], length, Scoring { stakes, temperature }, first * chain_count + i)
    })

    walks = finish_in_teams(judge, begun)
    standing = best_of([standing] + walks.map(walk => walk.contest.standing()))
    chains =
      walks.map(walk => walk.chain()).sorted_by(chain => (chain.best.excess, chain.best.cost))
    for i in 0..replaced_chains { chains[chain_count - 1 - i] = chains[i] }
  }

  standing
}

// No price counts for more than this many times the most that the best timetable could save in a
// minute. With less, the chains were too cold for ordinary prices that vary a lot.
const price_reach = 4

// Returns what a stage's costs are measured against. A huge price that the best timetable already
// avoids, or earns in full, has nothing more to give, and mustn't drown the prices that do. Until
// one passes, any price may have to be paid.
fn stakes_for(tariff: Tariff, best: Trial) -> F64 {
  ceiling = if best.passes() {
    price_reach * best_saving(tariff, best.timetable)
  } else {
    Int.max_value()
  }

  F64(max(cost_range(tariff, ceiling), 1))  // If power is free, only the penalty counts.
}

// Returns the gap between the cheapest day and the dearest, if no price were further from 0 than
// `ceiling`.
fn cost_range(tariff: Tariff, ceiling: Cost) -> Cost {
  var gap = 0
  for minute in 0..minutes_per_day { gap += min(tariff.price(minute).abs(), ceiling) }
  gap
}

// Returns the most that the timetable could save by switching the blower for one minute.
fn best_saving(tariff: Tariff, timetable: Timetable) -> Cost {
  var most = 0
  for minute in 0..minutes_per_day {
    price = tariff.price(minute)
    most = max(most, if timetable.is_on(minute) { price } else { -price })
  }

  most
}

spec fn use_prices(walks: [Walk], judge: Judge) -> Bool {
  every walk in walks { walk.contest.prices == judge.tariff.prices }
}

fn finish_in_teams(judge: Judge, walks: [Walk]) -> List<Walk> {
  proved require use_prices(walks, judge)
  claim if succeeds { use_prices(result, judge) }

  teams = walks.chunks(chains_per_team).list()
  results = parallel.map(teams, team => outcome_of(() => finish(judge, copy team)))
  var finished = List<Walk>()
  prove every team in results {
    if team is :done(done) { use_prices(done, judge) }
  }

  for team in results { finished.append(team.value()) }

  finished
}

// Shares the lanes among the walks, a day at a time.
fn finish(judge: Judge, take walks: List<Walk>) -> List<Walk> {
  proved require use_prices(walks, judge)
  claim if succeeds { use_prices(result, judge) }

  var batch = Batch(judge.simulator.machine)
  while not walks.all(walk => walk.is_done()) {
    batch.clear()
    while not batch.is_full() {
      edit next = walks.max_by(walk => walk.priority() else Int.min_value()) else break
      if next.priority() is none { break }
      next.load_round(judge, edit batch)
    }

    for edit walk in walks { walk.load_spare(judge, edit batch) }
    for edit walk in walks { walk.load_unlikely(judge, edit batch) }
    batch.run_day(judge.simulator.machine)
    for edit walk in walks { walk.collect(judge, batch) }
  }

  walks
}
