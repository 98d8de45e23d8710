// The second part of the search: simulated annealing, which fits the runs to the day's load and
// prices. In each round, a chain tries a variation in every lane, and may move to one of them.
import parallel
import random { Rng }
import ./judge { Judge, Standing, Trial, best_of, standing_of }
import ./kernel { lane_count }
import ./timetable { Timetable }
import ./vary { vary }

// This is fixed, so that the search finds the same timetable on any number of cores.
const chain_count = 16

// Between stages, a few of the worst chains start again from the best.
const rounds_per_stage = 50
const replaced_chains = 4

// Scores and temperatures are shares of what's at stake in a day, so one minute is about 0.0007.
const hottest = 2e-3
const coldest = 5e-5

// A chain may cross a limit on its way to a cheaper timetable, for a penalty. That rises while it's
// over and falls while it's under, which holds it near the limits, where the cheapest timetables
// are. It starts high, so that even a short search stays among timetables that pass.
data Chain { current: Trial, best: Trial, penalty: F64 = 5.0 }

const penalty_growth = 1.03

// Returns the best of the seeds and of all that's tried from them.
pub fn anneal(judge: Judge, seeds: [Standing], rounds: Size) -> Standing {
  require seeds.size > 0

  ranked = seeds.map(seed => seed.best).sorted_by(trial => (trial.excess, trial.cost))
  var chains = List.filled_by(chain_count, i => {
    Chain { current: ranked[i % ranked.size], best: ranked[i % ranked.size] }
  })

  var standing = best_of(seeds)
  for first in 0..rounds by rounds_per_stage {
    temperature = hottest * (coldest / hottest).pow(F64(first) / F64(rounds))
    stages = parallel.filled_by(chain_count, i => {
      run_stage(
        judge,
        chains[i],
        min(rounds_per_stage, rounds - first),
        temperature,
        first * chain_count + i,
      )
    })

    standing =
      best_of([standing] + stages.map(((chain, tried)) => Standing { best: chain.best, tried }))
    chains =
      stages.map(((chain, _)) => chain).sorted_by(chain => (chain.best.excess, chain.best.cost))
    for i in 0..replaced_chains { chains[chain_count - 1 - i] = chains[i] }
  }

  standing
}

// Returns where the chain has got to, and how many timetables it tried.
fn run_stage(
  judge: Judge,
  take chain: Chain,
  rounds: Size,
  temperature: F64,
  seed: Int,
) -> (Chain, Int) {
  stakes = F64(max(judge.tariff.stakes(), 1))  // If power is free, only the penalty counts.
  var rng = random.new(seed), tried = 0
  for _ in 0..rounds {
    var trials = judge.try_batch(variations(judge, chain.current.timetable, edit rng))
    tried += trials.size
    chain.best = standing_of([chain.best] + trials).best

    // With Gumbel noise on each score, the lowest is a draw from the Boltzmann distribution.
    trials.push(chain.current)
    scores = trials.map(trial => {
      F64(trial.cost) / stakes
        + chain.penalty * trial.excess
        + temperature * (-(1.0 - rng.float()).ln()).ln()
    })

    chain.current = trials[scores.find_min_by(score => score) else panic("one was just pushed")]
    growth = if chain.current.passes() { 1.0 / penalty_growth } else { penalty_growth }
    chain.penalty = (chain.penalty * growth).clamp(1e-3, 1e3)
  }

  (chain, tried)
}

// Fills the lanes with different variations. Tight minimums may leave fewer than that, or none.
fn variations(judge: Judge, timetable: Timetable, edit rng: Rng) -> List<Timetable> {
  var batch = List<Timetable>()
  for _ in 0..20 * lane_count {
    if vary(timetable, judge.blower, edit rng) is some(varied) { batch.push_unique(varied) }
    if batch.size == lane_count { break }
  }

  batch
}
