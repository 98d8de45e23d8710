// Tries timetables in the lanes, and ranks them.
import ./bounds { Bounds }
import ./lanes { Simulator }
import ./limits { Limit }
import ./pace { Fineness }
import ./plant { Blower, Plant, Prices }
import ./tariff { Cost, Tariff, true_cost }
import ./timetable { Timetable, is_orderly }

// How far a timetable is over the limits, as `limits.excess` measures it.
pub type Excess = F64 where it >= 0.0

pub data Trial { timetable: Timetable, cost: Cost, excess: Excess }

pub spec fn Trial.is_priced(self, prices: Prices) -> Bool { @cost == true_cost(prices, @timetable) }

pub fn Trial.passes(self) -> Bool { @excess == 0.0 }

// It passes, and the other timetable can't be cheaper.
pub spec fn Trial.rules_out(self, other: Timetable, prices: Prices) -> Bool {
  @passes() and @cost <= true_cost(prices, other)
}

// It's correctly priced, and rules out each of the others that isn't known to miss a limit.
pub spec fn Trial.is_best_of(self, others: [Trial], prices: Prices) -> Bool {
  @is_priced(prices) and every other in others {
    if other.passes() { @rules_out(other.timetable, prices) }
  }
}

// Of two that pass, the cheaper wins, and then the one that starts the blower less often. Of two
// that fail, the nearer miss wins.
pub fn Trial.beats(self, other: Trial) -> Bool {
  if @passes() != other.passes() { return @passes() }
  if not @passes() { return @excess < other.excess }
  (@cost, @timetable.runs.size) < (other.cost, other.timetable.runs.size)
}

// The best of the timetables that have been tried, and how many those are.
// `trials` has what was known of each.
pub data Standing { best: Trial, tried: Int = 1, trials: ProofOnly<List<Trial>> = proof_only([]) }

pub spec fn Standing.is_sound(self, prices: Prices) -> Bool {
  @trials.size == @tried and @best.is_best_of(@trials, prices)
}

pub fn best_of(standings: [Standing]) -> Standing {
  require standings.size > 0

  // The winner is one of the entrants, and no entrant that passes is cheaper.
  claim any entrant in standings { identical(entrant.best, result.best) }
  claim every entrant in standings {
    if entrant.best.passes() {
      result.best.passes() and result.best.cost <= entrant.best.cost
    }
  }

  claim every prices: Prices {
    if (every entrant in standings { entrant.is_sound(prices) }) { result.is_sound(prices) }
  }

  proof sizes_add_up(standings)
  var winner = 0
  for i, entrant in standings {
    if entrant.best.beats(standings[winner].best) { winner = i }
  }

  Standing {
    best: standings[winner].best,
    tried: standings.sum(entrant => entrant.tried),
    trials: proof_only(standings.flat_map(entrant => entrant.trials)),
  }
}

proof fn sizes_add_up(standings: [Standing]) {
  claim if every entrant in standings { entrant.trials.size == entrant.tried } {
    standings.flat_map(entrant => entrant.trials).size == standings.sum(entrant => entrant.tried)
  }

  if standings.size > 0 { sizes_add_up(standings[..standings.size - 1]) }
}

pub fn standing_of(trials: [Trial]) -> Standing { best_of(trials.map(best => Standing { best })) }

pub data Judge {
  simulator: Simulator,
  bounds: Bounds,
  tariff: Tariff,
  limits: List<Limit>,
  blower: Blower,
}

pub fn Judge.new(works: Plant, fineness: Fineness = 1) -> Judge {
  claim result.tariff.prices == works.prices_per_kwh and identical(result.blower, works.blower)

  simulator = Simulator(works, fineness)
  Judge {
    bounds: Bounds(works, simulator.pace, simulator.machine),
    simulator,
    tariff: Tariff(works.prices_per_kwh),
    limits: limits.supplied(works.limits_mg_per_l),
    blower: works.blower,
  }
}

// Gives each timetable a full run.
pub fn Judge.try_batch(self, timetables: [Timetable]) -> List<Trial> {
  require timetables.all(timetable => timetable.keeps_minimums(@blower))

  claim if succeeds {
    result.size == timetables.size and every k, trial in result {
      trial.timetable == timetables[k] and trial.is_priced(@tariff.prices)
    }
  }

  prove every timetable in timetables { is_orderly(timetable) }

  forecasts = @simulator.run(timetables)
  List.filled_by(timetables.size, k => Trial {
    timetable: timetables[k],
    cost: @tariff.cost(timetables[k]),
    excess: limits.excess(@limits, [forecasts[k].worst()]),
  })
}
