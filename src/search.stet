// The lanes propose a timetable, and a plain run decides whether it's recommended.
import ./anneal
import ./arrival { arrivals, may_start }
import ./block { is_on_grid }
import ./confirmation {
  Checkup, Verdict, closer_look, examine, finenesses, is_sound, recommend, until_confirmed,
}
import ./current { is_as_listed }
import ./judge { Judge, Trial }
import ./lanes { Simulator }
import ./limits { Limit, Outflow }
import ./pace { Fineness }
import ./plain
import ./plant { Minute, Minutes, Plant }
import ./sweep { FailedBlocks, is_among }
import ./timetable { Cost, Tariff, Timetable, always_on, is_orderly, never_on, true_cost }

pub data Effort { grid: Minutes, rounds: Size }

// A limit that isn't cleared by the tolerance, and the worst level in any weather.
pub data Miss { limit: Limit, level: F64 }

// What became of the timetable that the operator runs now.
pub type Comparison =
  | dearer(cost: Cost, saving: Cost)
  | kept                          // it's the one that's recommended
  | misses(List<Miss>)            // nothing cheaper passed, but it isn't fit to recommend
  | breaks_minimums(List<Miss>?)  // the same, with none if its levels can't be worked out

pub data Finding {
  verdict: Verdict,
  tried: Int,
  comparison: Comparison? = none,
  fineness: Fineness = 1,  // of the lanes that searched
  failed_blocks: FailedBlocks = proof_only([]),
  trials: ProofOnly<List<Trial>> = proof_only([]),  // the seeds, and then each of the variations
}

pub fn search(works: Plant, effort: Effort) -> Finding {
  claim if succeeds and result.verdict is :recommended(choice) { is_sound(works, choice) }
  claim if succeeds and result.verdict is :recommended(choice) {
    identical(choice.outflows, plain.run(works, choice.timetable, closer_look * choice.fineness))
  }

  // Whichever of the operator's start times a storm has, the outflow meets every limit.
  claim if succeeds and result.verdict is :recommended(choice) {
    every storm in works.storms {
      every start: Minute {
        if may_start(storm, start) {
          any i, arrival in arrivals(works) {
            identical(arrival.storm, storm)
              and arrival.start == start
              and choice.outflows[1 + i].meets(works.limits_mg_per_l)
          }
        }
      }
    }
  }

  // Nothing that was tried is cheaper, unless a lane found it over a limit. So if nothing is
  // recommended, the lanes found every one of them over a limit.
  claim if succeeds {
    every timetable: Timetable {
      if is_on_grid(timetable, works.blower, effort.grid) {
        is_among(result.failed_blocks, timetable) or result.verdict.rules_out(timetable, works)
      }
    }
  }

  claim if succeeds {
    every trial in result.trials {
      if trial.passes() { result.verdict.rules_out(trial.timetable, works) }
    }
  }

  claim if succeeds {
    result.trials.size >= 2
      and result.trials[0].timetable == never_on()
      and result.trials[1].timetable == always_on()
  }

  // The current timetable is compared if there is one, and the claims above cover it if it's kept.
  claim if succeeds {
    (result.comparison is none) == (works.current_timetable is none)
  }

  claim if succeeds and works.current_timetable is some(listed) {
    is_as_listed(current.in_order(listed), listed)
      and result.compares_truly(works, current.in_order(listed))
  }

  // If it's turned down, no limit that its plain run goes over is left out.
  claim if succeeds and works.current_timetable is some(listed) {
    if result.comparison is some(:misses(misses) | :breaks_minimums(some(misses))) {
      has_every_breach(
        misses,
        works,
        examine_mine(works, current.in_order(listed), result.fineness).outflows,
      )
    }
  }

  finding = until_confirmed(1, fineness => search_at(works, effort, fineness))
  listed = works.current_timetable else return finding
  compare(works, current.in_order(listed), finding)
}

// Returns none if the steps prove too long for the winner.
fn search_at(works: Plant, effort: Effort, fineness: Fineness) -> Finding? {
  judge = Judge(works, fineness)
  swept = sweep.sweep(judge, effort.grid, wanted: anneal.chain_count)
  standing = anneal.anneal(judge, swept.seeds, effort.rounds)
  checkup = try examine(works, judge.simulator, standing.best.timetable, fineness)
  Finding {
    verdict: if standing.best.passes() {
      :recommended(recommend(works, checkup))
    } else {
      :none_passed(checkup.outflows)
    },
    tried: swept.tried + standing.tried,
    fineness,
    failed_blocks: swept.failed_blocks,
    trials: proof_only(swept.seeds + standing.trials),
  }
}

// Recommends the operator's own timetable if nothing cheaper passed, and it passes as any other
// must.
fn compare(works: Plant, mine: Timetable, take finding: Finding) -> Finding {
  proved require is_orderly(mine)
  proved require if finding.verdict is :recommended(choice) { is_orderly(choice.timetable) }

  claim if succeeds { result.compares_truly(works, mine) }

  // If it's turned down, no limit that its plain run goes over is left out.
  claim if succeeds
      and result.comparison is some(:misses(misses) | :breaks_minimums(some(misses))) {
    has_every_breach(misses, works, examine_mine(works, mine, finding.fineness).outflows)
  }

  // The search's own answer stands, unless it's replaced by one that's sound and no dearer.
  claim if succeeds {
    if result.comparison is some(:kept) {
      result.verdict is :recommended(choice)
        and is_sound(works, choice)
        and finenesses.has(choice.fineness)
        and identical(
          choice.outflows,
          plain.run(works, choice.timetable, closer_look * choice.fineness),
        )
        and if finding.verdict is :recommended(found) {
          result.verdict.rules_out(found.timetable, works)
        }
    } else {
      identical(result.verdict, finding.verdict)
    }
  }

  claim if succeeds {
    result.tried == finding.tried
      and result.fineness == finding.fineness
      and identical(result.failed_blocks, finding.failed_blocks)
      and identical(result.trials, finding.trials)
  }

  if finding.verdict is :recommended(choice) {
    tariff = Tariff(works.prices_per_kwh)
    cost = tariff.cost(mine)
    saving = cost - tariff.cost(choice.timetable)
    if saving > 0 {
      return Finding { ..finding, comparison: :dearer(cost, saving) }
    }
  }

  // It can't be kept whatever its levels are, so a fault in them needn't stop the report.
  if not mine.keeps_minimums(works.blower) {
    checkup = examine_mine(works, mine, finding.fineness) catch _ {
      return Finding { ..finding, comparison: :breaks_minimums(none) }
    }

    return Finding { ..finding, comparison: :breaks_minimums(missed_limits(works, checkup)) }
  }

  checkup = examine_mine(works, mine, finding.fineness)
  misses = missed_limits(works, checkup)
  if not misses.is_empty() { return Finding { ..finding, comparison: :misses(misses) } }
  Finding { ..finding, verdict: :recommended(recommend(works, checkup)), comparison: :kept }
}

// This begins with the search's steps, so that the search's own answer would pass again.
fn examine_mine(works: Plant, mine: Timetable, searched_at: Fineness) -> Checkup {
  claim if succeeds {
    result.timetable == mine
      and finenesses.has(result.fineness)
      and result.outflows.size == 1 + arrivals(works).size
      and identical(result.outflows, plain.run(works, mine, closer_look * result.fineness))
  }

  until_confirmed(searched_at, fineness => {
    examine(works, Simulator(works, fineness), mine, fineness)
  })
}

// Returns them in the report's order.
fn missed_limits(works: Plant, checkup: Checkup) -> List<Miss> {
  claim has_every_breach(result, works, checkup.outflows)

  var misses = List<Miss>()
  for limit in limits.supplied(works.limits_mg_per_l) {
    level = limit.highest(checkup.outflows)
    if limit.excess(limit.highest(checkup.from_lane)) > 0.0 or level > limit.mg_per_l {
      misses.push(Miss { limit, level })
    }
  }

  misses
}

spec fn has_every_breach(misses: [Miss], works: Plant, outflows: [Outflow]) -> Bool {
  every limit in limits.supplied(works.limits_mg_per_l) {
    if limit.highest(outflows) > limit.mg_per_l {
      any miss in misses {
        identical(miss, Miss { limit, level: limit.highest(outflows) })
      }
    }
  }
}

// A saving is shown just when there is one. Otherwise the operator's timetable is kept, unless it
// breaks a minimum or is said to miss a limit.
spec fn Finding.compares_truly(self, works: Plant, mine: Timetable) -> Bool {
  comparison = @comparison else return false
  own_cost = true_cost(works.prices_per_kwh, mine)
  if @verdict is :recommended(choice) {
    gain = own_cost - true_cost(works.prices_per_kwh, choice.timetable)
    if gain > 0 {
      return comparison is :dearer(cost, saving) and cost == own_cost and saving == gain
    }
  }

  match comparison {
    :dearer(_, _) => false
    :kept => @verdict is :recommended(choice) and choice.timetable == mine
    :misses(misses) => mine.keeps_minimums(works.blower) and misses.size > 0
    :breaks_minimums(_) => not mine.keeps_minimums(works.blower)
  }
}
