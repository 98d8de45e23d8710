// The lanes propose a timetable, and a plain run decides whether it's recommended.
import ./anneal
import ./arrival { arrivals, may_start }
import ./block { is_on_grid }
import ./current { is_as_listed }
import ./fault { Fault }
import ./judge { Judge, Trial }
import ./lanes { Simulator }
import ./limits { Limit, Outflow }
import ./pace { Fineness }
import ./plain
import ./plant { Minute, Minutes, Plant }
import ./sweep { FailedBlocks, is_among }
import ./timetable { Cost, Tariff, Timetable, always_on, is_orderly, never_on, true_cost }

pub data Effort { grid: Minutes, rounds: Size }

// A timetable that's fit to recommend. `outflows` has a dry day's, and then each arrival's.
pub data Recommendation { timetable: Timetable, outflows: List<Outflow> }

// The nearest miss comes without its timetable, so that nobody mistakes it for an answer.
pub type Verdict = recommended(Recommendation) | none_passed(nearest: List<Outflow>)

// A limit that isn't cleared by the tolerance, and the worst level in any weather.
pub data Miss { limit: Limit, level: F64 }

// What became of the timetable that the operator runs now.
pub type Comparison =
  | dearer(cost: Cost, saving: Cost)
  | kept                          // it's the one that's recommended
  | misses(List<Miss>)            // nothing cheaper passed, but it isn't fit to recommend
  | breaks_minimums(List<Miss>?)  // the same, with none if its levels can't be worked out

pub data Finding {
  verdict: Verdict,
  tried: Int,
  comparison: Comparison? = none,
  fineness: ProofOnly<Fineness> = proof_only(1),  // of the lanes that found it
  failed_blocks: FailedBlocks = proof_only([]),
  trials: ProofOnly<List<Trial>> = proof_only([]),  // the seeds, and then each of the variations
}

// The search starts again with the next of these, if its steps prove too long for the winner.
const finenesses: List<Fineness> = [1, 2, 4, 8, 16, 32, 64]

// The winner is judged with steps this many times shorter than the lanes'. That leaves a sixteenth
// of their error.
const closer_look = 4

pub fn search(works: Plant, effort: Effort) -> Finding {
  claim if succeeds and result.verdict is :recommended(choice) { is_sound(works, choice) }
  claim if succeeds and result.verdict is :recommended(choice) {
    identical(choice.outflows, plain.run(works, choice.timetable, closer_look * result.fineness))
  }

  // Whichever of the operator's start times a storm has, the outflow meets every limit.
  claim if succeeds and result.verdict is :recommended(choice) {
    every storm in works.storms {
      every start: Minute {
        if may_start(storm, start) {
          any i, arrival in arrivals(works) {
            identical(arrival.storm, storm)
              and arrival.start == start
              and choice.outflows[1 + i].meets(works.limits_mg_per_l)
          }
        }
      }
    }
  }

  // Nothing that was tried is cheaper, unless a lane found it over a limit. So if nothing is
  // recommended, the lanes found every one of them over a limit.
  claim if succeeds {
    every timetable: Timetable {
      if is_on_grid(timetable, works.blower, effort.grid) {
        is_among(result.failed_blocks, timetable) or result.verdict.rules_out(timetable, works)
      }
    }
  }

  claim if succeeds {
    every trial in result.trials {
      if trial.passes() { result.verdict.rules_out(trial.timetable, works) }
    }
  }

  claim if succeeds {
    result.trials.size >= 2
      and result.trials[0].timetable == never_on()
      and result.trials[1].timetable == always_on()
  }

  // The current timetable is compared if there is one, and the claims above cover it if it's kept.
  claim if succeeds {
    (result.comparison is none) == (works.current_timetable is none)
  }

  claim if succeeds and works.current_timetable is some(listed) {
    is_as_listed(current.in_order(listed), listed)
      and result.compares_truly(works, current.in_order(listed))
  }

  // If it's turned down, no limit that its plain run goes over is left out.
  claim if succeeds and works.current_timetable is some(listed) {
    if result.comparison is some(:misses(misses) | :breaks_minimums(some(misses))) {
      has_every_breach(
        misses,
        works,
        examine(works, current.in_order(listed), result.fineness).outflows,
      )
    }
  }

  for fineness in finenesses {
    judge = Judge(works, fineness)
    swept = sweep.sweep(judge, effort.grid, wanted: anneal.chain_count)
    standing = anneal.anneal(judge, swept.seeds, effort.rounds)
    timetable = standing.best.timetable
    from_lane = judge.simulator.run([timetable])[0]
    outflows = confirm(works, timetable, from_lane, fineness) else continue
    finding = Finding {
      verdict: if standing.best.passes() {
        :recommended(recommend(works, timetable, outflows))
      } else {
        :none_passed(outflows)
      },
      tried: swept.tried + standing.tried,
      fineness: proof_only(fineness),
      failed_blocks: swept.failed_blocks,
      trials: proof_only(swept.seeds + standing.trials),
    }

    listed = works.current_timetable else return finding
    return compare(works, current.in_order(listed), finding, fineness)
  }

  fail Fault.unconfirmed
}

// Recommends the operator's own timetable if nothing cheaper passed, and it passes as any other
// must.
fn compare(works: Plant, mine: Timetable, take finding: Finding, searched_at: Fineness) -> Finding {
  proved require is_orderly(mine)
  proved require if finding.verdict is :recommended(choice) { is_orderly(choice.timetable) }

  claim if succeeds { result.compares_truly(works, mine) }

  // If it's turned down, no limit that its plain run goes over is left out.
  claim if succeeds
      and result.comparison is some(:misses(misses) | :breaks_minimums(some(misses))) {
    has_every_breach(misses, works, examine(works, mine, searched_at).outflows)
  }

  // The search's own answer stands, unless it's replaced by one that's sound and no dearer.
  claim if succeeds {
    if result.comparison is some(:kept) {
      result.verdict is :recommended(choice)
        and is_sound(works, choice)
        and finenesses.has(result.fineness)
        and identical(
          choice.outflows,
          plain.run(works, choice.timetable, closer_look * result.fineness),
        )
        and if finding.verdict is :recommended(found) {
          result.verdict.rules_out(found.timetable, works)
        }
    } else {
      identical(result.verdict, finding.verdict) and identical(result.fineness, finding.fineness)
    }
  }

  claim if succeeds {
    result.tried == finding.tried
      and identical(result.failed_blocks, finding.failed_blocks)
      and identical(result.trials, finding.trials)
  }

  if finding.verdict is :recommended(choice) {
    tariff = Tariff(works.prices_per_kwh)
    cost = tariff.cost(mine)
    saving = cost - tariff.cost(choice.timetable)
    if saving > 0 {
      return Finding { ..finding, comparison: :dearer(cost, saving) }
    }
  }

  // It can't be kept whatever its levels are, so a fault in them needn't stop the report.
  if not mine.keeps_minimums(works.blower) {
    checkup = examine(works, mine, searched_at) catch _ {
      return Finding { ..finding, comparison: :breaks_minimums(none) }
    }

    return Finding { ..finding, comparison: :breaks_minimums(checkup.misses) }
  }

  Checkup { outflows, misses, fineness } = examine(works, mine, searched_at)
  if not misses.is_empty() { return Finding { ..finding, comparison: :misses(misses) } }
  Finding {
    ..finding,
    verdict: :recommended(recommend(works, mine, outflows)),
    comparison: :kept,
    fineness: proof_only(fineness),
  }
}

// A timetable's levels by the finer plain run, and the limits that it misses, in the report's
// order.
data Checkup { outflows: List<Outflow>, misses: List<Miss>, fineness: Fineness }

// This begins with the search's steps, so that the search's own answer would pass again.
fn examine(works: Plant, timetable: Timetable, searched_at: Fineness) -> Checkup {
  claim if succeeds {
    finenesses.has(result.fineness)
      and result.outflows.size == 1 + arrivals(works).size
      and identical(result.outflows, plain.run(works, timetable, closer_look * result.fineness))
      and has_every_breach(result.misses, works, result.outflows)
  }

  for fineness in finenesses {
    if fineness < searched_at { continue }
    from_lane = Simulator(works, fineness).run([copy timetable])[0]
    outflows = confirm(works, timetable, from_lane, fineness) else continue
    var misses = List<Miss>()
    for limit in limits.supplied(works.limits_mg_per_l) {
      level = limit.highest(outflows)
      if limit.excess(limit.highest(from_lane)) > 0.0 or level > limit.mg_per_l {
        misses.push(Miss { limit, level })
      }
    }

    return Checkup { outflows, misses, fineness }
  }

  fail Fault.unconfirmed
}

spec fn has_every_breach(misses: [Miss], works: Plant, outflows: [Outflow]) -> Bool {
  every limit in limits.supplied(works.limits_mg_per_l) {
    if limit.highest(outflows) > limit.mg_per_l {
      any miss in misses {
        identical(miss, Miss { limit, level: limit.highest(outflows) })
      }
    }
  }
}

spec fn is_sound(works: Plant, choice: Recommendation) -> Bool {
  choice.timetable.keeps_minimums(works.blower)
    and choice.outflows.size == 1 + arrivals(works).size
    and every outflow in choice.outflows { outflow.meets(works.limits_mg_per_l) }
}

spec fn Verdict.rules_out(self, other: Timetable, works: Plant) -> Bool {
  self is :recommended(choice)
    and true_cost(works.prices_per_kwh, choice.timetable) <= true_cost(works.prices_per_kwh, other)
}

// A saving is shown just when there is one. Otherwise the operator's timetable is kept, unless it
// breaks a minimum or is said to miss a limit.
spec fn Finding.compares_truly(self, works: Plant, mine: Timetable) -> Bool {
  comparison = @comparison else return false
  own_cost = true_cost(works.prices_per_kwh, mine)
  if @verdict is :recommended(choice) {
    gain = own_cost - true_cost(works.prices_per_kwh, choice.timetable)
    if gain > 0 {
      return comparison is :dearer(cost, saving) and cost == own_cost and saving == gain
    }
  }

  match comparison {
    :dearer(_, _) => false
    :kept => @verdict is :recommended(choice) and choice.timetable == mine
    :misses(misses) => mine.keeps_minimums(works.blower) and misses.size > 0
    :breaks_minimums(_) => not mine.keeps_minimums(works.blower)
  }
}

// Returns the outflows of a plain run with shorter steps, or none if the lane's were too long.
fn confirm(
  works: Plant,
  timetable: Timetable,
  from_lane: [Outflow],
  fineness: Fineness,
) -> List<Outflow>? {
  claim if succeeds and result is some(outflows) {
    outflows.size == 1 + arrivals(works).size
      and identical(outflows, plain.run(works, timetable, closer_look * fineness))
  }

  same_steps = plain.run(works, timetable, fineness)
  for i, outflow in same_steps {
    if not from_lane[i].agrees_with(outflow) { fail Fault.unconfirmed }
  }

  // That run shares the error of the lane's steps. They may use half of the tolerance, which leaves
  // the rest for what this one still has.
  outflows = plain.run(works, timetable, closer_look * fineness)
  for i, outflow in outflows {
    if not same_steps[i].agrees_with(outflow, share: 0.5) { return none }
  }

  outflows
}

fn recommend(works: Plant, timetable: Timetable, outflows: [Outflow]) -> Recommendation {
  if not timetable.keeps_minimums(works.blower) { fail Fault.unconfirmed }
  if not outflows.all(outflow => outflow.meets(works.limits_mg_per_l)) { fail Fault.unconfirmed }
  Recommendation { timetable, outflows: copy outflows }
}
