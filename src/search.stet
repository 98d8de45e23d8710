// The whole search: a sweep, annealing from its best, and a plain run of the winner.
import ./anneal
import ./block { is_on_grid }
import ./comparison { Comparison, compare, examine_mine, has_every_breach }
import ./confirmation { Verdict, closer_look, examine, is_sound, recommend, until_confirmed }
import ./current { is_as_listed }
import ./judge { Judge, Trial }
import ./pace { Fineness }
import ./plain
import ./plant { Minute, Minutes, Plant }
import ./sweep { FailedBlocks, is_among }
import ./timetable { Timetable, always_on, never_on }

pub data Effort { grid: Minutes, rounds: Size }

pub data Finding {
  verdict: Verdict,
  tried: Int,
  comparison: Comparison? = none,
  fineness: Fineness = 1,  // of the lanes that searched
  failed_blocks: FailedBlocks = proof_only([]),
  trials: ProofOnly<List<Trial>> = proof_only([]),  // the seeds, and then each of the variations
}

pub fn search(works: Plant, effort: Effort) -> Finding {
  claim if succeeds and result.verdict is :recommended(choice) { is_sound(works, choice) }
  claim if succeeds and result.verdict is :recommended(choice) {
    identical(choice.forecast, plain.run(works, choice.timetable, closer_look * choice.fineness))
  }

  // Whichever of the operator's start times a storm has, the outflow meets every limit.
  claim if succeeds and result.verdict is :recommended(choice) {
    every i, storm in works.storms {
      every start: Minute {
        if storm.has_start(start) {
          any at in choice.forecast.storms[i] {
            at.start == start and at.outflow.meets(works.limits_mg_per_l)
          }
        }
      }
    }
  }

  // Nothing that was tried is cheaper, unless a lane found it over a limit. So if nothing is
  // recommended, the lanes found every one of them over a limit.
  claim if succeeds {
    every timetable: Timetable {
      if is_on_grid(timetable, works.blower, effort.grid) {
        is_among(result.failed_blocks, timetable) or result.verdict.rules_out(timetable, works)
      }
    }
  }

  claim if succeeds {
    every trial in result.trials {
      if trial.passes() { result.verdict.rules_out(trial.timetable, works) }
    }
  }

  claim if succeeds {
    result.trials.size >= 2
      and result.trials[0].timetable == never_on()
      and result.trials[1].timetable == always_on()
  }

  // The current timetable is compared if there is one, and the claims above cover it if it's kept.
  claim if succeeds {
    (result.comparison is none) == (works.current_timetable is none)
  }

  claim if succeeds and works.current_timetable is some(listed) {
    is_as_listed(current.in_order(listed), listed)
      and result.comparison is some(outcome)
      and outcome.is_true_of(works, current.in_order(listed), result.verdict)
  }

  // If it's turned down, no limit that its plain run goes over is left out.
  claim if succeeds and works.current_timetable is some(listed) {
    if result.comparison is some(:turned_down(objections)) and not objections.has(:levels_unknown) {
      has_every_breach(
        objections,
        works,
        examine_mine(works, current.in_order(listed), result.fineness).forecast,
      )
    }
  }

  var finding = until_confirmed(1, fineness => search_at(works, effort, fineness))
  if works.current_timetable is some(listed) {
    mine = current.in_order(listed)
    finding.comparison = compare(works, mine, edit finding.verdict, finding.fineness)
  }

  finding
}

// Returns none if the steps prove too long for the winner.
fn search_at(works: Plant, effort: Effort, fineness: Fineness) -> Finding? {
  judge = Judge(works, fineness)
  swept = sweep.sweep(judge, effort.grid, wanted: anneal.chain_count)
  standing = anneal.anneal(judge, swept.seeds, effort.rounds)
  checkup = try examine(works, judge.simulator, standing.best.timetable, fineness)
  Finding {
    verdict: if standing.best.passes() {
      :recommended(recommend(works, checkup))
    } else {
      :none_passed(checkup.forecast)
    },
    tried: swept.tried + standing.tried,
    fineness,
    failed_blocks: swept.failed_blocks,
    trials: proof_only(swept.seeds + standing.trials),
  }
}
