// The lanes propose a timetable, and a plain run decides whether it's recommended.
import ./anneal
import ./judge { Judge }
import ./limits { Outflow }
import ./plain
import ./plant { Minutes, Plant }
import ./sweep
import ./timetable { Timetable }

pub data Effort { grid: Minutes, rounds: Size }

// A timetable that's fit to recommend. `outflows` has a dry day's, and then each storm's.
pub data Recommendation { timetable: Timetable, outflows: List<Outflow> }

// The nearest miss comes without its timetable, so that nobody mistakes it for an answer.
pub type Verdict = recommended(Recommendation) | none_passed(nearest: List<Outflow>)

pub data Finding { verdict: Verdict, tried: Int }

// The plain run didn't bear out what the lanes found.
pub data Unconfirmed {}

pub fn search(works: Plant, effort: Effort) -> Finding {
  claim if succeeds and result.verdict is :recommended(choice) { is_sound(works, choice) }
  claim if succeeds and result.verdict is :recommended(choice) {
    identical(choice.outflows, plain.run(works, choice.timetable))
  }

  judge = Judge(works)
  swept = sweep.sweep(judge, effort.grid, wanted: anneal.chain_count)
  standing = anneal.anneal(judge, swept.seeds, effort.rounds)
  timetable = standing.best.timetable
  outflows = confirm(works, timetable, judge.simulator.run([timetable])[0])
  Finding {
    verdict: if standing.best.passes() {
      :recommended(recommend(works, timetable, outflows))
    } else {
      :none_passed(outflows)
    },
    tried: swept.tried + standing.tried,
  }
}

spec fn is_sound(works: Plant, choice: Recommendation) -> Bool {
  choice.timetable.keeps_minimums(works.blower)
    and choice.outflows.size == 1 + works.storms.size
    and every outflow in choice.outflows { outflow.meets(works.limits_mg_per_l) }
}

// Returns the plain run's outflows, if the lane's agree with them.
fn confirm(works: Plant, timetable: Timetable, from_lane: [Outflow]) -> List<Outflow> {
  outflows = plain.run(works, timetable)
  for i, outflow in outflows {
    if not from_lane[i].agrees_with(outflow) { fail Unconfirmed {} }
  }

  outflows
}

fn recommend(works: Plant, timetable: Timetable, outflows: [Outflow]) -> Recommendation {
  if not timetable.keeps_minimums(works.blower) { fail Unconfirmed {} }
  if not outflows.all(outflow => outflow.meets(works.limits_mg_per_l)) { fail Unconfirmed {} }
  Recommendation { timetable, outflows: copy outflows }
}
