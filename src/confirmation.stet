// The lanes only propose a timetable. Plain runs confirm its levels before it's recommended.
import ./fault { Fault }
import ./lanes { Simulator }
import ./limits { Outflow }
import ./pace { Fineness }
import ./plain
import ./plant { Plant }
import ./storm { arrivals }
import ./timetable { Timetable, true_cost }

// Each of these is tried in turn, for as long as the steps prove too long.
pub const finenesses: List<Fineness> = [1, 2, 4, 8, 16, 32, 64]

// A timetable is judged with steps this many times shorter than the lanes'. That leaves a sixteenth
// of their error.
pub const closer_look = 4

// Makes the attempt with shorter and shorter steps, until it returns something.
pub inline fn until_confirmed<T>(coarsest: Fineness, attempt: fn(Fineness) -> T? fails Fault) -> T {
  for fineness in finenesses {
    if fineness >= coarsest and attempt(fineness) is some(confirmed) { return confirmed }
  }

  fail Fault.unconfirmed
}

// A timetable's levels by a lane of that fineness, and by the finer plain run that confirmed them.
pub data Checkup {
  timetable: Timetable,
  fineness: Fineness,
  from_lane: List<Outflow>,
  outflows: List<Outflow>,
}

// `simulator` has the plant at that fineness. Returns none if its steps are too long.
pub fn examine(
  works: Plant,
  simulator: Simulator,
  timetable: Timetable,
  fineness: Fineness,
) -> Checkup? {
  claim if succeeds and result is some(checkup) {
    checkup.timetable == timetable
      and checkup.fineness == fineness
      and checkup.outflows.size == 1 + arrivals(works).size
      and identical(checkup.outflows, plain.run(works, timetable, closer_look * fineness))
  }

  from_lane = simulator.run([copy timetable])[0]
  outflows = try confirm(works, timetable, from_lane, fineness)
  Checkup { timetable, fineness, from_lane, outflows }
}

// Returns the outflows of a plain run with shorter steps, or none if the lane's were too long.
fn confirm(
  works: Plant,
  timetable: Timetable,
  from_lane: [Outflow],
  fineness: Fineness,
) -> List<Outflow>? {
  claim if succeeds and result is some(outflows) {
    outflows.size == 1 + arrivals(works).size
      and identical(outflows, plain.run(works, timetable, closer_look * fineness))
  }

  same_steps = plain.run(works, timetable, fineness)
  for i, outflow in same_steps {
    if not from_lane[i].agrees_with(outflow) { fail Fault.unconfirmed }
  }

  // That run shares the error of the lane's steps. They may use half of the tolerance, which leaves
  // the rest for what this one still has.
  outflows = plain.run(works, timetable, closer_look * fineness)
  for i, outflow in outflows {
    if not same_steps[i].agrees_with(outflow, share: 0.5) { return none }
  }

  outflows
}

// A timetable that's fit to recommend. `outflows` has a dry day's, and then each arrival's.
pub data Recommendation {
  timetable: Timetable,
  outflows: List<Outflow>,
  fineness: Fineness = 1,  // of the lane that they confirmed
}

// The nearest miss comes without its timetable, so that nobody mistakes it for an answer.
pub type Verdict = recommended(Recommendation) | none_passed(nearest: List<Outflow>)

// The lanes have already passed the timetable, so it's a fault if these checks don't.
pub fn recommend(works: Plant, take checkup: Checkup) -> Recommendation {
  Checkup { timetable, fineness, outflows, .. } = take checkup
  if not timetable.keeps_minimums(works.blower) { fail Fault.unconfirmed }
  if not outflows.all(outflow => outflow.meets(works.limits_mg_per_l)) { fail Fault.unconfirmed }
  Recommendation { timetable, outflows, fineness }
}

pub spec fn is_sound(works: Plant, choice: Recommendation) -> Bool {
  choice.timetable.keeps_minimums(works.blower)
    and choice.outflows.size == 1 + arrivals(works).size
    and every outflow in choice.outflows { outflow.meets(works.limits_mg_per_l) }
}

pub spec fn Verdict.rules_out(self, other: Timetable, works: Plant) -> Bool {
  self is :recommended(choice)
    and true_cost(works.prices_per_kwh, choice.timetable) <= true_cost(works.prices_per_kwh, other)
}
