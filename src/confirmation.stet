// The lanes only propose a timetable. Plain runs confirm its levels before it's recommended.
import ./fault { Fault }
import ./forecast { Forecast }
import ./lanes { Simulator }
import ./pace { Fineness }
import ./plain
import ./plant { Plant }
import ./tariff { true_cost }
import ./timetable { Timetable }

// Each of these is tried in turn, for as long as the steps prove too long.
pub const finenesses: List<Fineness> = [1, 2, 4, 8, 16, 32, 64]

// A timetable is judged with steps this many times shorter than the lanes'. That leaves a sixteenth
// of their error.
pub const closer_look = 4

// Makes the attempt with shorter and shorter steps, until it returns something.
pub inline fn until_confirmed<T>(coarsest: Fineness, attempt: fn(Fineness) -> T? fails Fault) -> T {
  for fineness in finenesses {
    if fineness >= coarsest and attempt(fineness) is some(confirmed) { return confirmed }
  }

  fail Fault.unconfirmed
}

// A timetable's levels by a lane of that fineness, and by the finer plain run that confirmed them.
pub data Checkup {
  timetable: Timetable,
  fineness: Fineness,
  from_lane: Forecast,
  forecast: Forecast,
}

// `simulator` has the plant at that fineness. Returns none if its steps are too long.
pub fn examine(
  works: Plant,
  simulator: Simulator,
  timetable: Timetable,
  fineness: Fineness,
) -> Checkup? {
  claim if succeeds and result is some(checkup) {
    checkup.timetable == timetable
      and checkup.fineness == fineness
      and checkup.forecast.covers(works)
      and identical(checkup.forecast, plain.run(works, timetable, closer_look * fineness))
  }

  from_lane = simulator.run([copy timetable])[0]
  forecast = try confirm(works, timetable, from_lane, fineness)
  Checkup { timetable, fineness, from_lane, forecast }
}

// Returns the levels of a plain run with shorter steps, or none if the lane's were too long.
fn confirm(
  works: Plant,
  timetable: Timetable,
  from_lane: Forecast,
  fineness: Fineness,
) -> Forecast? {
  claim if succeeds and result is some(forecast) {
    forecast.covers(works)
      and identical(forecast, plain.run(works, timetable, closer_look * fineness))
  }

  same_steps = plain.run(works, timetable, fineness)
  if not from_lane.agrees_with(same_steps) { fail Fault.unconfirmed }

  // That run shares the error of the lane's steps. They may use half of the tolerance, which leaves
  // the rest for what this one still has.
  finer = plain.run(works, timetable, closer_look * fineness)
  if same_steps.agrees_with(finer, share: 0.5) { finer } else { none }
}

// A timetable that's fit to recommend.
pub data Recommendation {
  timetable: Timetable,
  forecast: Forecast,
  fineness: Fineness = 1,  // of the lane that it confirmed
}

// The nearest miss comes without its timetable, so that nobody mistakes it for an answer.
pub type Verdict = recommended(Recommendation) | none_passed(nearest: Forecast)

// The lanes have already passed the timetable, so it's a fault if these checks don't.
pub fn recommend(works: Plant, take checkup: Checkup) -> Recommendation {
  Checkup { timetable, fineness, forecast, .. } = take checkup
  if not timetable.keeps_minimums(works.blower) { fail Fault.unconfirmed }
  if not forecast.meets(works.limits_mg_per_l) { fail Fault.unconfirmed }
  Recommendation { timetable, forecast, fineness }
}

pub spec fn is_sound(works: Plant, choice: Recommendation) -> Bool {
  choice.timetable.keeps_minimums(works.blower)
    and choice.forecast.covers(works)
    and choice.forecast.dry.meets(works.limits_mg_per_l)
    and every starts in choice.forecast.storms {
      every at in starts { at.outflow.meets(works.limits_mg_per_l) }
    }
}

pub spec fn Verdict.rules_out(self, other: Timetable, works: Plant) -> Bool {
  self is :recommended(choice)
    and true_cost(works.prices_per_kwh, choice.timetable) <= true_cost(works.prices_per_kwh, other)
}
