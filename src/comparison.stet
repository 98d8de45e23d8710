// Judges the timetable that the operator runs now against the search's answer.
import ./confirmation {
  Checkup, Verdict, closer_look, examine, finenesses, is_sound, recommend, until_confirmed,
}
import ./forecast { Forecast }
import ./lanes { Simulator }
import ./limits { Limit }
import ./pace { Fineness }
import ./plain
import ./plant { Plant }
import ./tariff { Cost, Tariff, true_cost }
import ./timetable { Timetable, is_orderly }

// What became of the operator's timetable.
pub type Comparison =
  | dearer(cost: Cost, saving: Cost)
  | kept                          // it's the one that's recommended
  | turned_down(List<Objection>)  // nothing cheaper passed, but it isn't fit to recommend

// A reason why it can't be kept.
pub type Objection =
  | breaks_minimum
  | levels_unknown                          // so nothing can be said of the limits
  | misses_limit(limit: Limit, level: F64)  // its worst level doesn't clear it by the tolerance

// Makes `mine` the recommended timetable if nothing cheaper passed, and it passes as any other
// must.
pub fn compare(
  works: Plant,
  mine: Timetable,
  edit verdict: Verdict,
  searched_at: Fineness,
) -> Comparison {
  proved require is_orderly(mine)
  proved require if verdict is :recommended(choice) { is_orderly(choice.timetable) }

  claim if succeeds { result.is_true_of(works, mine, verdict) }

  // If it's turned down, no limit that its plain run goes over is left out.
  claim if succeeds and result is :turned_down(objections) and not objections.has(:levels_unknown) {
    has_every_breach(objections, works, examine_mine(works, mine, searched_at).forecast)
  }

  // The search's own answer stands, unless it's replaced by one that's sound and no dearer.
  claim if succeeds {
    if result is :kept {
      verdict is :recommended(choice)
        and is_sound(works, choice)
        and finenesses.has(choice.fineness)
        and identical(
          choice.forecast,
          plain.run(works, choice.timetable, closer_look * choice.fineness),
        )
        and if old verdict is :recommended(found) { verdict.rules_out(found.timetable, works) }
    } else {
      identical(verdict, old verdict)
    }
  }

  if verdict is :recommended(choice) {
    tariff = Tariff(works.prices_per_kwh)
    cost = tariff.cost(mine)
    saving = cost - tariff.cost(choice.timetable)
    if saving > 0 { return :dearer(cost, saving) }
  }

  // It can't be kept whatever its levels are, so a fault in them needn't stop the report.
  if not mine.keeps_minimums(works.blower) {
    checkup = examine_mine(works, mine, searched_at) catch _ {
      return :turned_down([:breaks_minimum, :levels_unknown])
    }

    return :turned_down([Objection.breaks_minimum] + missed_limits(works, checkup))
  }

  checkup = examine_mine(works, mine, searched_at)
  objections = missed_limits(works, checkup)
  if not objections.is_empty() { return :turned_down(objections) }
  verdict = :recommended(recommend(works, checkup))
  :kept
}

// This begins with the search's steps, so that the search's own answer would pass again.
pub fn examine_mine(works: Plant, mine: Timetable, searched_at: Fineness) -> Checkup {
  claim if succeeds {
    result.timetable == mine
      and finenesses.has(result.fineness)
      and result.forecast.covers(works)
      and identical(result.forecast, plain.run(works, mine, closer_look * result.fineness))
  }

  until_confirmed(searched_at, fineness => {
    examine(works, Simulator(works, fineness), mine, fineness)
  })
}

// Returns them in the report's order.
fn missed_limits(works: Plant, checkup: Checkup) -> List<Objection> {
  claim has_every_breach(result, works, checkup.forecast)
  claim every objection in result { objection is :misses_limit(_, _) }

  (worst, worst_in_lane) = (checkup.forecast.worst(), checkup.from_lane.worst())
  var objections = List<Objection>()
  for limit in limits.supplied(works.limits_mg_per_l) {
    level = limit.level(worst)
    if limit.excess(limit.level(worst_in_lane)) > 0.0 or level > limit.mg_per_l {
      objections.push(:misses_limit(limit, level))
    }
  }

  objections
}

pub spec fn has_every_breach(objections: [Objection], works: Plant, forecast: Forecast) -> Bool {
  every limit in limits.supplied(works.limits_mg_per_l) {
    if limit.level(forecast.worst()) > limit.mg_per_l {
      any objection in objections {
        identical(objection, :misses_limit(limit, limit.level(forecast.worst())))
      }
    }
  }
}

// A saving is shown just when there is one. Otherwise the operator's timetable is kept, unless it
// breaks a minimum or is said to miss a limit. Only one that breaks a minimum can have unknown
// levels.
pub spec fn Comparison.is_true_of(self, works: Plant, mine: Timetable, verdict: Verdict) -> Bool {
  own_cost = true_cost(works.prices_per_kwh, mine)
  if verdict is :recommended(choice) {
    gain = own_cost - true_cost(works.prices_per_kwh, choice.timetable)
    if gain > 0 {
      return self is :dearer(cost, saving) and cost == own_cost and saving == gain
    }
  }

  match self {
    :dearer(_, _) => false
    :kept => verdict is :recommended(choice) and choice.timetable == mine
    :turned_down(objections) => if mine.keeps_minimums(works.blower) {
      objections.size > 0 and every objection in objections { objection is :misses_limit(_, _) }
    } else {
      objections.has(:breaks_minimum)
    }
  }
}
