// How finely a plant has to be integrated, and for how long.
import ./plant { Plant, Reaction, highest }

pub data Pace {
  steps_per_minute: Int,
  residence_days: F64,  // how long dry weather's water stays in the plant, on average
} where steps_per_minute >= 1

// How many times shorter the steps are than the longest that a plant allows.
pub type Fineness = Int where 1 <= it <= 256

pub fn Pace.new(works: Plant, fineness: Fineness = 1) -> Pace {
  sewage = highest(works.dry.flow_m3_per_hour)
  var flow = sewage
  for storm in works.storms { flow = max(flow, storm.highest_flow(sewage)) }

  smallest = works.tanks.map(tank => tank.volume_m3).min() else panic("a plant has a tank")

  // This is the fastest that anything can leave a tank, as a share of what's there. A step takes at
  // most a sixth, which can never leave less than nothing. That's accurate enough for most plants,
  // and the search finds out if it isn't.
  loss_per_hour = (flow + works.recycle_m3_per_hour) / smallest
    + max(steepest(works.nitrification), steepest(works.denitrification))
  steps = (6.0 * loss_per_hour / 60.0).ceil().to_int() else panic("a plant's numbers have ranges")

  dry_flow = works.dry.flow_m3_per_hour
  m3_per_day = 24.0 * dry_flow.sum() / F64(dry_flow.size)
  Pace {
    steps_per_minute: steps * fineness,
    residence_days: works.tanks.sum(tank => tank.volume_m3) / m3_per_day,
  }
}

fn steepest(reaction: Reaction) -> F64 {
  reaction.mg_per_l_per_hour / reaction.half_saturation_mg_per_l
}

pub fn Pace.step_hours(self) -> F64 { 1.0 / 60.0 / F64(@steps_per_minute) }

const repeat_share = 1e-4

// Says whether a concentration is where it was a day ago. A plant that holds its water for longer
// has more days of drift ahead of it, so it has to be moving more slowly.
pub fn Pace.repeats(self, yesterday: F64, today: F64) -> Bool {
  (today - yesterday).abs() * (1.0 + @residence_days) <= repeat_share * (1.0 + today)
}

// Returns the most that `repeats` lets a concentration move in a day.
pub fn Pace.drift_allowed(self, today: F64) -> F64 {
  repeat_share * (1.0 + today) / (1.0 + @residence_days)
}

// Says whether a tank that moved by `drift` mg/L in a dry day leaves the outflow within `margin` of
// the true cycle's. All that it has yet to gain or lose may reach the outflow, however small a
// share of its own level that is. bounds.stet says why no more can.
pub fn Pace.is_near_cycle(self, dry_days: Int, drift: F64, margin: F64) -> Bool {
  drift * (1.0 + @residence_days) <= margin or @is_overdue(dry_days)
}

// After this many residence times, nothing is left of the start, and only rounding can still move.
pub fn Pace.is_overdue(self, days: Int) -> Bool { F64(days) > 100.0 * (1.0 + @residence_days) }

// Says why the search will be slow, if it will. That often means a number is in the wrong unit.
pub fn Pace.warning(self) -> Text? {
  if @steps_per_minute > 20 {
    "a tank or a reaction is so quick that each minute takes {@steps_per_minute.with_commas()} steps"
  } else if @residence_days > 20.0 {
    "the tanks hold {@residence_days.to_fixed(0)} days of dry inflow"
  } else {
    none
  }
}
