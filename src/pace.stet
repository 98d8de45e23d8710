// How finely a plant has to be integrated, and how long it holds its water.
import ./plant { Plant, Reaction, highest }

pub data Pace {
  steps_per_minute: Int,
  residence_days: F64,  // how long dry weather's water stays in the plant, on average
} where steps_per_minute >= 1

// How many times shorter the steps are than the longest that a plant allows.
pub type Fineness = Int where 1 <= it <= 256

pub fn Pace.new(works: Plant, fineness: Fineness = 1) -> Pace {
  sewage = highest(works.dry.flow_m3_per_hour)
  var flow = sewage
  for storm in works.storms { flow = max(flow, storm.highest_flow(sewage)) }

  smallest = works.tanks.map(tank => tank.volume_m3).min() else panic("a plant has a tank")

  // This is the fastest that anything can leave a tank, as a share of what's there. A step takes at
  // most a sixth, which can never leave less than nothing. That's accurate enough for most plants,
  // and the search finds out if it isn't.
  loss_per_hour = (flow + works.recycle_m3_per_hour) / smallest
    + max(steepest(works.nitrification), steepest(works.denitrification))
  steps = (6.0 * loss_per_hour / 60.0).ceil().to_int() else panic("a plant's numbers have ranges")

  dry_flow = works.dry.flow_m3_per_hour
  m3_per_day = 24.0 * dry_flow.sum() / F64(dry_flow.size)
  Pace {
    steps_per_minute: steps * fineness,
    residence_days: works.tanks.sum(tank => tank.volume_m3) / m3_per_day,
  }
}

fn steepest(reaction: Reaction) -> F64 {
  reaction.mg_per_l_per_hour / reaction.half_saturation_mg_per_l
}

pub fn Pace.step_hours(self) -> F64 { 1.0 / 60.0 / F64(@steps_per_minute) }

// Says why the search will be slow, if it will. That often means a number is in the wrong unit.
pub fn Pace.warning(self) -> Text? {
  if @steps_per_minute > 20 {
    "a tank or a reaction is so quick that each minute takes {@steps_per_minute.with_commas()} steps"
  } else if @residence_days > 20.0 {
    "the tanks hold {@residence_days.to_fixed(0)} days of dry inflow"
  } else {
    none
  }
}
