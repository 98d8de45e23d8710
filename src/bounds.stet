// Why a day or two in a lane can show that a full run's levels would be at least so high.
//
// The model has two properties, and a step that takes at most a sixth of a tank keeps both:
// - Tanks that start with more ammonia or nitrate never end up with less of either.
// - The difference fades at least as fast as a dye would wash out, since the reactions only shrink
//   it. Extra ammonia can turn into nitrate, so it counts toward nitrate's difference too.
//
// So if a dry day lowers the tanks by some amount, from any start at all, every later day together
// can lower them by only a known multiple of that. Their daily cycle can't be any lower.
import ./kernel { Batch, Contents, Lane, steps_per_sum }
import ./limits { Level, Outflow }
import ./machine { Kinetics, Machine, dry }
import ./pace { Pace }
import ./plant { Plant, minutes_per_day }
import ./settling { has_washed_out, most_drift }
import ./timetable { never_on }

// The most by which the water in any tank exceeds some other water, in mg/L.
pub data Gap { ammonia: F64 = 0.0, total: F64 = 0.0 }

fn Gap.widen(edit self, higher: Contents, lower: Contents) {
  ammonia = max(F64(higher.ammonia) - lower.ammonia, 0.0)
  nitrate = max(F64(higher.nitrate) - lower.nitrate, 0.0)
  (@ammonia, @total) = (max(@ammonia, ammonia), max(@total, ammonia + nitrate))
}

pub fn Gap.between(higher: [Contents], lower: [Contents]) -> Gap {
  var gap = Gap {}
  for i, tank in higher { gap.widen(tank, lower[i]) }
  gap
}

fn Gap.plus(self, mg_per_l: F64) -> Gap {
  Gap { ammonia: @ammonia + mg_per_l, total: @total + mg_per_l }
}

fn Gap.times(self, factor: F64) -> Gap {
  Gap { ammonia: @ammonia * factor, total: @total * factor }
}

pub type Bounds {
  pace: Pace,
  lingering: F64,  // the shares of a dye that are left after each dry day, added up
  strongest: F64,  // the most nitrogen in any inflow or rain, which no tank can exceed
  rounding: F64,   // how far 32 bits may stray, as a share of 1 mg/L more than the level
}

pub fn Bounds.new(works: Plant, pace: Pace, lanes: Machine) -> Bounds {
  flows = works.dry.flow_m3_per_hour
  passes = 1.0 + works.recycle_m3_per_hour * F64(flows.size) / flows.sum()
  var strongest = works.dry.strength()
  for storm in works.storms { strongest = max(strongest, storm.strength()) }

  // Each term of a mean's sums can leave two runs a rounding further apart. Water also meets a
  // couple each time that it passes through a tank.
  terms = minutes_per_day + min(pace.steps_per_minute, steps_per_sum)
  rounding = F64(F32.epsilon()) * (F64(terms) + 2.0 * passes * F64(works.tanks.size))
  Bounds { pace, lingering: lingering(lanes, pace), strongest, rounding }
}

// Washes a dye out until little is left. What's left then fades in the same way, over and over.
fn lingering(lanes: Machine, pace: Pace) -> F64 {
  inert = Kinetics { rate: 0.0, half_saturation: 1.0 }
  var rinse = Machine { ..lanes, nitrification: inert, intakes: [lanes.intakes[dry]] }
  for edit intake in rinse.intakes[dry] { intake.ammonia_feed = 0.0 }

  var batch = Batch(rinse), sum = 0.0, days = 0
  lane = batch.load(never_on(), dry, List.filled(rinse.vessels.size, Contents { ammonia: 1.0 }))
  while not has_washed_out(pace, days) {
    batch.run_day(rinse)
    var left = 0.0
    for i in 0..rinse.vessels.size { left = max(left, batch.contents(lane, i).ammonia) }
    (sum, days) = (sum + left, days + 1)
    if left <= 0.1 { return sum / (1.0 - left) }
  }

  F32.max_value()  // Nothing washes out, so nothing can be ruled out.
}

// What a dry day has shown about a full run of the same timetable.
pub data Floor {
  dry_day: Outflow,  // Its dry levels are no lower than these.
  spare: Gap,        // Its storms start from tanks that are at most this far below the day's end.
}

// `before` is what the lane's tanks held when the day began. A lane that's in doubt says nothing of
// how full the tanks really are.
pub fn Bounds.floor(self, before: [Contents], batch: Batch, lane: Lane, has_doubt: Bool) -> Floor {
  var fall = Gap {}, rise = Gap {}, fullest = if has_doubt { @strongest } else { 0.0 }
  for i, start in before {
    end = batch.contents(lane, i)
    fall.widen(start, end)
    rise.widen(end, start)
    fullest = max(fullest, F64(end.ammonia) + end.nitrate)
  }

  // A full run stops a little short of the true cycle, so it may be lower by that much more.
  gap = fall.plus(@last_drift(min(fullest + @lingering * rise.total, @strongest)))
  Floor {
    dry_day: @at_least(batch.outflow(lane), gap.times(1.0 + @lingering)),
    spare: gap.times(@lingering),
  }
}

// Returns the most that a tank's ammonia and nitrate can move on the day when it settles.
fn Bounds.last_drift(self, total_nitrogen: F64) -> F64 {
  most_drift(@pace, total_nitrogen) + most_drift(@pace, 0.0)
}

// Returns how far a storm's aftermath might still have risen, when a full run takes it as over.
pub fn Bounds.unsettled(self) -> Gap {
  Gap {}.plus(@last_drift(@strongest)).times(1.0 + @lingering)
}

// Returns the least that the levels could be, if the tanks that gave them were too full by `gap`.
pub fn Bounds.at_least(self, outflow: Outflow, gap: Gap) -> Outflow {
  moved(outflow, gap.times(-1.0), -@rounding)
}

// Returns the most that any later dry day's levels could be, for tanks that are now `above` a
// settled dry day's. That day gave `dry_day`, and its tanks rose by `rise`.
pub fn Bounds.at_most(self, dry_day: Outflow, rise: Gap, above: Gap) -> Outflow {
  ammonia = above.ammonia + rise.ammonia * (1.0 + @lingering)
  total = above.total + rise.total * (1.0 + @lingering)
  moved(dry_day, Gap { ammonia, total }, @rounding)
}

fn moved(outflow: Outflow, gap: Gap, share: F64) -> Outflow {
  Outflow {
    ammonia: moved_level(outflow.ammonia, gap.ammonia, share),
    nitrate: moved_level(outflow.nitrate, gap.total, share),
    total_nitrogen: moved_level(outflow.total_nitrogen, gap.total, share),
  }
}

fn moved_level(level: Level, gap: F64, share: F64) -> Level {
  Level {
    peak: level.peak + gap + share * (1.0 + level.peak),
    mean: level.mean + gap + share * (1.0 + level.mean),
  }
}

pub fn lowered(tanks: [Contents], gap: Gap) -> List<Contents> {
  tanks.map(tank => Contents {
    ammonia: F32(max(F64(tank.ammonia) - gap.ammonia, 0.0)),
    nitrate: F32(max(F64(tank.nitrate) - gap.total, 0.0)),
  })
}
