// What leaves the plant, and whether the permit allows it.
import ./plant { Ceilings, Permit, Positive }

pub table Pollutant | title: Str {
  ammonia           | "ammonia"
  nitrate           | "nitrate"
  total_nitrogen    | "total nitrogen"
}

pub type Measure = peak | mean

// One pollutant in the outflow, in mg/L: its highest level, and its highest flow-weighted mean for
// a day.
pub data Level { peak: F64 = 0.0, mean: F64 = 0.0 }

// The outflow in one kind of weather.
pub data Outflow {
  ammonia: Level = Level {},
  nitrate: Level = Level {},
  total_nitrogen: Level = Level {},
}

pub fn Outflow.level(self, pollutant: Pollutant, measure: Measure) -> F64 {
  level = match pollutant {
    :ammonia => @ammonia
    :nitrate => @nitrate
    :total_nitrogen => @total_nitrogen
  }

  match measure {
    :peak => level.peak
    :mean => level.mean
  }
}

fn Level.worst(self, other: Level) -> Level {
  Level { peak: max(@peak, other.peak), mean: max(@mean, other.mean) }
}

pub fn Outflow.worst(self, other: Outflow) -> Outflow {
  Outflow {
    ammonia: @ammonia.worst(other.ammonia),
    nitrate: @nitrate.worst(other.nitrate),
    total_nitrogen: @total_nitrogen.worst(other.total_nitrogen),
  }
}

pub data Limit { pollutant: Pollutant, measure: Measure, mg_per_l: Positive }

// Lists the limits that the operator supplied.
pub fn supplied(permit: Permit) -> List<Limit> {
  var limits = List<Limit>()
  for pollutant in Pollutant.all {
    ceilings = match pollutant {
      :ammonia => permit.ammonia
      :nitrate => permit.nitrate
      :total_nitrogen => permit.total_nitrogen
    }

    if ceilings?.peak is some(mg_per_l) {
      limits.push(Limit { pollutant, measure: :peak, mg_per_l })
    }

    if ceilings?.mean is some(mg_per_l) {
      limits.push(Limit { pollutant, measure: :mean, mg_per_l })
    }
  }

  limits
}

pub fn Limit.level(self, outflow: Outflow) -> F64 { outflow.level(@pollutant, @measure) }

// Returns the limit's pollutant at its worst in any weather.
pub fn Limit.highest(self, outflows: [Outflow]) -> F64 {
  var highest = 0.0
  for outflow in outflows { highest = max(highest, @level(outflow)) }
  highest
}

// This reads the permit itself and not `supplied`, so that a slip there can't let a breach through.
pub fn Outflow.meets(self, permit: Permit) -> Bool {
  @ammonia.is_under(permit.ammonia)
    and @nitrate.is_under(permit.nitrate)
    and @total_nitrogen.is_under(permit.total_nitrogen)
}

fn Level.is_under(self, ceilings: Ceilings?) -> Bool {
  0.0 <= @peak <= (ceilings?.peak else F64.max_value())
    and 0.0 <= @mean <= (ceilings?.mean else F64.max_value())
}

// How far a lane's level may be from the plain run's: 0.1%, and 0.001 mg/L more.
pub fn tolerance(level: F64) -> F64 { 0.001 + 0.001 * level }

// Says whether every level is within that share of its tolerance.
pub fn Outflow.agrees_with(self, plain: Outflow, share: F64 = 1.0) -> Bool {
  Pollutant.all.all(pollutant => Measure.all.all(measure => {
    level = @level(pollutant, measure)
    (level - plain.level(pollutant, measure)).abs() <= share * tolerance(level)
  }))
}

// Adds up how far a lane is over each limit, as a fraction of that limit. It's 0 only if the lane
// clears every limit by its tolerance, so that a plain run that agrees with it meets them too.
pub fn excess(limits: [Limit], outflows: [Outflow]) -> F64 {
  var total = 0.0
  for limit in limits { total += limit.excess(limit.highest(outflows)) }
  total
}

pub fn Limit.excess(self, level: F64) -> F64 {
  max((level + tolerance(level) - @mg_per_l) / @mg_per_l, 0.0)
}
