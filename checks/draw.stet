// Draws parts of plants at random, for the checks and for src/samples.tests.
import random { Rng }
import /src/limits { Measure, Outflow, Pollutant }
import /src/plant { Amount, Ceilings, Permit, Positive, Rain, minutes_per_day }
import /src/storm { Storm }
import /src/window { Window }

// Every order of magnitude is as likely as any other.
pub fn scale(low: F64, high: F64, edit rng: Rng) -> F64 { low * (high / low).pow(rng.float()) }

// How a rain's list varies. Each part but the first is 0 with the chance `gaps`. Otherwise it's
// from `least` to `least + width` times the usual value.
pub data Spread { gaps: F64, least: F64, width: F64 }

// Returns a list for rain of these minutes, with any count that fits.
pub fn any_parts(minutes: Int, usual: F64, spread: Spread, edit rng: Rng) -> List<Amount> {
  Spread { gaps, least, width } = spread
  List.filled_by(minutes.gcd(rng.between(1, minutes)), i => {
    if i > 0 and rng.chance(gaps) { 0.0 } else { usual * (least + width * rng.float()) }
  })
}

// It has up to 6 starts, at any minutes. Some of its parts have no flow, or no nitrogen.
pub fn any_rain_storm(longest: Int, flow: F64, mg_per_l: F64, edit rng: Rng) -> Storm {
  minutes = rng.between(1, max(longest >> rng.below(10), 1))
  first = rng.below(minutes_per_day)
  width = rng.below(minutes_per_day)
  spread = Spread { gaps: 0.3, least: 0.1, width: 1.9 }
  rain = Rain {  // allow(slow-guard): it runs once for each plant
    minutes,
    flow_m3_per_hour: any_parts(minutes, flow, spread, edit rng),
    ammonia_mg_per_l: any_parts(minutes, mg_per_l, spread, edit rng),
    nitrate_mg_per_l: any_parts(minutes, mg_per_l, spread, edit rng),
  }

  last = (first + width) % minutes_per_day
  step = width / rng.between(1, 6) + 1
  Storm { name: "rain", kind: :rain(rain, Window { first, last, step }) }
}

// Returns limits that are close to these levels. It has one for ammonia's mean, and each of the
// others with this chance.
pub fn any_permit_near(levels: Outflow, chance: F64, edit rng: Rng) -> Permit {
  ceilings = Pollutant.all.map(pollutant => {
    near = Measure.all.map(measure => {
      0.002 + levels.level(pollutant, measure) * (0.98 + 0.07 * rng.float())
    })

    peak: Positive? = if rng.chance(chance) { near[0] } else { none }
    mean: Positive? = if pollutant == :ammonia or rng.chance(chance) { near[1] } else { none }
    if peak is none and mean is none { none } else { Ceilings { peak, mean } }
  })

  Permit { ammonia: ceilings[0], nitrate: ceilings[1], total_nitrogen: ceilings[2] }
}
