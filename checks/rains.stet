// Draws storms of rain for the other checks.
import random { Rng }
import /src/plant { Amount, Rain, minutes_per_day }
import /src/storm { Storm }
import /src/window { Window }

// It has up to 6 starts, at any minutes. Some of its parts have no flow, or no nitrogen.
pub fn any_rain_storm(longest: Int, flow: F64, mg_per_l: F64, edit rng: Rng) -> Storm {
  minutes = rng.between(1, max(longest >> rng.below(10), 1))
  first = rng.below(minutes_per_day)
  width = rng.below(minutes_per_day)
  rain = Rain {  // allow(slow-guard): it runs once for each plant
    minutes,
    flow_m3_per_hour: any_parts(minutes, flow, edit rng),
    ammonia_mg_per_l: any_parts(minutes, mg_per_l, edit rng),
    nitrate_mg_per_l: any_parts(minutes, mg_per_l, edit rng),
  }

  last = (first + width) % minutes_per_day
  step = width / rng.between(1, 6) + 1
  Storm { name: "rain", kind: :rain(rain, Window { first, last, step }) }
}

fn any_parts(minutes: Int, usual: F64, edit rng: Rng) -> List<Amount> {
  List.filled_by(minutes.gcd(rng.between(1, minutes)), i => {
    if i > 0 and rng.chance(0.3) { 0.0 } else { usual * (0.1 + 1.9 * rng.float()) }
  })
}
