// What flows into the plant in each minute of a day.
import ./plant { Amount, Inflow, Minute, Rain, at_minute, minutes_per_day }

// The flow is in m3 an hour, and the concentrations are in mg/L.
pub data Feed { flow: F64, ammonia: F64, nitrate: F64 }

// A feed for each minute from midnight.
pub type Day = List<Feed> where it.size == minutes_per_day

fn feed_at(inflow: Inflow, minute: Minute) -> Feed {
  Feed {
    flow: at_minute(inflow.flow_m3_per_hour, minute),
    ammonia: at_minute(inflow.ammonia_mg_per_l, minute),
    nitrate: at_minute(inflow.nitrate_mg_per_l, minute),
  }
}

pub fn day_of(inflow: Inflow) -> Day {
  List.filled_by(minutes_per_day, minute => feed_at(inflow, minute))
}

// Returns how many days have some of the rain's minutes, if it starts at that time on the first.
pub fn days_of_rain(rain: Rain, start: Minute) -> Int {
  (start + rain.minutes).ceil_div(minutes_per_day)
}

// Returns one of those days, counted from 0. The sewage keeps its own clock.
pub fn rainy_day(dry: Day, rain: Rain, start: Minute, day: Int) -> Day {
  List.filled_by(minutes_per_day, minute => {
    elapsed = day * minutes_per_day + minute - start
    if 0 <= elapsed < rain.minutes {
      dry[minute].mixed_with(rain_at(rain, elapsed))
    } else {
      dry[minute]
    }
  })
}

fn rain_at(rain: Rain, elapsed: Int) -> Feed {
  require 0 <= elapsed < rain.minutes

  claim is_part(result.flow, rain.flow_m3_per_hour, elapsed, rain.minutes)
  claim is_part(result.ammonia, rain.ammonia_mg_per_l, elapsed, rain.minutes)
  claim is_part(result.nitrate, rain.nitrate_mg_per_l, elapsed, rain.minutes)

  Feed {
    flow: part_at(rain.flow_m3_per_hour, elapsed, rain.minutes),
    ammonia: part_at(rain.ammonia_mg_per_l, elapsed, rain.minutes),
    nitrate: part_at(rain.nitrate_mg_per_l, elapsed, rain.minutes),
  }
}

fn part_at(parts: [Amount], elapsed: Int, minutes: Int) -> F64 {
  parts[elapsed / (minutes / parts.size)]
}

fn Feed.mixed_with(self, rain: Feed) -> Feed {
  if rain.flow == 0.0 { return self }
  flow = @flow + rain.flow
  Feed {
    flow,
    ammonia: (@flow * @ammonia + rain.flow * rain.ammonia) / flow,
    nitrate: (@flow * @nitrate + rain.flow * rain.nitrate) / flow,
  }
}

// Each of the parts lasts for an equal share of the minutes.
spec fn is_part(value: F64, parts: [Amount], elapsed: Int, minutes: Int) -> Bool {
  length = minutes / max(parts.size, 1)
  any i, part in parts { i * length <= elapsed < (i + 1) * length and value == part }
}

// Each minute of the rain falls in one of its days, on the sewage of that time of day.
pub proof fn no_rain_is_lost(dry: Day, rain: Rain, start: Minute, elapsed: Int) {
  require 0 <= elapsed < rain.minutes

  claim (start + elapsed) / 1440 < days_of_rain(rain, start)
  claim identical(
    rainy_day(dry, rain, start, (start + elapsed) / 1440)[(start + elapsed) % 1440],
    dry[(start + elapsed) % 1440].mixed_with(rain_at(rain, elapsed)),
  )
}

// Every other minute of those days is dry.
pub proof fn no_rain_falls_twice(dry: Day, rain: Rain, start: Minute, day: Int, minute: Minute) {
  require 0 <= day < days_of_rain(rain, start)
  require not (start <= 1440 * day + minute < start + rain.minutes)

  claim identical(rainy_day(dry, rain, start, day)[minute], dry[minute])
}
