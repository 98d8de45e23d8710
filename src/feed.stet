// What flows into the plant in each minute of a day.
import ./plant { Inflow, Minute, at_minute, minutes_per_day }

// The flow is in m3 an hour, and the concentrations are in mg/L.
pub data Feed { flow: F64, ammonia: F64, nitrate: F64 }

// A feed for each minute from midnight.
pub type Day = List<Feed> where it.size == minutes_per_day

fn feed_at(inflow: Inflow, minute: Minute) -> Feed {
  Feed {
    flow: at_minute(inflow.flow_m3_per_hour, minute),
    ammonia: at_minute(inflow.ammonia_mg_per_l, minute),
    nitrate: at_minute(inflow.nitrate_mg_per_l, minute),
  }
}

pub fn day_of(inflow: Inflow) -> Day {
  List.filled_by(minutes_per_day, minute => feed_at(inflow, minute))
}
