// The operator's description of a plant. Every range is checked here, as the file is read.
import json { Json }
import ./current { Listing }
import ./storm { Storm }

pub const minutes_per_day = 1440

pub type Minute = Int where 0 <= it < minutes_per_day  // counted from midnight
pub type Minutes = Int where 1 <= it <= minutes_per_day

// These ranges are far wider than any plant needs. They keep products within 32-bit floats.
pub type Amount = F64 where it == 0.0 or 1e-6 <= it <= 1e9, "must be 0, or from 0.000001 to 1e9"
pub type Positive = F64 where 1e-6 <= it <= 1e9, "must be from 0.000001 to 1e9"

// Prices are exact, so that equal costs compare as equal. A market's price can be negative.
pub type Money = Decimal(6)
pub type Price = Money where -1_000_000_000 <= it <= 1_000_000_000

// A series covers a day from midnight in equal parts, so 1 value is constant and 24 are hourly.
pub type Series = List<Amount> where divides_day(it.size), "needs a count that divides 1440"
pub type Prices = List<Price> where divides_day(it.size), "needs a count that divides 1440"

fn divides(count: Size, minutes: Int) -> Bool { count > 0 and minutes % count == 0 }
fn divides_day(count: Size) -> Bool { divides(count, minutes_per_day) }

pub fn at_minute<T: Copy>(series: [T], minute: Minute) -> T {
  require series.size > 0

  series[minute * series.size / minutes_per_day]
}

pub fn highest(series: [Amount]) -> F64 { series.max() else panic("a series isn't empty") }

pub data Tank { volume_m3: Positive, aerated: Bool }
pub type Tanks = List<Tank> where it.size > 0, "needs at least one tank"

// A reaction runs at half of its full rate when what it consumes is at the half saturation.
pub data Reaction { mg_per_l_per_hour: Amount, half_saturation_mg_per_l: Positive }

pub data Blower { kilowatts: Positive, min_run_minutes: Minutes, min_rest_minutes: Minutes }

pub data Inflow {
  flow_m3_per_hour: Series,
  ammonia_mg_per_l: Series,
  nitrate_mg_per_l: Series = [0.0],
} where flow_m3_per_hour.any(flow => flow > 0.0), "needs some flow during the day"

// Returns a level of total nitrogen that it never exceeds.
pub fn Inflow.strength(self) -> F64 { highest(@ammonia_mg_per_l) + highest(@nitrate_mg_per_l) }

pub type RainMinutes = Int where 1 <= it <= 10080

// Each list covers the rain's minutes in equal parts.
pub data Rain {
  minutes: RainMinutes,
  flow_m3_per_hour: List<Amount>,
  ammonia_mg_per_l: List<Amount> = [0.0],
  nitrate_mg_per_l: List<Amount> = [0.0],
}
  where divides(flow_m3_per_hour.size, minutes),
    "flow_m3_per_hour needs a count that divides minutes",
    divides(ammonia_mg_per_l.size, minutes), "ammonia_mg_per_l needs a count that divides minutes",
    divides(nitrate_mg_per_l.size, minutes), "nitrate_mg_per_l needs a count that divides minutes",
    flow_m3_per_hour.any(flow => flow > 0.0), "flow_m3_per_hour needs a value above 0"

// A limit may be left out. One that's left blank is refused, as it would go unenforced.
pub data Ceilings { peak: Positive?, mean: Positive? }
  where peak is not none or mean is not none, "needs a peak or a mean"

pub Ceilings is Json { null_is_none = false }

pub data Permit {
  ammonia: Ceilings? = none,
  nitrate: Ceilings? = none,
  total_nitrogen: Ceilings? = none,
} where ammonia is not none or nitrate is not none or total_nitrogen is not none, "needs a limit"

pub Permit is Json { null_is_none = false }

pub data Plant {
  tanks: Tanks,                       // in the order that the water passes through them
  recycle_m3_per_hour: Amount = 0.0,  // from the last tank back to the first
  nitrification: Reaction,
  denitrification: Reaction,
  blower: Blower,
  prices_per_kwh: Prices,
  dry: Inflow,
  storms: List<Storm> = [],
  limits_mg_per_l: Permit,
  current_timetable: Listing? = none,
}

Plant is Json { null_is_none = false }

// An unknown name is refused, since a misspelled limit would otherwise go unenforced.
pub fn parse(source: [u8]) -> Plant { json.decode_strict<Plant>(source) }
