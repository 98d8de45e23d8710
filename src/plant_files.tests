// Plants' files for the tests that run the command. A test makes its own from one of these by
// naming the fields that differ. A field that's none is left out of the file, and the values aren't
// checked here, so that a test can write a mistake.
import json { Json, RawJson }
import ./plant { Blower, Reaction, Tank }
import ./samples { reaction }

pub data InflowEntry {
  flow_m3_per_hour: List<Int>,
  ammonia_mg_per_l: List<Int>,
  nitrate_mg_per_l: List<Int>? = none,
}

pub data RainEntry {
  minutes: Int,
  flow_m3_per_hour: List<Int>,
  ammonia_mg_per_l: List<Int>? = none,
  nitrate_mg_per_l: List<Int>? = none,
}

pub data StormEntry {
  name: Text,
  inflow: InflowEntry? = none,
  days: Int? = none,
  rain: RainEntry? = none,
  between: (Text, Text)? = none,
  every_minutes: Int? = none,
}

// Each run's on and off time.
pub type Runs = List<(Text, Text)>

pub data PlantFile is Json {
  tanks: List<Tank>,
  recycle_m3_per_hour: Int? = none,
  nitrification: Reaction,
  denitrification: Reaction,
  blower: Blower,
  prices_per_kwh: List<F64>,
  dry: InflowEntry,
  storms: List<StormEntry>? = none,
  limits_mg_per_l: RawJson,
  current_timetable: Runs? = none,
}

// Takes the limits as they're written between their braces.
pub fn permit(fields: Str) -> RawJson {
  json.decode<RawJson>("\{{fields}}") catch e { panic("{e}") }
}

pub fn one_tank(volume_m3: F64) -> List<Tank> { [Tank { volume_m3, aerated: true }] }

pub fn blower(kilowatts: F64, min_run: Int, min_rest: Int) -> Blower {
  Blower { kilowatts, min_run_minutes: min_run, min_rest_minutes: min_rest }
}

// With these minimums, the only timetables are never on, always on and one run of 12 hours.
pub const pond = PlantFile {
  tanks: one_tank(400.0),
  nitrification: reaction(10.0, 1.0),
  denitrification: reaction(5.0, 1.0),
  blower: blower(10.0, min_run: 720, min_rest: 720),
  prices_per_kwh: [0.1, 0.3, 0.3, 0.1],
  dry: InflowEntry { flow_m3_per_hour: [100], ammonia_mg_per_l: [21] },
  limits_mg_per_l: permit(`"ammonia": { "peak": 20.5 }`),
}

// Nothing reacts here, so air is no use and the levels only come from mixing.
pub const basin = PlantFile {
  tanks: one_tank(600.0),
  nitrification: reaction(0.0, 1.0),
  denitrification: reaction(0.0, 1.0),
  blower: blower(10.0, min_run: 720, min_rest: 720),
  prices_per_kwh: [0.2],
  dry: InflowEntry { flow_m3_per_hour: [100], ammonia_mg_per_l: [10], nitrate_mg_per_l: [2] },
  limits_mg_per_l: permit(`"ammonia": { "peak": 20, "mean": 15 }, "nitrate": { "peak": 4 }`),
}

// A realistic plant, whose inflow and prices change through the day.
pub const two_tanks = PlantFile {
  tanks: [Tank { volume_m3: 400.0, aerated: false }, Tank { volume_m3: 1600.0, aerated: true }],
  recycle_m3_per_hour: 240,
  nitrification: reaction(6.0, 1.0),
  denitrification: reaction(3.0, 0.5),
  blower: blower(30.0, min_run: 120, min_rest: 120),
  prices_per_kwh: [0.1, 0.11, 0.13, 0.19, 0.23, 0.2, 0.17, 0.18, 0.35, 0.31, 0.21, 0.14],
  dry: InflowEntry {
    flow_m3_per_hour: [60, 70, 140, 110, 130, 90],
    ammonia_mg_per_l: [24, 32, 40, 30, 34, 28],
  },
  limits_mg_per_l: permit(`"ammonia": { "peak": 10 }, "nitrate": { "mean": 14 }`),
}

pub const flush_rain = RainEntry { minutes: 180, flow_m3_per_hour: [100], ammonia_mg_per_l: [31] }

// Its window runs through midnight.
pub const flush = StormEntry {
  name: "flush",
  rain: flush_rain,
  between: ("22:00", "02:00"),
  every_minutes: 90,
}

pub const heavy_rain = RainEntry {
  minutes: 180,
  flow_m3_per_hour: [300, 420, 100],
  ammonia_mg_per_l: [25, 6, 0],
}

// It may start at any time of day.
pub const cloudburst = StormEntry { name: "cloudburst", rain: heavy_rain }

pub const damp = StormEntry {
  name: "damp",
  inflow: InflowEntry { flow_m3_per_hour: [150], ammonia_mg_per_l: [27] },
}

// It has a storm of each kind, and its rain has just one start.
pub const stormy_two_tanks = PlantFile {
  ..two_tanks,
  storms: [StormEntry { ..cloudburst, between: ("05:15", "05:15") }, damp],
}
