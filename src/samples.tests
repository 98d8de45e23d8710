// Plants and timetables for the other tests.
import random
import ./current { OnOff }
import ./lanes { Simulator }
import ./pace { Pace }
import ./plant {
  Blower, Ceilings, Inflow, Minute, Minutes, Permit, Plant, Prices, Rain, Reaction, Tank,
  minutes_per_day,
}
import ./storm { Storm }
import ./timetable { Run, Timetable, always_on, evenly_spaced, never_on }
import ./window { ClockTime, Window }
import /checks/draw { Spread, any_parts, any_permit_near }

pub const town_file: [u8] = embed "../examples/town.json"

pub fn town() -> Plant {
  plant.parse(town_file) catch e { panic("{e}") }
}

pub fn steady(flow: F64, ammonia: F64, nitrate: F64) -> Inflow {
  Inflow { flow_m3_per_hour: [flow], ammonia_mg_per_l: [ammonia], nitrate_mg_per_l: [nitrate] }
}

pub fn shower(minutes: Int, flow: F64, ammonia: F64) -> Rain {
  Rain { minutes, flow_m3_per_hour: [flow], ammonia_mg_per_l: [ammonia] }
}

pub fn rain_between(first: Minute, last: Minute, every_minutes: Minutes, take rain: Rain) -> Storm {
  Storm { name: "rain", kind: :rain(rain, Window { first, last, step: every_minutes }) }
}

pub fn wet_days(days: Int, take inflow: Inflow) -> Storm {
  Storm { name: "wet", kind: :inflow(inflow, days) }
}

// Returns a current timetable's runs, from their on and off minutes.
pub fn listed(times: [(Minute, Minute)]) -> List<OnOff> {
  times.map(((on, off)) => [ClockTime { minute: on }, ClockTime { minute: off }])
}

pub fn reaction(rate: F64, half_saturation: F64) -> Reaction {
  Reaction { mg_per_l_per_hour: rate, half_saturation_mg_per_l: half_saturation }
}

// One tank that holds 4 hours of a steady inflow, so it settles quickly. The afternoon is dearer.
pub fn village() -> Plant {
  Plant {
    tanks: [Tank { volume_m3: 400.0, aerated: true }],
    nitrification: reaction(10.0, 1.0),
    denitrification: reaction(5.0, 1.0),
    blower: Blower { kilowatts: 10.0, min_run_minutes: 240, min_rest_minutes: 180 },
    prices_per_kwh: [0.1, 0.3],
    dry: steady(100.0, 21.0, 0.0),
    limits_mg_per_l: Permit { ammonia: Ceilings { peak: none, mean: 10.0 } },
  }
}

// The village, with just this limit.
pub fn with_ammonia_peak(peak: F64) -> Plant {
  Plant { ..village(), limits_mg_per_l: Permit { ammonia: Ceilings { peak, mean: none } } }
}

// Five minutes of strong inflow, into a tank that holds 6.3 minutes of it. Without air, the ammonia
// peaks at 100 (1 - e^(-5 / 6.3)) = 54.781, and air takes about 0.17 off that.
pub fn with_slug(peak: F64) -> Plant {
  Plant {
    ..with_ammonia_peak(peak),
    tanks: [Tank { volume_m3: 10.5, aerated: true }],
    nitrification: reaction(4.0, 10.0),
    denitrification: reaction(0.0, 1.0),
    blower: Blower { kilowatts: 10.0, min_run_minutes: 1440, min_rest_minutes: 1440 },
    dry: Inflow {
      flow_m3_per_hour: [100.0],
      ammonia_mg_per_l: List.filled_by(288, i => if i == 0 { 100.0 } else { 0.0 }),
    },
  }
}

// Its tank takes years to fill. With `hasty` as its pace, a run gives up long before that.
pub fn lagoon() -> Plant {
  Plant {
    ..village(),
    nitrification: reaction(0.0, 1.0),
    dry: steady(0.02, 21.0, 0.0),
    limits_mg_per_l: Permit { ammonia: Ceilings { peak: 30.0, mean: none } },
  }
}

pub const hasty = Pace { steps_per_minute: 1, residence_days: 0.0 }

// Generated plants. Each part is drawn from a few values, from nothing at all to the violent.
pub table Strength | times: F64 {
  nothing          | 0.0
  faint            | 0.001
  low              | 0.4
  usual            | 1.0
  high             | 2.5
}

pub data Weather { flow: [Strength; 3], ammonia: [Strength; 4], nitrate: [Strength; 2] }

pub type TankCount = Int where 1 <= it <= 5

pub data Recipe {
  tank_count: TankCount,
  aerated: [Bool; 5],
  recycle: Strength,
  nitrification: Strength,
  denitrification: Strength,
  is_steep: Bool,
  dry: Weather,
  storm: Weather?,
}

fn Weather.inflow(self) -> Inflow {
  Inflow {
    flow_m3_per_hour: [150.0] + @flow.map(flow => 200.0 * flow.times),
    ammonia_mg_per_l: @ammonia.map(level => 40.0 * level.times),
    nitrate_mg_per_l: @nitrate.map(level => 5.0 * level.times),
  }
}

pub fn Recipe.plant(self) -> Plant {
  Plant {
    ..village(),
    tanks: List.filled_by(@tank_count, i => Tank {
      volume_m3: 300.0 - 60.0 * F64(i),
      aerated: @aerated[i],
    }),
    recycle_m3_per_hour: 400.0 * @recycle.times,
    nitrification: reaction(12.0 * @nitrification.times, if @is_steep { 0.5 } else { 2.0 }),
    denitrification: reaction(6.0 * @denitrification.times, if @is_steep { 0.3 } else { 1.0 }),
    dry: @dry.inflow(),
    storms: if @storm is some(storm) { [wet_days(2, storm.inflow())] } else { [] },
  }
}

// Returns rain of up to `most` minutes, whose lists have any counts that fit, and some gaps.
pub fn any_rain(most: Int, edit rng: random.Rng) -> Rain {
  minutes = rng.between(1, most)
  spread = Spread { gaps: 0.2, least: 0.01, width: 1.0 }
  Rain {
    minutes,
    flow_m3_per_hour: any_parts(minutes, 300.0, spread, edit rng),
    ammonia_mg_per_l: any_parts(minutes, 60.0, spread, edit rng),
    nitrate_mg_per_l: any_parts(minutes, 20.0, spread, edit rng),
  }
}

pub fn any_timetable(edit rng: random.Rng) -> Timetable {
  count = 1 + rng.below(1 << rng.below(9))
  period = minutes_per_day / count
  match rng.below(8) {
    0 => never_on()
    1 => always_on()
    2 => Timetable { runs: [Run(rng.below(minutes_per_day), minutes_per_day)] }
    3 => Timetable { runs: [Run { start: 1410, minutes: 30 }] }
    else => evenly_spaced(count, Run(rng.below(period), 1 + rng.below(period)))
  }
}

// Returns the plant with some limits that are close to the timetable's levels, and other prices.
pub fn with_tight_limits(works: Plant, timetable: Timetable, seed: Int) -> Plant {
  var rng = random.new(seed)
  forecast = Simulator(works).run([timetable])[0] catch _ { panic("a sample settles") }
  limits_mg_per_l = any_permit_near(forecast.worst(), chance: 0.6, edit rng)
  prices: List<Prices> = [[0.1, 0.3], [0.1], [0.2, -0.1, 0.3, 0], [0]]
  Plant { ..works, prices_per_kwh: prices[rng.below(prices.size)], limits_mg_per_l }
}
