// Plants for the other tests.
import ./plant { Blower, Ceilings, Inflow, Permit, Plant, Reaction, Tank }

const town_file: [u8] = embed "../examples/town.json"

pub fn town() -> Plant {
  plant.parse(town_file) catch e { panic("{e}") }
}

pub fn steady(flow: F64, ammonia: F64, nitrate: F64) -> Inflow {
  Inflow { flow_m3_per_hour: [flow], ammonia_mg_per_l: [ammonia], nitrate_mg_per_l: [nitrate] }
}

pub fn reaction(rate: F64, half_saturation: F64) -> Reaction {
  Reaction { mg_per_l_per_hour: rate, half_saturation_mg_per_l: half_saturation }
}

// One tank that holds 4 hours of a steady inflow, so it settles quickly. The afternoon is dearer.
pub fn village() -> Plant {
  Plant {
    tanks: [Tank { volume_m3: 400.0, aerated: true }],
    nitrification: reaction(10.0, 1.0),
    denitrification: reaction(5.0, 1.0),
    blower: Blower { kilowatts: 10.0, min_run_minutes: 240, min_rest_minutes: 180 },
    prices_per_kwh: [0.1, 0.3],
    dry: steady(100.0, 21.0, 0.0),
    limits_mg_per_l: Permit { ammonia: Ceilings { peak: none, mean: 10.0 } },
  }
}
