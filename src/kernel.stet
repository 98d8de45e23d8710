// The vector code, which takes every lane through one day. Nearly all of the time is spent here.
import cpu/simd512
import ./limits { Level, Outflow }
import ./pace { Pace }
import ./plant { Inflow, Plant, Reaction, at_minute, minutes_per_day }

// A row is one AVX-512 vector, or two of AVX2's. Longer rows spill registers, and were slower.
pub const lane_count = 16

type Row = [F32; lane_count]

// The concentrations in one tank, or changes to them, in every lane.
pub data Water { ammonia: Row, nitrate: Row }

const zeros: Row = [0.0; lane_count]
const clean = Water { ammonia: zeros, nitrate: zeros }

// This much is added to every tank at each step. It's too little to show, but it keeps a level that
// dies away from becoming a subnormal number, which many processors are very slow at.
const seepage = Water { ammonia: [1e-20; lane_count], nitrate: [1e-20; lane_count] }

pub data TankLanes {
  water: Water,
  // What rounding has dropped so far. A slow plant changes by so little in a step that 32 bits
  // would otherwise stall short of its cycle.
  carry: Water,
  guess: Water,  // the change that the first half of a step predicts
}

pub fn TankLanes.copy_lane(edit self, from: TankLanes, k: Size) {
  @water.ammonia[k] = from.water.ammonia[k]
  @water.nitrate[k] = from.water.nitrate[k]
  @carry.ammonia[k] = from.carry.ammonia[k]
  @carry.nitrate[k] = from.carry.nitrate[k]
}

// What enters the first tank during one minute. Its level is `feed + recycled × the last tank's`.
// `weight` is the minute's share of the day's outflow.
data Intake { flow: F32, recycled: F32, ammonia_feed: F32, nitrate_feed: F32, weight: F32 }

pub type Day { intakes: List<Intake> }

pub fn Day.new(inflow: Inflow, recycle: F64) -> Day {
  flows = inflow.flow_m3_per_hour
  mean_flow = flows.sum() / F64(flows.size)
  Day {
    intakes: List.filled_by(minutes_per_day, minute => {
      fresh = at_minute(flows, minute)
      fresh_share = if fresh > 0.0 { fresh / (fresh + recycle) } else { 0.0 }
      Intake {
        flow: F32(fresh + recycle),
        recycled: F32(1.0 - fresh_share),
        ammonia_feed: F32(fresh_share * at_minute(inflow.ammonia_mg_per_l, minute)),
        nitrate_feed: F32(fresh_share * at_minute(inflow.nitrate_mg_per_l, minute)),
        weight: F32(fresh / mean_flow / F64(minutes_per_day)),
      }
    }),
  }
}

// `turnover` is the share of the tank that one step replaces, for each m3 an hour of flow.
data Vessel { turnover: F32, air_mask: u32 }

// A reaction's full rate here is for one step.
data Kinetics { rate: F32, half_saturation: F32 }

pub type Machine {
  vessels: List<Vessel>,
  nitrification: Kinetics,
  denitrification: Kinetics,
  steps_per_minute: Int,
}

pub fn Machine.new(works: Plant, pace: Pace) -> Machine {
  hours = pace.step_hours()
  Machine {
    vessels: works.tanks.map(tank => Vessel {
      turnover: F32(hours / tank.volume_m3),
      air_mask: if tank.aerated { u32.max_value() } else { 0 },
    }),
    nitrification: kinetics(works.nitrification, hours),
    denitrification: kinetics(works.denitrification, hours),
    steps_per_minute: pace.steps_per_minute,
  }
}

fn kinetics(reaction: Reaction, hours: F64) -> Kinetics {
  Kinetics {
    rate: F32(reaction.mg_per_l_per_hour * hours),
    half_saturation: F32(reaction.half_saturation_mg_per_l),
  }
}

pub fn Machine.clean_tanks(self) -> List<TankLanes> {
  List.filled(@vessels.size, TankLanes { water: clean, carry: clean, guess: clean })
}

// The outflow over one day.
pub type Totals { peak: Water, total_peak: Row, mean: Water }

pub fn Totals.outflow(self, k: Size) -> Outflow {
  Outflow {
    ammonia: Level { peak: @peak.ammonia[k], mean: @mean.ammonia[k] },
    nitrate: Level { peak: @peak.nitrate[k], mean: @mean.nitrate[k] },
    total_nitrogen: Level { peak: @total_peak[k], mean: @mean.ammonia[k] + @mean.nitrate[k] },
  }
}

// `air` has a mask for each minute, with a bit for each lane. Each minute's outflow is added up by
// itself, so that the sum stays accurate however many steps there are.
pub simd fn Machine.run_day(self, day: Day, air: [u32], edit tanks: [TankLanes]) -> Totals {
  require tanks.size == @vessels.size, tanks.size > 0, air.size == day.intakes.size

  simd512.enable()
  last = tanks.size - 1
  half_step = 0.5 / F32(@steps_per_minute)
  var peak = clean, total_peak = zeros, mean = clean
  for minute, intake in day.intakes {
    var sum = clean
    for _ in 0..@steps_per_minute {
      // Heun's method: guess each tank's change, and then correct it from where the guess leads.
      before = tanks[last].water
      var upstream = intake.mix(before)
      for i, vessel in @vessels {
        water = tanks[i].water
        tanks[i].guess =
          @change(air[minute] & vessel.air_mask, vessel.turnover * intake.flow, water, upstream)
        upstream = water
      }

      upstream = intake.mix(before.plus(tanks[last].guess))
      for i, vessel in @vessels {
        ahead = tanks[i].water.plus(tanks[i].guess)
        tanks[i].advance(
          @change(air[minute] & vessel.air_mask, vessel.turnover * intake.flow, ahead, upstream)
        )
        upstream = ahead
      }

      after = tanks[last].water
      sum = sum.plus(before.plus(after))
      peak = zip(peak, after, larger)
      for k in 0..lane_count {
        total_peak[k] = larger(total_peak[k], after.ammonia[k] + after.nitrate[k])
      }
    }

    mean = sum.times_plus(intake.weight * half_step, mean)
  }

  Totals { peak, total_peak, mean }
}

inline fn Intake.mix(self, last: Water) -> Water {
  last.times_plus(@recycled, Water {
    ammonia: [@ammonia_feed; lane_count],
    nitrate: [@nitrate_feed; lane_count],
  })
}

// Returns how one Euler step changes a tank. Only one reaction runs in a lane at a time, so the two
// share a division.
inline fn Machine.change(self, air: u32, share: F32, water: Water, upstream: Water) -> Water {
  Kinetics { rate: air_rate, half_saturation: air_half } = @nitrification
  Kinetics { rate: rest_rate, half_saturation: rest_half } = @denitrification
  Water { ammonia, nitrate } = water
  var change = upstream.minus(water).times_plus(share, seepage)
  for k in 0..lane_count {
    has_air = (air & (u32(1) << k)) != 0
    food = if has_air { ammonia[k] } else { nitrate[k] }
    saturation = food / (food + if has_air { air_half } else { rest_half })
    change.ammonia[k] = saturation.mul_add(if has_air { -air_rate } else { 0.0 }, change.ammonia[k])
    change.nitrate[k] =
      saturation.mul_add(if has_air { air_rate } else { -rest_rate }, change.nitrate[k])
  }

  change
}

// Adds the average of the step's two changes, by Kahan's compensated sum.
inline fn TankLanes.advance(edit self, second_guess: Water) {
  change = second_guess.plus(@guess).times_plus(0.5, @carry)
  next = @water.plus(change)
  @carry = change.minus(next.minus(@water))
  @water = next
}

inline fn Water.plus(self, other: Water) -> Water { zip(self, other, (x, y) => x + y) }
inline fn Water.minus(self, other: Water) -> Water { zip(self, other, (x, y) => x - y) }

inline fn Water.times_plus(self, factor: F32, other: Water) -> Water {
  zip(self, other, (x, y) => x.mul_add(factor, y))
}

inline fn zip(a: Water, b: Water, f: fn(F32, F32) -> F32) -> Water {
  var out = clean
  for k in 0..lane_count { out.ammonia[k] = f(a.ammonia[k], b.ammonia[k]) }
  for k in 0..lane_count { out.nitrate[k] = f(a.nitrate[k], b.nitrate[k]) }
  out
}

inline fn larger(a: F32, b: F32) -> F32 {
  if a > b { a } else { b }
}
