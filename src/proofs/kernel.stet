// How each lane of the rows is read as the numbers of scalar.stet.
part of kernel

spec fn has_bit(lanes: u16, k: Lane) -> Bool { (lanes & (u16(1) << k)) != 0 }

spec fn Water.lane(self, k: Lane) -> Pair { Pair { ammonia: @ammonia[k], nitrate: @nitrate[k] } }

spec fn tank_of(water: Water, carry: Water, k: Lane) -> Stock {
  Stock { level: water.lane(k), carry: carry.lane(k) }
}

spec fn Contents.stock(self) -> Stock {
  Stock {
    level: Pair { ammonia: @ammonia, nitrate: @nitrate },
    carry: Pair { ammonia: @ammonia_carry, nitrate: @nitrate_carry },
  }
}

spec fn lane_of(water: [Water], carry: [Water], k: Lane) -> [Stock] {
  opaque

  claim result.size == min(water.size, carry.size)
  claim every i in 0..result.size { identical(result[i], tank_of(water[i], carry[i], k)) }

  range_list(0, min(water.size, carry.size)).map(i => tank_of(water[i], carry[i], k))
}

spec fn Batch.lane(self, k: Lane) -> [Stock] { lane_of(@water, @carry, k) }

spec fn Batch.fits(self, machine: Machine) -> Bool {
  machine.vessels.size > 0 and machine.vessels.size == @water.size == @carry.size
}

// Each lane has had the day that its own orders give, whatever was in the others.
spec fn Batch.has_run(self, before: Batch, machine: Machine) -> Bool {
  every k in 0..lane_count {
    identical(@lane(k), after(machine, before.orders.day(machine, k), before.lane(k), 1440, 0))
  }
}

// No lane that starts with sound tanks, as a loaded one does, goes negative during that day.
spec fn Batch.stays_sound(self, machine: Machine) -> Bool {
  every k in 0..lane_count {
    if are_sound(@lane(k)) {
      never_goes_negative(machine, @orders.day(machine, k), @lane(k))
    }
  }
}

// A setting with no air and no doubt.
spec fn Inlet.lane(self, k: Lane) -> Setting {
  Setting {
    flow: @flow[k],
    recycled: @recycled[k],
    feed: @feed.lane(k),
    has_air: false,
    has_doubt: false,
  }
}

spec fn Conditions.lane(self, k: Lane) -> Setting {
  Setting { ..@inlet.lane(k), has_air: has_bit(@air, k), has_doubt: has_bit(@doubt, k) }
}

spec fn Conditions.fits(self, machine: Machine) -> Bool {
  (air, rest) = (machine.nitrification, machine.denitrification)
  identical(@nitrification, air) and every k in 0..lane_count {
    identical(@rest_half_saturation[k], rest.half_saturation)
      and identical(@rest_rate[k], -rest.rate)
      and if has_bit(@air, k) {
        identical(
          (@half_saturation[k], @rates.ammonia[k], @rates.nitrate[k]),
          (air.half_saturation, -air.rate, air.rate),
        )
      } else {
        identical(
          (@half_saturation[k], @rates.ammonia[k], @rates.nitrate[k]),
          (rest.half_saturation, F32(0), -rest.rate),
        )
      }
  }
}

// Returns the inflow of the lane's kind of day, or none at all if it isn't loaded.
spec fn intake_of(regions: [Region], machine: Machine, period: Int, k: Lane) -> Setting {
  still = Setting {
    flow: 0.0,
    recycled: 0.0,
    feed: Pair { ammonia: 0.0, nitrate: 0.0 },
    has_air: false,
    has_doubt: false,
  }

  region = regions.last() else return still
  if not has_bit(region.lanes, k) {
    return intake_of(regions[..regions.size - 1], machine, period, k)
  }

  day = machine.intakes.get(region.kind) else return still
  intake = day.get(period) else return still
  Setting {
    ..still,
    flow: intake.flow,
    recycled: intake.recycled,
    feed: Pair { ammonia: intake.ammonia_feed, nitrate: intake.nitrate_feed },
  }
}

// Returns the bits that the first minutes' switches leave set.
spec fn flips(switches: [u32], minutes: Int) -> u32 {
  if minutes <= 0 {
    0
  } else {
    flips(switches, minutes - 1) ^ (switches.get(minutes - 1) else 0)
  }
}

spec fn Orders.setting(self, machine: Machine, k: Lane, minute: Int) -> Setting {
  bits = flips(@switches[..], minute + 1)
  Setting {
    ..intake_of(@regions, machine, minute / (1440 / machine.periods), k),
    has_air: has_bit(u16(bits % 65536), k),
    has_doubt: has_bit(u16(bits / 65536), k),
  }
}

spec fn Orders.day(self, machine: Machine, k: Lane) -> [Setting] {
  opaque

  claim result.size == 1440
  claim every minute in 0..1440 { identical(result[minute], @setting(machine, k, minute)) }

  range_list(0, 1440).map(minute => @setting(machine, k, minute))
}

proof fn intakes_are_gentle(regions: [Region], machine: Machine, period: Int, k: Lane) {
  claim intake_of(regions, machine, period, k).is_gentle(machine)

  if regions.size > 0 {
    intakes_are_gentle(regions[..regions.size - 1], machine, period, k)
  }
}

proof fn days_are_safe(batch: Batch, machine: Machine) {
  claim batch.stays_sound(machine)

  prove every k in 0..lane_count {
    if are_sound(batch.lane(k)) {
      never_goes_negative(machine, batch.orders.day(machine, k), batch.lane(k))
    }
  } by {
    prove every minute in 0..1440 { batch.orders.day(machine, k)[minute].is_gentle(machine) } by {
      intakes_are_gentle(batch.orders.regions, machine, minute / (1440 / machine.periods), k)
    }

    scalar.gentle_days_are_safe(machine, batch.orders.day(machine, k), batch.lane(k))
  }
}

proof fn flips_stay_low(switches: [u32], minutes: Int) {
  require every bits in switches { bits < 65536 }

  claim flips(switches, minutes) < 65536

  if minutes > 0 { flips_stay_low(switches, minutes - 1) }
}

proof fn is_on_schedule(
  orders: Orders,
  machine: Machine,
  now: Conditions,
  period: Int,
  minute: Int,
) {
  require 0 <= period < machine.periods, 0 <= minute < 1440 / machine.periods
  require every k in 0..lane_count {
    identical(now.inlet.lane(k), intake_of(orders.regions, machine, period, k))
  }

  require now.air
    == flips(orders.switches[..], period * (1440 / machine.periods) + minute + 1) % 65536
  require now.doubt
    == flips(orders.switches[..], period * (1440 / machine.periods) + minute + 1) / 65536

  claim orders.has_doubt or now.doubt == 0
  claim period * (1440 / machine.periods) + minute < 1440
  claim every k in 0..lane_count {
    identical(now.lane(k), orders.day(machine, k)[period * (1440 / machine.periods) + minute])
  }

  time = period * (1440 / machine.periods) + minute
  if not orders.has_doubt { flips_stay_low(orders.switches[..], time + 1) }
}

// The rows as a step begins.
spec data Start { machine: Machine, now: Conditions, water: List<Water>, carry: List<Water> }

spec fn Start.is_whole(self) -> Bool {
  @machine.vessels.size > 0 and @machine.vessels.size == @water.size == @carry.size
}

spec fn Start.lane(self, k: Lane) -> [Stock] { lane_of(@water, @carry, k) }

spec fn Start.has_guessed(self, guess: [Water], upstream: Water, done: Int) -> Bool {
  @is_whole() and 0 <= done <= guess.size == @water.size and every k in 0..lane_count {
    identical(
      upstream.lane(k),
      if done == 0 {
        @now.lane(k).mix(@water[@water.size - 1].lane(k))
      } else {
        @water[done - 1].lane(k)
      },
    )
      and every i in 0..done {
        identical(guess[i].lane(k), scalar.guess(@machine, @now.lane(k), @lane(k), i))
      }
  }
}

spec fn Start.has_corrected(
  self,
  water: [Water],
  carry: [Water],
  upstream: Water,
  done: Int,
) -> Bool {
  @is_whole()
    and 0 <= done <= water.size
    and water.size == carry.size == @water.size
    and (every i in done..water.size {
      identical(water[i], @water[i]) and identical(carry[i], @carry[i])
    })
    and every k in 0..lane_count {
      identical(upstream.lane(k), scalar.feed_ahead(@machine, @now.lane(k), @lane(k), done))
        and every i in 0..done {
          identical(
            tank_of(water[i], carry[i], k),
            scalar.corrected(@machine, @now.lane(k), @lane(k), i),
          )
        }
    }
}

proof fn has_stepped(start: Start, water: [Water], carry: [Water], upstream: Water) {
  require start.has_corrected(water, carry, upstream, water.size)

  claim every k in 0..lane_count {
    identical(lane_of(water, carry, k), stepped(start.machine, start.now.lane(k), start.lane(k)))
  }
}
