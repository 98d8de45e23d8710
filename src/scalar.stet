// What one lane does to its tanks in a day, a number at a time and with every rounding. This is
// only for proofs: kernel.stet is proved to match it, and it's proved never to go negative.
part proofs/scalar

import ./machine { Kinetics, Machine, Vessel }

pub spec data Pair { ammonia: F32, nitrate: F32 }

// A carry is what rounding has dropped from a level so far.
pub spec data Stock { level: Pair, carry: Pair }

// What the lane is given during one minute.
pub spec data Setting { flow: F32, recycled: F32, feed: Pair, has_air: Bool, has_doubt: Bool }

pub spec fn Pair.plus(self, other: Pair) -> Pair {
  Pair { ammonia: @ammonia + other.ammonia, nitrate: @nitrate + other.nitrate }
}

// Returns what enters the first tank.
pub spec fn Setting.mix(self, last: Pair) -> Pair {
  Pair {
    ammonia: last.ammonia.mul_add(@recycled, @feed.ammonia),
    nitrate: last.nitrate.mul_add(@recycled, @feed.nitrate),
  }
}

spec fn flushed(level: F32, upstream: F32, share: F32) -> F32 {
  (upstream - level).mul_add(share, 1e-20)
}

spec fn speed(food: F32, reaction: Kinetics) -> F32 { food / (food + reaction.half_saturation) }

// Returns how one Euler step changes a tank.
pub spec fn change(
  machine: Machine,
  now: Setting,
  vessel: Vessel,
  own: Pair,
  upstream: Pair,
) -> Pair {
  opaque

  (air, rest) = (machine.nitrification, machine.denitrification)
  var ammonia = flushed(own.ammonia, upstream.ammonia, now.flow * vessel.turnover)
  var nitrate = flushed(own.nitrate, upstream.nitrate, now.flow * vessel.turnover)
  if vessel.is_aerated and now.has_air {
    ammonia = speed(own.ammonia, air).mul_add(-air.rate, ammonia)
    nitrate = speed(own.ammonia, air).mul_add(air.rate, nitrate)
  } else {
    if vessel.is_aerated { ammonia = speed(own.nitrate, rest).mul_add(0.0, ammonia) }
    nitrate = speed(own.nitrate, rest).mul_add(-rest.rate, nitrate)
  }

  if vessel.is_aerated and now.has_doubt {
    ammonia = speed(own.ammonia, air).mul_add(-air.rate, ammonia)
  }

  Pair { ammonia, nitrate }
}

// Kahan's compensated sum, which returns a level and its carry.
spec fn added(level: F32, carry: F32, both_guesses: F32) -> (F32, F32) {
  amount = both_guesses.mul_add(0.5, carry)
  (level + amount, amount - ((level + amount) - level))
}

pub spec fn Stock.advanced(self, both_guesses: Pair) -> Stock {
  opaque

  ammonia = added(@level.ammonia, @carry.ammonia, both_guesses.ammonia)
  nitrate = added(@level.nitrate, @carry.nitrate, both_guesses.nitrate)
  Stock {
    level: Pair { ammonia: ammonia.0, nitrate: nitrate.0 },
    carry: Pair { ammonia: ammonia.1, nitrate: nitrate.1 },
  }
}

// Heun's method: guess each tank's change, and then correct it from where the guesses lead.
pub spec fn guess(machine: Machine, now: Setting, tanks: [Stock], i: Int) -> Pair {
  require 0 <= i < tanks.size, tanks.size == machine.vessels.size

  upstream = if i == 0 { now.mix(tanks[tanks.size - 1].level) } else { tanks[i - 1].level }
  change(machine, now, machine.vessels[i], tanks[i].level, upstream)
}

pub spec fn ahead(machine: Machine, now: Setting, tanks: [Stock], i: Int) -> Pair {
  require 0 <= i < tanks.size, tanks.size == machine.vessels.size

  tanks[i].level.plus(guess(machine, now, tanks, i))
}

// Returns what flows into a tank, where the guesses lead.
pub spec fn feed_ahead(machine: Machine, now: Setting, tanks: [Stock], i: Int) -> Pair {
  require 0 <= i <= tanks.size, 0 < tanks.size, tanks.size == machine.vessels.size

  if i == 0 {
    now.mix(ahead(machine, now, tanks, tanks.size - 1))
  } else {
    ahead(machine, now, tanks, i - 1)
  }
}

pub spec fn corrected(machine: Machine, now: Setting, tanks: [Stock], i: Int) -> Stock {
  require 0 <= i < tanks.size, tanks.size == machine.vessels.size

  own = ahead(machine, now, tanks, i)
  second = change(machine, now, machine.vessels[i], own, feed_ahead(machine, now, tanks, i))
  tanks[i].advanced(second.plus(guess(machine, now, tanks, i)))
}

pub spec fn stepped(machine: Machine, now: Setting, tanks: [Stock]) -> [Stock] {
  opaque

  claim result.size == tanks.size
  claim if tanks.size == machine.vessels.size {
    every i in 0..tanks.size { identical(result[i], corrected(machine, now, tanks, i)) }
  }

  if tanks.size != machine.vessels.size { return tanks }
  range_list(0, tanks.size).map(i => corrected(machine, now, tanks, i))
}

// Returns the tanks after some whole minutes of the day, and then some steps of the next.
pub spec fn after(
  machine: Machine,
  day: [Setting],
  tanks: [Stock],
  minutes: Int,
  steps: Int,
) -> [Stock] {
  claim result.size == tanks.size
  decreases (max(minutes, 0), max(steps, 0))

  if steps > 0 and day.get(minutes) is some(now) {
    stepped(machine, now, after(machine, day, tanks, minutes, steps - 1))
  } else if minutes > 0 {
    after(machine, day, tanks, minutes - 1, machine.steps_per_minute)
  } else {
    tanks
  }
}

// A level isn't negative, and its carry is too small to make it so.
spec fn is_sound(level: F32, carry: F32) -> Bool {
  level >= 0.0 and F64(carry).abs() <= 1e-5 * F64(level)
}

pub spec fn are_sound(tanks: [Stock]) -> Bool {
  every tank in tanks {
    is_sound(tank.level.ammonia, tank.carry.ammonia)
      and is_sound(tank.level.nitrate, tank.carry.nitrate)
  }
}

// No inflow has over 2e9 mg/L, but the proof doesn't show that the tanks stay below their inflow.
spec fn are_far_from_overflow(tanks: [Stock]) -> Bool {
  every tank in tanks { tank.level.ammonia <= 1e20 and tank.level.nitrate <= 1e20 }
}

// A step replaces at most a fifth of a tank.
pub spec fn Setting.is_gentle(self, machine: Machine) -> Bool {
  0.0 <= @recycled <= 1.0
    and 0.0 <= @feed.ammonia <= 1e10
    and 0.0 <= @feed.nitrate <= 1e10
    and every vessel in machine.vessels { 0.0 <= @flow * vessel.turnover <= 0.2 }
}

spec fn stays_finite(machine: Machine, day: [Setting], tanks: [Stock]) -> Bool {
  every minutes in 0..day.size + 1 {
    every steps in 0..machine.steps_per_minute + 1 {
      are_far_from_overflow(after(machine, day, tanks, minutes, steps))
    }
  }
}

// No tank is negative after any step of the day, unless one has come near to overflowing.
pub spec fn never_goes_negative(machine: Machine, day: [Setting], tanks: [Stock]) -> Bool {
  opaque

  if stays_finite(machine, day, tanks) {
    every minutes in 0..day.size + 1 {
      every steps in 0..machine.steps_per_minute + 1 {
        are_sound(after(machine, day, tanks, minutes, steps))
      }
    }
  }
}

pub proof fn gentle_days_are_safe(machine: Machine, day: [Setting], tanks: [Stock]) {
  require are_sound(tanks), every now in day { now.is_gentle(machine) }

  claim never_goes_negative(machine, day, tanks)

  if stays_finite(machine, day, tanks) {
    prove every minutes in 0..day.size + 1 {
      every steps in 0..machine.steps_per_minute + 1 {
        are_sound(after(machine, day, tanks, minutes, steps))
      }
    } by {
      stays_sound(machine, day, tanks, minutes, steps)
    }
  }
}
