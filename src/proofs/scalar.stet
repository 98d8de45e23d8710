// Why a step never leaves less than nothing. The flow and each reaction take at most a fifth of a
// level, so there's plenty of room for rounding. The seepage covers numbers too small to round
// well.
part of scalar

spec fn Pair.is_up_to(self, most: F32) -> Bool {
  0.0 <= @ammonia <= most and 0.0 <= @nitrate <= most
}

// A change takes no more than this share of a level, less some of the seepage.
spec fn takes_at_most(amount: F32, level: F32, share: F64, seepage: F64) -> Bool {
  F64(amount) >= seepage - share * F64(level)
}

proof fn flushing_is_gentle(level: F32, upstream: F32, share: F32) {
  require 0.0 <= level <= 1e22, 0.0 <= upstream <= 1e22, 0.0 <= share <= 0.2

  claim takes_at_most(flushed(level, upstream, share), level, 0.22, 9e-21)
  claim F64(flushed(level, upstream, share)) <= 0.21 * F64(upstream) + 1.0
}

proof fn reactions_are_gentle(food: F32, reaction: Kinetics) {
  require 0.0 <= food <= 1e22

  claim 0.0 <= speed(food, reaction) <= 1.01
  claim F64(speed(food, reaction)) * F64(reaction.rate) <= 0.21 * F64(food) + 1e-29

  prove F64(speed(food, reaction)) * F64(reaction.half_saturation) <= 1.01 * F64(food) + 1e-30
}

// `before` is what the step has done to a level so far, and then a reaction consumes some more.
proof fn consuming_is_gentle(level: F32, before: F32, reaction: Kinetics) {
  require 0.0 <= level <= 1e22, before <= 1e22, takes_at_most(before, level, 0.45, 7e-21)

  claim F64(speed(level, reaction).mul_add(-reaction.rate, before))
    <= 1.01 * max(F64(before), 0.0) + 1.0
  claim takes_at_most(speed(level, reaction).mul_add(-reaction.rate, before), level, 0.7, 5e-21)
  claim if takes_at_most(before, level, 0.22, 9e-21) {
    takes_at_most(speed(level, reaction).mul_add(-reaction.rate, before), level, 0.45, 7e-21)
  }

  reactions_are_gentle(level, reaction)
  amount = speed(level, reaction).mul_add(-reaction.rate, before)
  prove F64(amount) <= 1.01 * max(F64(before), 0.0) + 1.0 by { cases amount >= 0.0 }
  prove takes_at_most(amount, level, 0.7, 5e-21) by { cases amount >= 0.0 }
  prove if takes_at_most(before, level, 0.22, 9e-21) {
    takes_at_most(amount, level, 0.45, 7e-21)
  } by {
    cases amount >= 0.0
  }
}

proof fn adding_is_gentle(level: F32, before: F32, speed: F32, rate: F32) {
  require 0.0 <= level <= 1e22, before <= 1e22, takes_at_most(before, level, 0.22, 9e-21)
  require 0.0 <= speed <= 1.01, 0.0 <= rate <= 1e10

  claim takes_at_most(speed.mul_add(rate, before), level, 0.45, 7e-21)
  claim F64(speed.mul_add(rate, before)) <= 1.01 * max(F64(before), 0.0) + 2e10

  amount = speed.mul_add(rate, before)
  prove takes_at_most(amount, level, 0.45, 7e-21) by { cases amount >= 0.0 }
}

spec fn is_mild(amount: F32, level: F32, upstream: F32) -> Bool {
  takes_at_most(amount, level, 0.7, 5e-21) and F64(amount) <= 0.3 * F64(upstream) + 1e11
}

proof fn changes_are_mild(
  machine: Machine,
  now: Setting,
  vessel: Vessel,
  own: Pair,
  upstream: Pair,
) {
  require own.is_up_to(1e22), upstream.is_up_to(1e22), 0.0 <= now.flow * vessel.turnover <= 0.2

  claim is_mild(change(machine, now, vessel, own, upstream).ammonia, own.ammonia, upstream.ammonia)
  claim is_mild(change(machine, now, vessel, own, upstream).nitrate, own.nitrate, upstream.nitrate)

  (air, rest) = (machine.nitrification, machine.denitrification)
  ammonia = flushed(own.ammonia, upstream.ammonia, now.flow * vessel.turnover)
  nitrate = flushed(own.nitrate, upstream.nitrate, now.flow * vessel.turnover)
  flushing_is_gentle(own.ammonia, upstream.ammonia, now.flow * vessel.turnover)
  flushing_is_gentle(own.nitrate, upstream.nitrate, now.flow * vessel.turnover)
  reactions_are_gentle(own.ammonia, air)
  reactions_are_gentle(own.nitrate, rest)
  consuming_is_gentle(own.nitrate, nitrate, rest)
  adding_is_gentle(own.nitrate, nitrate, speed(own.ammonia, air), air.rate)
  consuming_is_gentle(own.ammonia, ammonia, air)
  adding_is_gentle(own.ammonia, ammonia, speed(own.nitrate, rest), 0.0)
  consuming_is_gentle(own.ammonia, speed(own.ammonia, air).mul_add(-air.rate, ammonia), air)
  consuming_is_gentle(own.ammonia, speed(own.nitrate, rest).mul_add(0.0, ammonia), air)
}

proof fn mixing_is_safe(now: Setting, machine: Machine, last: Pair) {
  require now.is_gentle(machine), last.is_up_to(1e21)

  claim now.mix(last).is_up_to(2e21)
}

proof fn guessing_is_safe(level: F32, first: F32, upstream: F32) {
  require 0.0 <= level <= 1e20, 0.0 <= upstream <= 2e21, is_mild(first, level, upstream)

  claim 0.0 <= level + first <= 1e21
}

proof fn adding_is_sound(level: F32, carry: F32, first: F32, second: F32) {
  require level <= 1e20, is_sound(level, carry), first <= 1e22, second <= 1e22
  require takes_at_most(first, level, 0.7, 5e-21), takes_at_most(second, level + first, 0.7, 5e-21)

  claim is_sound(added(level, carry, second + first).0, added(level, carry, second + first).1)

  prove F64(level + first) <= 1.01 * (F64(level) + F64(first)) + 1e-30 by { cases first >= 0.0 }
  prove F64(second) >= 4e-21 - 0.71 * (F64(level) + F64(first)) by { cases first >= 0.0 }
  prove F64(second) + F64(first) >= 3e-21 - 0.95 * F64(level) by {
    cases first >= 0.0
    cases second >= 0.0
  }

  both = second + first
  prove takes_at_most(both, level, 1.0, 1e-21) by { cases both >= 0.0 }
  amount = both.mul_add(0.5, carry)
  prove takes_at_most(amount, level, 0.51, 4e-22) by { cases amount >= 0.0 }
  carries_stay_small(level, amount)
}

proof fn carries_stay_small(level: F32, amount: F32) {
  require 0.0 <= level <= 1e20, amount <= 1e23, takes_at_most(amount, level, 0.51, 4e-22)

  claim is_sound(level + amount, amount - ((level + amount) - level))
}

spec fn can_step(machine: Machine, now: Setting, tanks: [Stock]) -> Bool {
  tanks.size == machine.vessels.size
    and now.is_gentle(machine)
    and are_sound(tanks)
    and are_far_from_overflow(tanks)
}

proof fn guesses_are_safe(machine: Machine, now: Setting, tanks: [Stock], i: Int) {
  require can_step(machine, now, tanks), 0 <= i < tanks.size

  claim ahead(machine, now, tanks, i).is_up_to(1e21)
  claim is_mild(guess(machine, now, tanks, i).ammonia, tanks[i].level.ammonia, 2e21)
  claim is_mild(guess(machine, now, tanks, i).nitrate, tanks[i].level.nitrate, 2e21)

  mixing_is_safe(now, machine, tanks[tanks.size - 1].level)
  upstream = if i == 0 { now.mix(tanks[tanks.size - 1].level) } else { tanks[i - 1].level }
  changes_are_mild(machine, now, machine.vessels[i], tanks[i].level, upstream)
  guessing_is_safe(tanks[i].level.ammonia, guess(machine, now, tanks, i).ammonia, upstream.ammonia)
  guessing_is_safe(tanks[i].level.nitrate, guess(machine, now, tanks, i).nitrate, upstream.nitrate)
}

proof fn corrections_are_safe(machine: Machine, now: Setting, tanks: [Stock], i: Int) {
  require can_step(machine, now, tanks), 0 <= i < tanks.size

  claim are_sound([corrected(machine, now, tanks, i)])

  guesses_are_safe(machine, now, tanks, i)
  guesses_are_safe(machine, now, tanks, if i == 0 { tanks.size - 1 } else { i - 1 })
  if i == 0 {
    mixing_is_safe(now, machine, ahead(machine, now, tanks, tanks.size - 1))
  }

  (own, upstream) = (ahead(machine, now, tanks, i), feed_ahead(machine, now, tanks, i))
  changes_are_mild(machine, now, machine.vessels[i], own, upstream)
  prove upstream.is_up_to(2e21)
  first = guess(machine, now, tanks, i)
  second = change(machine, now, machine.vessels[i], own, upstream)
  prove second.ammonia <= 1e22 and second.nitrate <= 1e22
  adding_is_sound(tanks[i].level.ammonia, tanks[i].carry.ammonia, first.ammonia, second.ammonia)
  adding_is_sound(tanks[i].level.nitrate, tanks[i].carry.nitrate, first.nitrate, second.nitrate)
}

proof fn steps_are_safe(machine: Machine, now: Setting, tanks: [Stock]) {
  require now.is_gentle(machine), are_sound(tanks), are_far_from_overflow(tanks)

  claim are_sound(stepped(machine, now, tanks))

  if tanks.size == machine.vessels.size {
    prove every i in 0..tanks.size { are_sound([corrected(machine, now, tanks, i)]) } by {
      corrections_are_safe(machine, now, tanks, i)
    }
  }
}

proof fn stays_sound(machine: Machine, day: [Setting], tanks: [Stock], minutes: Int, steps: Int) {
  require are_sound(tanks),
    stays_finite(machine, day, tanks),
    every now in day { now.is_gentle(machine) }
  require 0 <= minutes <= day.size, 0 <= steps <= machine.steps_per_minute

  claim are_sound(after(machine, day, tanks, minutes, steps))
  decreases (minutes, steps)

  if steps > 0 and minutes < day.size {
    stays_sound(machine, day, tanks, minutes, steps - 1)
    steps_are_safe(machine, day[minutes], after(machine, day, tanks, minutes, steps - 1))
  } else if minutes > 0 {
    stays_sound(machine, day, tanks, minutes - 1, machine.steps_per_minute)
  }
}
