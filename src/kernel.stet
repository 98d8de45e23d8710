// The vector code, which takes every lane through one day. Nearly all of the time is spent here.
// Each lane has its own timetable, weather and water, and doesn't depend on what's in the others.
part proofs/kernel

import cpu/simd512
import ./limits { Level, Outflow }
import ./machine { DayKind, Kinetics, Machine, Vessel }
import ./plant { minutes_per_day }
import ./scalar { Pair, Setting, Stock, after, are_sound, never_goes_negative, stepped }
import ./timetable { Timetable }

// A row is one AVX-512 vector, or two of AVX2's. Longer rows spill registers, and were slower.
pub const lane_count = 16

pub type Lane = Int where 0 <= it < lane_count

// What one tank holds, in one lane. A carry is what rounding has dropped so far. A slow plant
// changes by so little in a step that 32 bits would otherwise stall short of its cycle.
pub data Contents {
  ammonia: F32 = 0.0,
  nitrate: F32 = 0.0,
  ammonia_carry: F32 = 0.0,
  nitrate_carry: F32 = 0.0,
}
  where ammonia >= 0.0
    and F64(ammonia_carry).abs() <= 1e-5 * F64(ammonia)
    and nitrate >= 0.0
    and F64(nitrate_carry).abs() <= 1e-5 * F64(nitrate)

type Row = [F32; lane_count]

// The concentrations in one tank, or changes to them, in every lane.
data Water { ammonia: Row, nitrate: Row }

const zeros: Row = [0.0; lane_count]
const clean = Water { ammonia: zeros, nitrate: zeros }

// This much is added to every tank at each step. It's too little to show, but it keeps a level that
// dies away from becoming a subnormal number, which many processors are very slow at.
const seepage = Water { ammonia: [1e-20; lane_count], nitrate: [1e-20; lane_count] }

// A sum in 32 bits can lose a rounding for each term, so none takes in more steps than this.
pub const steps_per_sum = 128

// The outflow over one day. The extras are the rest of each mean, if a minute needs several sums.
data Totals {
  peak: Water = clean,
  total_peak: Row = zeros,
  mean: Water = clean,
  extra_ammonia: [F64; lane_count] = [0.0; lane_count],
  extra_nitrate: [F64; lane_count] = [0.0; lane_count],
}

// The lanes that have one kind of day, as a bit for each.
data Region { kind: DayKind, lanes: u16 }

// What the lanes are given during the day.
type Orders {
  regions: List<Region>,
  switches: [u32; minutes_per_day],  // Bit k flips lane k's air, and bit 16 + k its doubt.
  has_doubt: Bool = false,
}
  claim @has_doubt or every bits in @switches { bits < 65536 }

fn Orders.flip(edit self, timetable: Timetable, bit: u32) {
  proved require @has_doubt or bit < 65536

  for run in timetable.runs {
    @switches[run.start] ^= bit
    @switches[run.end() % minutes_per_day] ^= bit
    if run.end() >= minutes_per_day { @switches[0] ^= bit }
  }
}

// The work for one day: load some lanes, run them, and read their results before the next `clear`.
pub type Batch {
  orders: Orders,
  water: List<Water>,
  carry: List<Water>,
  totals: Totals = Totals {},
  used: Size = 0,
}

pub fn Batch.new(machine: Machine) -> Batch {
  Batch {
    orders: Orders { regions: [], switches: [0; minutes_per_day] },
    water: List.filled(machine.vessels.size, clean),
    carry: List.filled(machine.vessels.size, clean),
  }
}

pub fn Batch.clear(edit self) {
  @orders.regions.clear()
  @orders.switches.fill(0)
  @orders.has_doubt = false
  @used = 0
}

pub fn Batch.is_empty(self) -> Bool { @used == 0 }
pub fn Batch.is_full(self) -> Bool { @used == lane_count }

pub fn Batch.load(edit self, timetable: Timetable, kind: DayKind, tanks: [Contents]) -> Lane {
  require not @is_full(), tanks.size == @water.size, tanks.size == @carry.size

  // The lane starts from these tanks, and no other lane's are touched.
  claim result == old @used and @used == result + 1 and are_sound(@lane(result))
  claim every i, tank in tanks { identical(@lane(result)[i], tank.stock()) }
  claim every k in 0..lane_count { k == result or identical(@lane(k), (old self).lane(k)) }

  k: Lane = @used
  bit = u16(1) << k
  @used += 1
  @orders.flip(timetable, bit)
  if edit @orders.regions.first_where(region => region.kind == kind) is some(region) {
    region.lanes |= bit
  } else {
    @orders.regions.push(Region { kind, lanes: bit })
  }

  for i, tank in tanks {
    invariant every j in 0..tanks.size {
      every other in 0..lane_count {
        identical(
          tank_of(@water[j], @carry[j], other),
          if other == k and j < i {
            tanks[j].stock()
          } else {
            tank_of((old @water)[j], (old @carry)[j], other)
          },
        )
      }
    }

    @water[i].ammonia[k] = tank.ammonia
    @water[i].nitrate[k] = tank.nitrate
    @carry[i].ammonia[k] = tank.ammonia_carry
    @carry[i].nitrate[k] = tank.nitrate_carry
  }

  k
}

// Has the lane stand for every timetable whose air includes `least`'s, which it was loaded with,
// and is within `most`'s. In the minutes that are in doubt, it loses both ammonia and nitrate and
// gains no nitrate, so none of those timetables can have cleaner tanks.
pub fn Batch.add_doubt(edit self, k: Lane, least: Timetable, most: Timetable) {
  @orders.has_doubt = true
  @orders.flip(least, u32(1) << (lane_count + k))
  @orders.flip(most, u32(1) << (lane_count + k))
}

pub fn Batch.contents(self, k: Lane, tank: Size) -> Contents {
  Contents {
    ammonia: @water[tank].ammonia[k],
    nitrate: @water[tank].nitrate[k],
    ammonia_carry: @carry[tank].ammonia[k],
    nitrate_carry: @carry[tank].nitrate[k],
  }
}

pub fn Batch.outflow(self, k: Lane) -> Outflow {
  Totals { peak, total_peak, mean, extra_ammonia, extra_nitrate } = @totals
  (ammonia, nitrate) = (extra_ammonia[k], extra_nitrate[k])
  Outflow {
    ammonia: Level { peak: peak.ammonia[k], mean: ammonia + mean.ammonia[k] },
    nitrate: Level { peak: peak.nitrate[k], mean: nitrate + mean.nitrate[k] },
    total_nitrogen: Level {
      peak: total_peak[k],
      mean: ammonia + nitrate + F64(mean.ammonia[k] + mean.nitrate[k]),
    },
  }
}

// A few tanks can stay in registers, so each of those counts has its own copy of the code.
pub fn Batch.run_day(edit self, machine: Machine) {
  require 0 < machine.vessels.size
    and @water.size == machine.vessels.size
    and @carry.size == machine.vessels.size

  // Each lane does just what scalar.stet says, so none of its tanks goes negative at any step.
  claim @is_empty() or (@has_run(old self, machine) and (old self).stays_sound(machine))

  proof days_are_safe(self, machine)
  if @is_empty() { return }
  if @orders.has_doubt { return run_any(machine, edit self) }
  match machine.vessels.size {
    1 => run_few<1>(machine, edit self)
    2 => run_few<2>(machine, edit self)
    3 => run_few<3>(machine, edit self)
    4 => run_few<4>(machine, edit self)
    5 => run_few<5>(machine, edit self)
    6 => run_few<6>(machine, edit self)
    7 => run_few<7>(machine, edit self)
    8 => run_few<8>(machine, edit self)
    else => run_any(machine, edit self)
  }
}

simd fn run_any(machine: Machine, edit batch: Batch) {
  proved require batch.fits(machine)
  claim batch.has_run(old batch, machine)

  simd512.enable()
  var tanks = AnyTanks {
    water: replace(edit batch.water, []),
    carry: replace(edit batch.carry, []),
    guess: List.filled(machine.vessels.size, clean),
  }

  batch.totals = batch.orders.follow(machine, edit tanks)
  (batch.water, batch.carry) = (tanks.water, tanks.carry)
}

simd fn run_few<n>(machine: Machine, edit batch: Batch) {
  proved require batch.fits(machine) and n == machine.vessels.size and not batch.orders.has_doubt
  claim batch.has_run(old batch, machine)

  simd512.enable()
  var tanks = FewTanks<n> { water: [clean; n], carry: [clean; n], vessels: [machine.vessels[0]; n] }

  for i in 0..n {
    (tanks.water[i], tanks.carry[i]) = (batch.water[i], batch.carry[i])
    tanks.vessels[i] = machine.vessels[i]
  }

  prove every k in 0..lane_count { identical(tanks.lane(k), (old batch).lane(k)) }

  batch.totals = batch.orders.follow(machine, edit tanks)
  for i in 0..n {
    (batch.water[i], batch.carry[i]) = (tanks.water[i], tanks.carry[i])
  }
}

// Every lane's tanks, while a day is being run.
trait Tanks {
  spec lane(self, k: Lane) -> [Stock]
  spec fits(self, machine: Machine, has_doubt: Bool) -> Bool

  // Moves the tanks on, and returns the outflow before and after.
  step(edit self, machine: Machine, now: Conditions, has_doubt: ProofOnly<Bool>) -> (Water, Water)
    proved require @fits(machine, has_doubt) and now.fits(machine) and (has_doubt or now.doubt == 0)
    claim @fits(machine, has_doubt)
    claim every k in 0..lane_count {
      identical(@lane(k), stepped(machine, now.lane(k), (old self).lane(k)))
    }
}

data AnyTanks { water: List<Water>, carry: List<Water>, guess: List<Water> }

AnyTanks is Tanks {
  spec fn lane(self, k: Lane) -> [Stock] { lane_of(@water, @carry, k) }

  spec fn fits(self, machine: Machine, _has_doubt: Bool) -> Bool {
    machine.vessels.size > 0 and machine.vessels.size == @water.size == @carry.size == @guess.size
  }

  // Heun's method: guess each tank's change, and then correct it from where the guess leads.
  inline fn step(
    edit self,
    machine: Machine,
    now: Conditions,
    _has_doubt: ProofOnly<Bool>,
  ) -> (Water, Water) {
    spec start = Start { machine, now, water: @water, carry: @carry }
    last = @water.size - 1
    before = copy @water[last]
    var upstream = now.mix(before)
    for i, vessel in machine.vessels {
      invariant start.has_guessed(@guess, upstream, i)

      @guess[i] = now.least_change(vessel, @water[i], upstream, proof_only(machine))
      upstream = @water[i]
    }

    upstream = now.mix(before.plus(@guess[last]))
    for i, vessel in machine.vessels {
      invariant start.has_corrected(@water, @carry, upstream, i)

      ahead = @water[i].plus(@guess[i])
      advance(
        edit @water[i],
        edit @carry[i],
        now.least_change(vessel, ahead, upstream, proof_only(machine)).plus(@guess[i]),
      )
      upstream = ahead
    }

    proof has_stepped(start, @water, @carry, upstream)
    (before, @water[last])
  }
}

// This is AnyTanks on arrays, with no doubt. Sharing its step through slices would put them back in
// memory. The vessels are kept whole, since making one at each step would run its guard each time.
data FewTanks<n> { water: [Water; n], carry: [Water; n], vessels: [Vessel; n] }

FewTanks<n> is Tanks {
  spec fn lane(self, k: Lane) -> [Stock] { lane_of(@water[..], @carry[..], k) }

  spec fn fits(self, machine: Machine, has_doubt: Bool) -> Bool {
    0 < n == machine.vessels.size
      and not has_doubt
      and every i, vessel in machine.vessels { identical(vessel, @vessels[i]) }
  }

  inline fn step(
    edit self,
    machine: Machine,
    now: Conditions,
    _has_doubt: ProofOnly<Bool>,
  ) -> (Water, Water) {
    spec start = Start { machine, now, water: @water[..], carry: @carry[..] }
    before = @water[n - 1]
    var guess = [clean; n], upstream = now.mix(before)
    for i in 0..n {
      invariant start.has_guessed(guess[..], upstream, i)

      vessel = @vessels[i]
      guess[i] = now.change(vessel, @water[i], upstream, proof_only(machine))
      upstream = @water[i]
    }

    upstream = now.mix(before.plus(guess[n - 1]))
    for i in 0..n {
      invariant start.has_corrected(@water[..], @carry[..], upstream, i)

      vessel = @vessels[i]
      ahead = @water[i].plus(guess[i])
      advance(
        edit @water[i],
        edit @carry[i],
        now.change(vessel, ahead, upstream, proof_only(machine)).plus(guess[i]),
      )
      upstream = ahead
    }

    proof has_stepped(start, @water[..], @carry[..], upstream)
    (before, @water[n - 1])
  }
}

// Each minute's outflow is added up by itself, in parts if it's long, so that the sum stays
// accurate. Minutes and steps share one loop, since a loop for each moved many rows in and out of
// registers.
inline fn Orders.follow<T: Tanks>(self, machine: Machine, edit tanks: T) -> Totals {
  proved require tanks.fits(machine, @has_doubt)
  claim tanks.fits(machine, @has_doubt)
  claim every k in 0..lane_count {
    identical(tanks.lane(k), after(machine, @day(machine, k), (old tanks).lane(k), 1440, 0))
  }

  var totals = Totals {}, bits: u32 = 0
  length = minutes_per_day / machine.periods
  for period in 0..machine.periods {
    invariant tanks.fits(machine, @has_doubt) and bits == flips(@switches[..], period * length)
    invariant every k in 0..lane_count {
      identical(
        tanks.lane(k),
        after(machine, @day(machine, k), (old tanks).lane(k), period * length, 0),
      )
    }

    inlet = @inlet(machine, period)
    switches = @switches.chunk(period, length)
    var minute = 0, steps = 0, sum = clean
    bits ^= switches[0]
    loop {
      invariant 0 <= minute < length and 0 <= steps < machine.steps_per_minute
      invariant tanks.fits(machine, @has_doubt)
        and bits == flips(@switches[..], period * length + minute + 1)
      invariant every k in 0..lane_count {
        identical(
          tanks.lane(k),
          after(machine, @day(machine, k), (old tanks).lane(k), period * length + minute, steps),
        )
      }

      now = Conditions(machine, inlet, bits)
      proof is_on_schedule(self, machine, now, period, minute)
      (before, latest) = tanks.step(machine, now, proof_only(@has_doubt))
      sum = sum.plus(before.plus(latest))
      totals.note_peaks(latest)
      steps += 1
      if steps == machine.steps_per_minute {
        totals.mean = sum.times_plus(inlet.weight, totals.mean)
        (minute, steps, sum) = (minute + 1, 0, clean)
        if minute >= switches.size { break }
        bits ^= switches[minute]
      } else if steps % steps_per_sum == 0 {
        totals.add_extra(sum, inlet.weight)
        sum = clean
      }
    }
  }

  totals
}

// The intake of each lane. `weight` is for the sum of the levels before and after each step.
data Inlet { flow: Row, recycled: Row, feed: Water, weight: Row }

// A lane that isn't loaded has no flow.
inline fn Orders.inlet(self, machine: Machine, period: Size) -> Inlet {
  claim every k in 0..lane_count {
    identical(result.lane(k), intake_of(@regions, machine, period, k))
  }

  var flow = zeros, recycled = zeros, ammonia = zeros, nitrate = zeros, weight = zeros
  for i, region in @regions {
    invariant every k in 0..lane_count {
      identical(
        Inlet { flow, recycled, feed: Water { ammonia, nitrate }, weight }.lane(k),
        intake_of(@regions[..i], machine, period, k),
      )
    }

    intake = machine.intakes[region.kind][period]
    flow = choose(region.lanes, splat(intake.flow), flow)
    recycled = choose(region.lanes, splat(intake.recycled), recycled)
    ammonia = choose(region.lanes, splat(intake.ammonia_feed), ammonia)
    nitrate = choose(region.lanes, splat(intake.nitrate_feed), nitrate)
    weight = choose(region.lanes, splat(intake.weight), weight)
  }

  half_step = 0.5 / F32(machine.steps_per_minute)
  Inlet { flow, recycled, feed: Water { ammonia, nitrate }, weight: scaled(weight, half_step) }
}

// What the lanes are given during one minute. Only one reaction runs in an aerated tank's lane at a
// time, so the two share a division: `half_saturation` and `rates` are for whichever it is.
data Conditions {
  inlet: Inlet,
  air: u16,
  doubt: u16,
  half_saturation: Row,
  rates: Water,
  rest_half_saturation: Row,
  rest_rate: Row,
  nitrification: Kinetics,
}

inline fn Conditions.new(machine: Machine, inlet: Inlet, bits: u32) -> Conditions {
  claim result.fits(machine) and identical(result.inlet, inlet)
  claim result.air == bits % 65536 and result.doubt == bits / 65536

  (air, doubt) = (u16.wrap(bits), u16(bits >> lane_count))
  Kinetics { rate: air_rate, half_saturation: air_half } = machine.nitrification
  Kinetics { rate: rest_rate, half_saturation: rest_half } = machine.denitrification
  Conditions {
    inlet,
    air,
    doubt,
    half_saturation: choose(air, splat(air_half), splat(rest_half)),
    rates: Water {
      ammonia: choose(air, splat(-air_rate), zeros),
      nitrate: choose(air, splat(air_rate), splat(-rest_rate)),
    },
    rest_half_saturation: splat(rest_half),
    rest_rate: splat(-rest_rate),
    nitrification: machine.nitrification,
  }
}

inline fn Conditions.mix(self, last: Water) -> Water {
  claim every k in 0..lane_count { identical(result.lane(k), @lane(k).mix(last.lane(k))) }

  last.times_plus(@inlet.recycled, @inlet.feed)
}

// Returns how one Euler step changes a tank. The division is slowest, so it's started first.
inline fn Conditions.change(
  self,
  vessel: Vessel,
  water: Water,
  upstream: Water,
  machine: ProofOnly<Machine>,
) -> Water {
  proved require @fits(machine)
  claim every k in 0..lane_count {
    identical(
      result.lane(k),
      scalar.change(
        machine,
        Setting { ..@lane(k), has_doubt: false },
        vessel,
        water.lane(k),
        upstream.lane(k),
      ),
    )
  }

  var food = water.nitrate, half = @rest_half_saturation
  if vessel.is_aerated {
    (food, half) = (choose(@air, water.ammonia, water.nitrate), @half_saturation)
  }

  speed = saturation(food, half)
  share = scaled(@inlet.flow, vessel.turnover)
  var Water { ammonia, nitrate } = upstream.minus(water).times_plus(share, seepage)
  if vessel.is_aerated {
    ammonia = times_plus(speed, @rates.ammonia, ammonia)
    nitrate = times_plus(speed, @rates.nitrate, nitrate)
  } else {
    nitrate = times_plus(speed, @rest_rate, nitrate)
  }

  Water { ammonia, nitrate }
}

// The same, with the ammonia that air would have taken from the lanes that are in doubt.
inline fn Conditions.least_change(
  self,
  vessel: Vessel,
  water: Water,
  upstream: Water,
  machine: ProofOnly<Machine>,
) -> Water {
  proved require @fits(machine)
  claim every k in 0..lane_count {
    identical(
      result.lane(k),
      scalar.change(machine, @lane(k), vessel, water.lane(k), upstream.lane(k)),
    )
  }

  var Water { ammonia, nitrate } = @change(vessel, water, upstream, machine)
  if @doubt != 0 and vessel.is_aerated {
    speed = saturation(water.ammonia, splat(@nitrification.half_saturation))
    ammonia = choose(@doubt, times_plus(speed, splat(-@nitrification.rate), ammonia), ammonia)
  }

  Water { ammonia, nitrate }
}

inline fn saturation(food: Row, half: Row) -> Row { zip(food, half, (x, y) => x / (x + y)) }

// Adds the average of the step's two changes, by Kahan's compensated sum.
inline fn advance(edit water: Water, edit carry: Water, both_guesses: Water) {
  claim every k in 0..lane_count {
    identical(
      tank_of(water, carry, k),
      tank_of(old water, old carry, k).advanced(both_guesses.lane(k)),
    )
  }

  change = both_guesses.times_plus(splat(0.5), carry)
  next = water.plus(change)
  carry = change.minus(next.minus(water))
  water = next
}

inline fn Totals.note_peaks(edit self, outflow: Water) {
  @peak = @peak.zip(outflow, larger)
  @total_peak = zip(@total_peak, zip(outflow.ammonia, outflow.nitrate, (x, y) => x + y), larger)
}

inline fn Totals.add_extra(edit self, sum: Water, weight: Row) {
  for k in 0..lane_count {
    @extra_ammonia[k] += F64(sum.ammonia[k]) * weight[k]
    @extra_nitrate[k] += F64(sum.nitrate[k]) * weight[k]
  }
}

inline fn Water.plus(self, other: Water) -> Water {
  claim every k in 0..lane_count { identical(result.lane(k), @lane(k).plus(other.lane(k))) }

  @zip(other, (x, y) => x + y)
}

inline fn Water.minus(self, other: Water) -> Water { @zip(other, (x, y) => x - y) }

inline fn Water.times_plus(self, factor: Row, other: Water) -> Water {
  Water {
    ammonia: times_plus(@ammonia, factor, other.ammonia),
    nitrate: times_plus(@nitrate, factor, other.nitrate),
  }
}

inline fn Water.zip(self, other: Water, f: fn(F32, F32) -> F32) -> Water {
  Water { ammonia: zip(@ammonia, other.ammonia, f), nitrate: zip(@nitrate, other.nitrate, f) }
}

inline fn splat(x: F32) -> Row { [x; lane_count] }
inline fn scaled(row: Row, factor: F32) -> Row { zip(row, splat(factor), (x, y) => x * y) }

inline fn times_plus(a: Row, b: Row, c: Row) -> Row {
  claim every k in 0..lane_count { identical(result[k], a[k].mul_add(b[k], c[k])) }

  var out = zeros
  for k in 0..lane_count { out[k] = a[k].mul_add(b[k], c[k]) }
  out
}

// Takes `a` in the lanes whose bits are set, and `b` in the others.
inline fn choose(lanes: u16, a: Row, b: Row) -> Row {
  claim every k in 0..lane_count {
    identical(result[k], if has_bit(lanes, k) { a[k] } else { b[k] })
  }

  var out = zeros
  for k in 0..lane_count {
    out[k] = if (lanes & (u16(1) << k)) != 0 { a[k] } else { b[k] }
  }

  out
}

inline fn zip(a: Row, b: Row, f: fn(F32, F32) -> F32) -> Row {
  claim every k in 0..lane_count { identical(result[k], f(a[k], b[k])) }

  var out = zeros
  for k in 0..lane_count { out[k] = f(a[k], b[k]) }
  out
}

inline fn larger(a: F32, b: F32) -> F32 {
  if a > b { a } else { b }
}
