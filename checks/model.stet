// Solves README.md's equations by Runge-Kutta, in short steps and until nothing moves. The lanes
// and the plain run share a method, so they can agree and both be wrong.
import /src/forecast { AtStart, Forecast }
import /src/limits { Level, Outflow }
import /src/plant { Amount, Inflow, Minute, Plant, Rain, Reaction, minutes_per_day }
import /src/storm { Storm }
import /src/timetable { Timetable }
import /src/window { Window }

// Each tank's ammonia, and then its nitrate.
type State = List<F64>

// What enters the plant in one minute: water in m3 an hour, and nitrogen in grams an hour.
data Load { water: F64 = 0.0, ammonia: F64 = 0.0, nitrate: F64 = 0.0 }

fn Load.add(edit self, flow: F64, ammonia: F64, nitrate: F64) {
  @water += flow
  @ammonia += flow * ammonia
  @nitrate += flow * nitrate
}

pub fn solve(works: Plant, timetable: Timetable) -> Forecast {
  var cycle = List.filled(2 * works.tanks.size, 0.0)
  dry_days = settle(works, timetable, edit cycle)
  storms = works.storms.map(storm => spells(works, storm).map(((start, loads)) => {
    var state = copy cycle, worst = Outflow {}
    for today in loads.chunks(minutes_per_day) {
      worst = worst.worst(day(works, timetable, today, edit state))
    }

    for later in settle(works, timetable, edit state) { worst = worst.worst(later) }
    AtStart { start, outflow: worst }
  }))

  Forecast { dry: dry_days[dry_days.size - 1], storms }
}

// Returns each start that the storm can have, with the loads of some whole days.
fn spells(works: Plant, storm: Storm) -> List<(Minute, List<Load>)> {
  match storm.kind {
    :inflow(inflow, days) => [(0, days_of(inflow, days))]
    :rain(rain, window) => rainy_spells(works, rain, window)
  }
}

fn rainy_spells(works: Plant, rain: Rain, window: Window) -> List<(Minute, List<Load>)> {
  Window { first, last, step: spacing } = window
  var found = List<(Minute, List<Load>)>()
  for time in first..=(if last < first { last + 1440 } else { last }) by spacing {
    var loads = List<Load>()
    for fallen in 0..rain.minutes {
      now = time % 1440 + fallen
      if now >= loads.size { loads += days_of(works.dry, 1) }
      loads[now].add(
        at(rain.flow_m3_per_hour, fallen, rain.minutes),
        at(rain.ammonia_mg_per_l, fallen, rain.minutes),
        at(rain.nitrate_mg_per_l, fallen, rain.minutes),
      )
    }

    found.push((time % 1440, loads))
  }

  found
}

fn days_of(inflow: Inflow, days: Int) -> List<Load> {
  List.filled_by(days * minutes_per_day, time => {
    var load = Load {}
    load.add(
      at(inflow.flow_m3_per_hour, time % 1440, 1440),
      at(inflow.ammonia_mg_per_l, time % 1440, 1440),
      at(inflow.nitrate_mg_per_l, time % 1440, 1440),
    )

    load
  })
}

fn settle(works: Plant, timetable: Timetable, edit state: State) -> List<Outflow> {
  var days = List<Outflow>()
  loop {
    before = copy state
    days.push(day(works, timetable, days_of(works.dry, 1), edit state))
    if moved(state, before, -1.0).all(change => change.abs() < 1e-6) { return days }
  }
}

fn day(works: Plant, timetable: Timetable, today: [Load], edit state: State) -> Outflow {
  var peaks = [0.0; 3], loads = [0.0; 3], water = 0.0
  for minute, load in today {
    flow = load.water
    has_air = timetable.is_on(minute)
    steps = steps_in_minute(works, flow)
    for _ in 0..steps {
      hours = 1.0 / 60.0 / F64(steps)
      before = outflow_of(state)
      state = step(state, hours, levels => slope(works, load, has_air, levels))
      for i, level in outflow_of(state) {
        peaks[i] = max(peaks[i], level)
        loads[i] += flow * hours * (before[i] + level) / 2.0
      }

      water += flow * hours
    }
  }

  Outflow {
    ammonia: Level { peak: peaks[0], mean: loads[0] / water },
    nitrate: Level { peak: peaks[1], mean: loads[1] / water },
    total_nitrogen: Level { peak: peaks[2], mean: loads[2] / water },
  }
}

// A step takes at most a hundredth of any level.
fn steps_in_minute(works: Plant, flow: F64) -> Int {
  per_hour = works.tanks.sum(tank => (flow + works.recycle_m3_per_hour) / tank.volume_m3)
    + [works.nitrification, works.denitrification].sum(
      reaction => reaction.mg_per_l_per_hour / reaction.half_saturation_mg_per_l
    )
  2 + ((100.0 * per_hour / 60.0).to_int() else panic("a plant's numbers have ranges"))
}

fn outflow_of(state: State) -> [F64; 3] {
  (ammonia, nitrate) = (state[state.size - 2], state[state.size - 1])
  [ammonia, nitrate, ammonia + nitrate]
}

fn step(state: State, hours: F64, slope_at: fn(State) -> State) -> State {
  a = slope_at(state)
  b = slope_at(moved(state, a, hours / 2.0))
  c = slope_at(moved(state, b, hours / 2.0))
  d = slope_at(moved(state, c, hours))
  List.filled_by(state.size, i => state[i] + hours * (a[i] + 2.0 * (b[i] + c[i]) + d[i]) / 6.0)
}

fn moved(state: State, direction: State, distance: F64) -> State {
  List.filled_by(state.size, i => state[i] + distance * direction[i])
}

// Returns how fast each level changes, in mg/L an hour.
fn slope(works: Plant, load: Load, has_air: Bool, state: State) -> State {
  (fresh, recycle) = (load.water, works.recycle_m3_per_hour)
  last = outflow_of(state)
  var ammonia_in = load.ammonia + recycle * last[0]
  var nitrate_in = load.nitrate + recycle * last[1]
  var rates = List.filled(state.size, 0.0)
  for i, tank in works.tanks {
    (ammonia, nitrate) = (state[2 * i], state[2 * i + 1])
    (ammonia_out, nitrate_out) = ((fresh + recycle) * ammonia, (fresh + recycle) * nitrate)
    is_aerobic = has_air and tank.aerated
    made = if is_aerobic { monod(works.nitrification, ammonia) } else { 0.0 }
    removed = if is_aerobic { 0.0 } else { monod(works.denitrification, nitrate) }
    rates[2 * i] = (ammonia_in - ammonia_out) / tank.volume_m3 - made
    rates[2 * i + 1] = (nitrate_in - nitrate_out) / tank.volume_m3 + made - removed
    (ammonia_in, nitrate_in) = (ammonia_out, nitrate_out)
  }

  rates
}

fn monod(reaction: Reaction, level: F64) -> F64 {
  reaction.mg_per_l_per_hour * level / (reaction.half_saturation_mg_per_l + level)
}

fn at(parts: [Amount], minute: Int, minutes: Int) -> F64 { parts[minute / (minutes / parts.size)] }
