// The fast run: a timetable in each SIMD lane, in 32-bit floats. It follows plain.stet's model, and
// a lane's result doesn't depend on what's in the other lanes.
import ./kernel { Day, Machine, TankLanes, lane_count }
import ./limits { Outflow }
import ./pace { NeverRepeats, Pace }
import ./plant { Days, Plant, minutes_per_day }
import ./timetable { Timetable }

// A plant, with everything worked out that doesn't depend on the timetable.
pub type Simulator { pace: Pace, machine: Machine, dry: Day, storms: List<StormDays> }

data StormDays { day: Day, count: Days }

pub fn Simulator.new(works: Plant) -> Simulator {
  Simulator {
    pace: Pace(works),
    machine: Machine(works, Pace(works)),
    dry: Day(works.dry, works.recycle_m3_per_hour),
    storms: works.storms.map(storm => StormDays {
      day: Day(storm.inflow, works.recycle_m3_per_hour),
      count: storm.days,
    }),
  }
}

// Returns each timetable's outflow on a dry day, and then in each storm.
pub fn Simulator.run(self, timetables: [Timetable]) -> List<List<Outflow>> {
  require timetables.size <= lane_count

  air = air_masks(timetables)
  var dry_cycle = @machine.clean_tanks()
  var outflows =
    @settle(air, timetables.size, edit dry_cycle).map(lane => List.filled(1, lane.last_day))
  for storm in @storms {
    var tanks = copy dry_cycle, worst = [Outflow {}; lane_count]
    for _ in 0..storm.count {
      totals = @machine.run_day(storm.day, air, edit tanks)
      for k in 0..lane_count { worst[k] = worst[k].worst(totals.outflow(k)) }
    }

    for k, lane in @settle(air, timetables.size, edit tanks) {
      outflows[k].push(worst[k].worst(lane.worst_day))
    }
  }

  outflows
}

data Settling {
  last_day: Outflow = Outflow {},
  worst_day: Outflow = Outflow {},
  is_done: Bool = false,
}

// Runs dry days until each of the first `used` lanes has repeated, and leaves each of those as it
// was at the end of its own last day.
fn Simulator.settle(self, air: [u32], used: Size, edit tanks: List<TankLanes>) -> List<Settling> {
  var lanes = List.filled(used, Settling {}), running = copy tanks, days = 0
  while not lanes.all(lane => lane.is_done) {
    if @pace.is_overdue(days) { fail NeverRepeats {} }
    totals = @machine.run_day(@dry, air, edit running)
    for k, edit lane in lanes {
      if lane.is_done { continue }
      lane.last_day = totals.outflow(k)
      lane.worst_day = lane.worst_day.worst(lane.last_day)
      lane.is_done = is_repeat(@pace, tanks, running, k)
      for i, tank in running { tanks[i].copy_lane(tank, k) }
    }

    days += 1
  }

  lanes
}

fn is_repeat(pace: Pace, before: [TankLanes], after: [TankLanes], k: Size) -> Bool {
  for i, tank in after {
    if not pace.repeats(before[i].water.ammonia[k], tank.water.ammonia[k]) { return false }
    if not pace.repeats(before[i].water.nitrate[k], tank.water.nitrate[k]) { return false }
  }

  true
}

// Returns a mask for each minute, whose bit k says whether timetable k's blower is on.
fn air_masks(timetables: [Timetable]) -> List<u32> {
  // First mark the minutes when a blower switches, and then carry each switch forward.
  var masks = List.filled(minutes_per_day, u32(0))
  for k, timetable in timetables {
    bit = u32(1) << k
    for run in timetable.runs {
      masks[run.start] ^= bit
      masks[run.end() % minutes_per_day] ^= bit
      if run.end() >= minutes_per_day { masks[0] ^= bit }
    }
  }

  for minute in 1..minutes_per_day { masks[minute] ^= masks[minute - 1] }
  masks
}
