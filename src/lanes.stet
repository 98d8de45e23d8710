// The fast run: a timetable in each SIMD lane, in 32-bit floats. It follows plain.stet's model. A
// run takes a lane for a day at a time, so no lane waits for a timetable that's slower to settle.
import ./forecast { AtStart, Forecast }
import ./kernel { Batch, Contents, Lane }
import ./limits { Outflow }
import ./machine { DayKind, Machine, Weather, dry }
import ./pace { Fineness, Pace }
import ./plant { Minute, Plant }
import ./settling { Settling, lane_margin }
import ./timetable { Timetable }

// The days that a weather has before the dry ones come. Their kinds go up from `first`, and start
// again after that many `kinds`.
pub data Course { days: Int, first: DayKind, kinds: Size }

fn Course.kind_on(self, day: Int) -> DayKind {
  if day < @days { @first + day % @kinds } else { dry }
}

pub data Simulator {
  pace: Pace,
  machine: Machine,
  courses: List<Course>,                  // for each weather
  storms: List<List<(Minute, Weather)>>,  // each storm's starts, and which weather each one is
}

pub fn Simulator.new(works: Plant, fineness: Fineness = 1) -> Simulator {
  pace = Pace(works, fineness)
  var courses: List<Course> = [Course { days: 0, first: dry, kinds: 1 }]
  var storms = List<List<(Minute, Weather)>>()
  for storm in works.storms {
    var starts = List<(Minute, Weather)>()
    for arrival in storm.arrivals() {
      starts.push((arrival.start, courses.size))
      Course { first, kinds, .. } = courses[courses.size - 1]
      courses.push(Course { days: arrival.days(), first: first + kinds, kinds: arrival.kinds() })
    }

    storms.push(starts)
  }

  Simulator { pace, machine: Machine(works, pace), courses, storms }
}

pub fn Simulator.clean_tanks(self) -> List<Contents> {
  List.filled(@machine.vessels.size, Contents {})
}

// Gives each timetable a full run.
pub fn Simulator.run(self, timetables: [Timetable]) -> List<Forecast> {
  var runs = List.filled(timetables.size, FullRun(self)), batch = Batch(@machine)
  while not runs.all(run => run.is_done()) {
    batch.clear()
    for k, edit run in runs { run.load(self, timetables[k], edit batch) }
    batch.run_day(@machine)
    for edit run in runs { run.collect(self, batch) }
  }

  runs.map(run => @forecast(run))
}

fn Simulator.forecast(self, run: FullRun) -> Forecast {
  storms = @storms.map(starts => {
    starts.map(((start, weather)) => AtStart { start, outflow: run.outflows[weather] })
  })

  Forecast { dry: run.outflows[dry], storms }
}

// A row of days under one timetable: a storm, if its weather has one, and then dry days.
pub data Leg { weather: Weather, tanks: List<Contents>, days: Int = 0, lane: Lane? = none }

// Takes a lane for the leg's next day, if it has none and one is free.
pub fn Leg.load(edit self, simulator: Simulator, timetable: Timetable, edit batch: Batch) -> Lane? {
  if @lane is not none or batch.is_full() { return none }
  @lane = batch.load(timetable, simulator.courses[@weather].kind_on(@days), @tanks)
  @lane
}

// Takes the tanks back from a lane, and returns the day's outflow.
pub fn Leg.unload(edit self, batch: Batch, lane: Lane) -> Outflow {
  for i, edit tank in @tanks { tank = batch.contents(lane, i) }
  (@days, @lane) = (@days + 1, none)
  batch.outflow(lane)
}

// This is negative until the storm is over.
pub fn Leg.dry_days(self, simulator: Simulator) -> Int { @days - simulator.courses[@weather].days }

// Says whether the dry day that the batch has run can stand for the daily cycle.
fn Leg.has_settled(self, simulator: Simulator, batch: Batch, lane: Lane) -> Bool {
  // A mean has less tolerance than its peak, and nitrate has less than total nitrogen.
  today = batch.outflow(lane)
  ammonia_margin = lane_margin(today.ammonia.mean)
  nitrate_margin = lane_margin(today.nitrate.mean)
  var settling = Settling(simulator.pace)
  for i, before in @tanks {
    after = batch.contents(lane, i)
    settling.note_level(before.ammonia, after.ammonia)
    settling.note_level(before.nitrate, after.nitrate)

    // Ammonia may yet become nitrate.
    (ammonia, nitrate) = drift(before, after)
    settling.note_drift(ammonia, ammonia_margin)
    settling.note_drift(ammonia + nitrate, nitrate_margin)
  }

  settling.is_done(@dry_days(simulator) + 1)
}

// Returns how far the ammonia and the nitrate moved. In a full tank, that may all be in the carry.
fn drift(before: Contents, after: Contents) -> (F64, F64) {
  ammonia = F64(after.ammonia) - before.ammonia + after.ammonia_carry - before.ammonia_carry
  nitrate = F64(after.nitrate) - before.nitrate + after.nitrate_carry - before.nitrate_carry
  (ammonia.abs(), nitrate.abs())
}

// One timetable's dry days from clean tanks until they settle, and then all of its storms at once.
pub type FullRun {
  pub readonly legs: List<Leg>,
  pub readonly outflows: List<Outflow>,  // by weather: the latest dry day's, or the worst so far
}

pub fn FullRun.new(simulator: Simulator) -> FullRun {
  FullRun {
    legs: [Leg { weather: dry, tanks: simulator.clean_tanks() }],
    outflows: List.filled(simulator.courses.size, Outflow {}),
  }
}

pub fn FullRun.is_done(self) -> Bool { @legs.is_empty() }

pub fn FullRun.load(edit self, simulator: Simulator, timetable: Timetable, edit batch: Batch) {
  for edit leg in @legs { _ = leg.load(simulator, timetable, edit batch) }
}

// Stops following the storms that are over, if `is_harmless` says so of their tanks.
pub fn FullRun.cut_short(
  edit self,
  simulator: Simulator,
  is_harmless: fn([Contents], [Outflow]) -> Bool,
) {
  @legs.retain(
    leg => leg.weather == dry
      or leg.dry_days(simulator) < 0
      or not is_harmless(leg.tanks, @outflows)
  )
}

// Takes in the day that the batch has run.
pub fn FullRun.collect(edit self, simulator: Simulator, batch: Batch) {
  for i in reverse 0..@legs.size {
    edit leg = @legs[i]
    lane = leg.lane else continue
    has_settled = leg.dry_days(simulator) >= 0 and leg.has_settled(simulator, batch, lane)
    today = leg.unload(batch, lane)
    @outflows[leg.weather] = if leg.weather == dry {
      today
    } else {
      @outflows[leg.weather].worst(today)
    }

    if has_settled {
      ended = @legs.remove(i)
      if ended.weather == dry {
        for weather in 1..@outflows.size { @legs.push(Leg { weather, tanks: ended.tanks }) }
      }
    }
  }
}
