// A plant in 32-bit floats, with everything worked out that doesn't depend on the timetable.
import ./feed { Day, Feed, day_of }
import ./pace { Pace }
import ./plant { Plant, Reaction, minutes_per_day }

// Says which inflow a day has: the dry one, and then each arrival's own.
pub type DayKind = Size

// The lanes' number for a weather: dry days, and then each arrival. `Simulator.run` gives its
// results by storm and start, so that nothing outside the lanes depends on this order.
pub type Weather = Size

// This is the first of both.
pub const dry: Size = 0

// What enters the first tank during one minute. Its level is `feed + recycled × the last tank's`.
// `weight` is the minute's share of the day's outflow.
pub data Intake { flow: F32, recycled: F32, ammonia_feed: F32, nitrate_feed: F32, weight: F32 }
  where 0.0 <= recycled <= 1.0 and 0.0 <= ammonia_feed <= 1e10 and 0.0 <= nitrate_feed <= 1e10

// `turnover` is the share of the tank that one step replaces, for each m3 an hour of flow.
pub data Vessel { turnover: F32, is_aerated: Bool } where 0.0 <= turnover <= 1e6

// A reaction's full rate here is for one step, which can't use up more than a fifth of a level.
pub data Kinetics { rate: F32, half_saturation: F32 }
  where 1e-7 <= half_saturation <= 1e10 and 0.0 <= rate <= 0.2 * half_saturation

pub type Steps = Int where it >= 1

pub data Machine {
  vessels: List<Vessel>,
  nitrification: Kinetics,
  denitrification: Kinetics,
  steps_per_minute: Steps,
  periods: Size,                // The day has this many equal parts, and no inflow changes in one.
  intakes: List<List<Intake>>,  // for each kind of day, and then each period
} where periods > 0 and minutes_per_day % periods == 0 and is_gentle(intakes, vessels)

// No step replaces more than a fifth of a tank. The pace allows a sixth, which leaves room to
// round.
pub fn is_gentle(intakes: [List<Intake>], vessels: [Vessel]) -> Bool {
  intakes.all(
    day => day.all(intake => vessels.all(vessel => 0.0 <= intake.flow * vessel.turnover <= 0.2))
  )
}

pub fn Machine.new(works: Plant, pace: Pace) -> Machine {
  hours = pace.step_hours()
  var period_minutes = minutes_per_day, days = List<List<Intake>>()
  each_kind_of_day(works, day => period_minutes = period_minutes.gcd(steady_minutes(day)))
  each_kind_of_day(works, day => days.push(intakes(day, works.recycle_m3_per_hour, period_minutes)))

  Machine {
    vessels: works.tanks.map(tank => Vessel {
      turnover: F32(hours / tank.volume_m3),
      is_aerated: tank.aerated,
    }),
    nitrification: kinetics(works.nitrification, hours),
    denitrification: kinetics(works.denitrification, hours),
    steps_per_minute: pace.steps_per_minute,
    periods: minutes_per_day / period_minutes,
    intakes: days,
  }
}

// A long rain with many starts has thousands of these, so they aren't all held at once.
fn each_kind_of_day(works: Plant, visit: fn(Day)) {
  dry_day = day_of(works.dry)
  visit(dry_day)
  for storm in works.storms {
    for arrival in storm.arrivals() {
      for day in 0..arrival.kinds() { visit(arrival.day(dry_day, day)) }
    }
  }
}

// Returns the length of the longest equal parts of the day in which its feed doesn't change.
fn steady_minutes(day: Day) -> Int {
  var length = minutes_per_day
  for minute in 1..minutes_per_day {
    if day[minute] != day[minute - 1] { length = length.gcd(minute) }
  }

  length
}

fn kinetics(reaction: Reaction, hours: F64) -> Kinetics {
  Kinetics {
    rate: F32(reaction.mg_per_l_per_hour * hours),
    half_saturation: F32(reaction.half_saturation_mg_per_l),
  }
}

fn intakes(day: Day, recycle: F64, period_minutes: Int) -> List<Intake> {
  mean_flow = day.sum(feed => feed.flow) / F64(minutes_per_day)
  List.filled_by(minutes_per_day / period_minutes, period => {
    Feed { flow: fresh, ammonia, nitrate } = day[period * period_minutes]
    fresh_share = if fresh > 0.0 { fresh / (fresh + recycle) } else { 0.0 }
    Intake {
      flow: F32(fresh + recycle),
      recycled: F32(1.0 - fresh_share),
      ammonia_feed: F32(fresh_share * ammonia),
      nitrate_feed: F32(fresh_share * nitrate),
      weight: F32(fresh / mean_flow / F64(minutes_per_day)),
    }
  })
}
