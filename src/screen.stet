// A short look at a timetable, which finds levels that its full run would at least reach. It starts
// from a similar timetable's tanks, and then tries just the storm days that are likely to matter.
// Poor choices of either make its levels lower, and never wrong (see bounds.stet).
import ./bounds { Bounds, Gap, lowered }
import ./kernel { Batch, Contents }
import ./lanes { Leg, Simulator }
import ./limits { Outflow }
import ./machine { dry }
import ./timetable { Timetable }

pub data Hints {
  tanks: List<Contents>,  // where to start, at midnight on a dry day
  days: List<Int>,        // how many days of each weather to try
}

// Starts from clean tanks, and tries the whole of each storm and as long as its water stays.
pub fn Hints.new(simulator: Simulator) -> Hints {
  stay = simulator.pace.residence_days.to_int_clamped(0, Int.max_value() - 1) + 1
  Hints {
    tanks: simulator.clean_tanks(),
    days: simulator.storm_days.map(days => days.saturating_add(stay)),
  }
}

pub type Screen {
  legs: List<Leg>,
  most_air: Timetable?,
  pub readonly hints: Hints,  // After the dry days, its tanks are this timetable's own.
  pub readonly levels: Outflow = Outflow {},
}

// With `most_air`, the levels hold for every timetable from the one that's loaded up to that one.
pub fn Screen.new(take hints: Hints, take most_air: Timetable? = none) -> Screen {
  Screen { legs: [Leg { weather: dry, tanks: hints.tanks }], most_air, hints }
}

pub fn Screen.is_done(self) -> Bool { @legs.is_empty() }

pub fn Screen.load(edit self, simulator: Simulator, timetable: Timetable, edit batch: Batch) {
  for edit leg in @legs {
    if leg.load(simulator, timetable, edit batch) is some(lane) and @most_air is some(most) {
      batch.add_doubt(lane, timetable, most)
    }
  }
}

// Takes in the day that the batch has run.
pub fn Screen.collect(edit self, simulator: Simulator, bounds: Bounds, batch: Batch) {
  for i in reverse 0..@legs.size {
    edit leg = @legs[i]
    lane = leg.lane else continue
    if leg.weather == dry {
      floor = bounds.floor(leg.tanks, batch, lane, has_doubt: @most_air is not none)
      _ = leg.unload(batch, lane)
      @levels = @levels.worst(floor.dry_day)
      if leg.days >= @hints.days[dry] {
        @hints.tanks = @legs.remove(i).tanks
        @start_storms(floor.spare)
      }
    } else {
      // A full run always has the first dry day after a storm, but may end before the others.
      gap = if leg.dry_days(simulator) > 0 { bounds.unsettled() } else { Gap {} }
      @levels = @levels.worst(bounds.at_least(leg.unload(batch, lane), gap))
      if leg.days >= @hints.days[leg.weather] { _ = @legs.remove(i) }
    }
  }
}

fn Screen.start_storms(edit self, spare: Gap) {
  for weather, days in @hints.days {
    if weather != dry and days > 0 {
      @legs.push(Leg { weather, tanks: lowered(@hints.tanks, spare) })
    }
  }
}
