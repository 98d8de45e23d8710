// A short look at a timetable, which finds levels that its full run would at least reach. It starts
// from a similar timetable's tanks, and then tries just the storm days that are likely to matter.
// Poor choices of either make its levels lower, and never wrong (see bounds.stet).
import ./bounds { Bounds, Gap, lowered }
import ./kernel { Batch, Contents }
import ./lanes { Leg, Simulator }
import ./limits { Outflow }
import ./machine { dry }
import ./threats { Threat, visits }
import ./timetable { Timetable }

// A leg that's followed for a set number of days.
data Stint { leg: Leg, days: Int }

pub type Screen {
  stints: List<Stint>,
  most_air: Timetable?,
  pub readonly tanks: List<Contents> = [],  // as its dry days left them
  pub readonly levels: Outflow = Outflow {},
}

// With `most_air`, the levels hold for every timetable from the one that's loaded up to that one.
pub fn Screen.new(
  simulator: Simulator,
  take tanks: List<Contents>,
  take most_air: Timetable? = none,
) -> Screen {
  days = (simulator.pace.residence_days.to_int() else panic("a plant's numbers have ranges")) + 1
  Screen { stints: [Stint { leg: Leg { weather: dry, tanks }, days }], most_air }
}

pub fn Screen.is_done(self) -> Bool { @stints.is_empty() }

// Takes one more lane, if it can use one. Its storms go in turn unless this is called again.
pub fn Screen.load(edit self, simulator: Simulator, timetable: Timetable, edit batch: Batch) {
  for edit stint in @stints {
    lane = stint.leg.load(simulator, timetable, edit batch) else continue
    if @most_air is some(most) { batch.add_doubt(lane, timetable, most) }
    return
  }
}

// Takes in the day that the batch has run.
pub fn Screen.collect(
  edit self,
  simulator: Simulator,
  bounds: Bounds,
  likely: [Threat],
  batch: Batch,
) {
  for i in reverse 0..@stints.size {
    days = @stints[i].days
    edit leg = @stints[i].leg
    lane = leg.lane else continue
    if leg.weather == dry {
      floor = bounds.floor(leg.tanks, batch, lane, has_doubt: @most_air is not none)
      today = leg.unload(batch, lane)
      @levels = @levels.worst(floor.dry_day)
      if leg.days < days { continue }
      @tanks = @stints.remove(i).leg.tanks
      for visit in visits(likely, today) {
        start = Leg { weather: visit.weather, tanks: lowered(@tanks, floor.spare) }
        @stints.push(Stint { leg: start, days: visit.days })
      }
    } else {
      // A full run always has the first dry day after a storm, but may end before the others.
      gap = if leg.dry_days(simulator) > 0 { bounds.unsettled() } else { Gap {} }
      @levels = @levels.worst(bounds.at_least(leg.unload(batch, lane), gap))
      if leg.days >= days { _ = @stints.remove(i) }
    }
  }
}
