// The timetable that the operator runs now, as the plant's file lists it.
import ./plant { Minute, minutes_per_day }
import ./timetable { Run, Timetable, covers, is_blowing }
import ./window { ClockTime }

pub type OnOff = [ClockTime; 2]

// The runs may be in any order. They needn't keep the blower's minimums.
pub type Listing = List<OnOff> where in_order(it).has_rests(), "has runs that overlap or touch"

// A run has air from its on time until its off time next comes, so equal times give a whole day.
spec fn is_during(times: OnOff, minute: Minute) -> Bool {
  (on, off) = (times[0].minute, times[1].minute)
  if on < off { on <= minute < off } else { on <= minute or minute < off }
}

// The timetable has air in just the minutes that the operator gave.
pub spec fn is_as_listed(timetable: Timetable, listed: [OnOff]) -> Bool {
  every minute: Minute {
    is_blowing(timetable, minute) == any times in listed { is_during(times, minute) }
  }
}

fn run_of(times: OnOff) -> Run {
  claim every minute: Minute { covers(result, minute) == is_during(times, minute) }

  (on, off) = (times[0].minute, times[1].minute)
  Run(on, if on < off { off - on } else { off + minutes_per_day - on })
}

pub fn in_order(listed: [OnOff]) -> Timetable {
  claim is_as_listed(result, listed)

  Timetable { runs: listed.map(times => run_of(times)).sorted_by(run => run.start) }
}
