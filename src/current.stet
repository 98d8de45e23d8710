// The timetable that the operator runs now, as the plant's file lists it.
import ./plant { minutes_per_day }
import ./timetable { Run, Timetable }
import ./window { ClockTime }

pub type OnOff = [ClockTime; 2]

// The runs may be in any order. They needn't keep the blower's minimums.
pub type Listing = List<OnOff> where in_order(it).has_rests(), "has runs that overlap or touch"

// Equal times are a whole day apart.
fn run_of(times: OnOff) -> Run {
  (on, off) = (times[0].minute, times[1].minute)
  Run(on, if on < off { off - on } else { off + minutes_per_day - on })
}

pub fn in_order(listed: [OnOff]) -> Timetable {
  Timetable { runs: listed.map(times => run_of(times)).sorted_by(run => run.start) }
}
