// When the blower runs. A timetable repeats every day, so its last run may cross midnight.
import ./plant { Blower, Minute, Minutes, minutes_per_day }

// A search holds thousands of timetables at once, so these are narrow.
pub data Run { start: u16, minutes: u16 }
  where start < minutes_per_day and 1 <= minutes <= minutes_per_day

pub fn Run.new(start: Minute, minutes: Minutes) -> Run {
  Run { start: u16(start), minutes: u16(minutes) }
}

pub fn Run.end(self) -> Int { @start + @minutes }

// The runs are in the order of their starts.
pub data Timetable { runs: List<Run> }

pub fn never_on() -> Timetable { Timetable { runs: [] } }

pub fn always_on() -> Timetable {
  Timetable { runs: [Run { start: 0, minutes: minutes_per_day }] }
}

// Returns `count` equal runs that are spread as evenly as whole minutes allow.
pub fn evenly_spaced(count: Minutes, first: Run) -> Timetable {
  require first.start < minutes_per_day.ceil_div(count)

  claim is_spaced(result, count) and result.runs[0] == first

  Timetable {
    runs: List.filled_by(count, i => Run(first.start + i * minutes_per_day / count, first.minutes)),
  }
}

pub fn Timetable.is_always_on(self) -> Bool {
  @runs.size == 1 and @runs[0].minutes == minutes_per_day
}

// Returns the minutes from the end of a run to the start of the next, which may be tomorrow's
// first.
pub fn Timetable.rest_after(self, index: Size) -> Int {
  require index < @runs.size

  next = if index + 1 < @runs.size {
    @runs[index + 1].start
  } else {
    @runs[0].start + minutes_per_day
  }

  next - @runs[index].end()
}

// Runs that overlap or are out of order have a negative rest, so they fail this too.
pub fn Timetable.keeps_minimums(self, blower: Blower) -> Bool {
  if @is_always_on() { return true }
  for index, run in @runs {
    if run.minutes < blower.min_run_minutes { return false }
    if @rest_after(index) < blower.min_rest_minutes { return false }
  }

  true
}

// No run overlaps or touches another, even across midnight.
pub fn Timetable.has_rests(self) -> Bool {
  claim if result { is_orderly(self) }

  if @is_always_on() { return true }
  for index in 0..@runs.size {
    if @rest_after(index) < 1 { return false }
  }

  true
}

pub fn Timetable.is_on(self, minute: Minute) -> Bool {
  @runs.any(run => run.start <= minute < run.end() or minute + minutes_per_day < run.end())
}

pub fn Timetable.minutes_on(self) -> Int { @runs.sum(run => run.minutes) }

// The rest of this file says what a timetable means for the blower, minute by minute.

// Time is counted from today's midnight, and may be in yesterday or tomorrow.
pub spec fn covers(run: Run, time: Int) -> Bool { (time - run.start).floor_mod(1440) < run.minutes }

pub spec fn is_blowing(timetable: Timetable, time: Int) -> Bool {
  any run in timetable.runs { covers(run, time) }
}

// The runs are in order, and none overlaps another, even across midnight.
pub spec fn is_orderly(timetable: Timetable) -> Bool {
  every j in 0..timetable.runs.size {
    every i in 0..j { comes_before(timetable.runs[i], timetable.runs[j]) }
  }
}

pub spec fn comes_before(run: Run, later: Run) -> Bool {
  run.start + run.minutes <= later.start and later.start + later.minutes <= run.start + 1440
}

pub spec fn offset_of(index: Int, count: Int) -> Int { index * 1440 / max(count, 1) }

// It has `count` equal runs, which are spread evenly over the day.
pub spec fn is_spaced(timetable: Timetable, count: Int) -> Bool {
  timetable.runs.size == count
    and count > 0
    and timetable.runs[0].start * count < 1440
    and every i, run in timetable.runs {
      run.start == timetable.runs[0].start + offset_of(i, count)
        and run.minutes == timetable.runs[0].minutes
    }
}

pub spec fn is_within(inner: Timetable, outer: Timetable) -> Bool {
  every minute in 0..1440 {
    if is_blowing(inner, minute) { is_blowing(outer, minute) }
  }
}

pub proof fn minimums_keep_order(timetable: Timetable, blower: Blower) {
  require timetable.keeps_minimums(blower)

  claim is_orderly(timetable)
}

pub proof fn is_on_means_blowing(timetable: Timetable, minute: Minute) {
  claim timetable.is_on(minute) == is_blowing(timetable, minute)
}

// Once the blower has started, it keeps running for its minimum.
pub proof fn never_stops_early(timetable: Timetable, blower: Blower, minute: Minute, later: Int) {
  require timetable.keeps_minimums(blower)
  require not is_blowing(timetable, minute - 1), is_blowing(timetable, minute)
  require minute <= later < minute + blower.min_run_minutes

  claim is_blowing(timetable, later)
}

// Once the blower has stopped, it rests for its minimum.
pub proof fn never_starts_early(timetable: Timetable, blower: Blower, minute: Minute, later: Int) {
  require timetable.keeps_minimums(blower)
  require is_blowing(timetable, minute - 1), not is_blowing(timetable, minute)
  require minute <= later < minute + blower.min_rest_minutes

  claim not is_blowing(timetable, later)
}
