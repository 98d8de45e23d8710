// A block of the evenly spaced timetables that have one number of runs a day.
part proofs/block

import ./plant { Blower, Minute, Minutes, minutes_per_day }
import ./timetable {
  Run, Timetable, comes_before, covers, is_blowing, is_orderly, is_spaced, is_within, offset_of,
}

// The minutes from `low` to `high`, including both, in steps of the grid.
pub data Steps { low: Int, high: Int }

fn Steps.up_to(low: Int, limit: Int, grid: Minutes) -> Steps {
  Steps { low, high: limit - (limit - low) % grid }
}

spec fn Steps.has(self, minutes: Int, grid: Minutes) -> Bool {
  @low <= minutes <= @high and (minutes - @low) % grid == 0
}

fn Steps.width(self) -> Int { @high - @low }

fn Steps.halves(self, grid: Minutes) -> (Steps, Steps) {
  proved require 0 <= @low < @high <= 1440 and @has(@high, grid)
  claim result.0.has(result.0.high, grid) and result.1.has(result.1.high, grid)
  claim result.0.low == @low and result.0.high < result.1.low and result.1.high == @high
  claim every minutes: Int {
    @has(minutes, grid) == (result.0.has(minutes, grid) or result.1.has(minutes, grid))
  }

  lower = Steps.up_to(@low, @low + @width() / 2, grid)
  (lower, Steps { low: lower.high + grid, high: @high })
}

// `starts` are those of the day's first run.
pub type Block {
  pub readonly count: Minutes,
  pub readonly grid: Minutes,
  pub readonly starts: Steps,
  pub readonly lengths: Steps,
}
  claim @starts.has(@starts.high, @grid) and @lengths.has(@lengths.high, @grid)
  claim 0 <= @starts.low and @starts.high * @count < 1440
  claim 1 <= @lengths.low and @lengths.high * @count <= 1440

pub spec fn Block.holds(self, timetable: Timetable) -> Bool {
  is_spaced(timetable, @count)
    and @starts.has(timetable.runs[0].start, @grid)
    and @lengths.has(timetable.runs[0].minutes, @grid)
}

pub spec fn Block.is_single(self) -> Bool {
  @starts.low == @starts.high and @lengths.low == @lengths.high
}

// Says whether the timetable is one of those that a sweep with this grid has to consider.
pub spec fn is_on_grid(timetable: Timetable, blower: Blower, grid: Minutes) -> Bool {
  is_spaced(timetable, timetable.runs.size)
    and timetable.runs[0].start % grid == 0
    and timetable.runs[0].minutes >= blower.min_run_minutes
    and (timetable.runs[0].minutes - blower.min_run_minutes) % grid == 0
    and (timetable.runs[0].minutes + blower.min_rest_minutes) * timetable.runs.size <= 1440
}

// Lengths go up from the minimum, and starts from midnight.
pub fn Block.whole(blower: Blower, count: Minutes, grid: Minutes) -> Block {
  require blower.min_run_minutes + blower.min_rest_minutes <= minutes_per_day / count

  claim every timetable: Timetable {
    result.holds(timetable)
      == (timetable.runs.size == count and is_on_grid(timetable, blower, grid))
  }

  longest = minutes_per_day / count - blower.min_rest_minutes
  Block {
    count,
    grid,
    starts: Steps.up_to(0, minutes_per_day.ceil_div(count) - 1, grid),
    lengths: Steps.up_to(blower.min_run_minutes, longest, grid),
  }
}

pub fn Block.size(self) -> Int {
  claim result >= 1
  claim (result == 1) == @is_single()

  (@starts.width() / @grid + 1) * (@lengths.width() / @grid + 1)
}

// Returns the first run of the timetable that has the shortest runs, and of those the earliest.
pub fn Block.corner(self) -> Run { Run(@starts.low, @lengths.low) }

// Cuts the side that leaves more minutes in doubt. A run's start moves both of its ends.
pub fn Block.halves(self) -> List<Block> {
  // No timetable is lost or gained.
  claim every timetable: Timetable {
    @holds(timetable) == any half in result { half.holds(timetable) }
  }

  if @size() == 1 { return [self] }
  if 2 * @starts.width() > @lengths.width() {
    (earlier, later) = @starts.halves(@grid)
    [Block { ..self, starts: earlier }, Block { ..self, starts: later }]
  } else {
    (shorter, longer) = @lengths.halves(@grid)
    [Block { ..self, lengths: shorter }, Block { ..self, lengths: longer }]
  }
}

pub fn Block.quarters(self) -> List<Block> {
  claim every timetable: Timetable {
    @holds(timetable) == any quarter in result { quarter.holds(timetable) }
  }

  @halves().flat_map(half => half.halves())
}

// Returns air that every timetable in the block has.
pub fn Block.least_air(self) -> Timetable {
  claim is_orderly(result)
  claim every timetable: Timetable {
    if @holds(timetable) { is_within(result, timetable) }
  }

  @spread(@starts.high, @lengths.low - @starts.width())
}

// Returns air that none of them goes beyond.
pub fn Block.most_air(self) -> Timetable {
  claim is_orderly(result)
  claim every timetable: Timetable {
    if @holds(timetable) { is_within(timetable, result) }
  }

  most = @spread(@starts.low, @lengths.high + @starts.width())
  prove every timetable: Timetable {
    if @holds(timetable) { is_within(timetable, most) }
  } by {
    has_most_air(self, most, timetable)
  }

  most
}

// Returns evenly spaced runs, each of which ends where the next begins if it would be longer.
fn Block.spread(self, start: Int, minutes: Int) -> Timetable {
  claim is_spread(result, @count, start, minutes) and is_orderly(result)

  if minutes <= 0 { return timetable.never_on() }
  air = Timetable {
    runs: List.filled_by(@count, i => {
      offset = i * minutes_per_day / @count
      room = (i + 1) * minutes_per_day / @count - offset
      Run(start + offset, min(minutes, room))
    }),
  }

  proof spread_is_orderly(air, @count, start, minutes)
  air
}
