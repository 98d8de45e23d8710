// A block of the evenly spaced timetables that have one number of runs a day.
import ./plant { Blower, Minutes, minutes_per_day }
import ./timetable { Run, Timetable }

// The minutes from `low` to `high`, including both, in steps of the grid.
pub data Steps { low: Int, high: Int }

fn Steps.up_to(low: Int, limit: Int, grid: Minutes) -> Steps {
  Steps { low, high: limit - (limit - low) % grid }
}

fn Steps.width(self) -> Int { @high - @low }

fn Steps.halves(self, grid: Minutes) -> (Steps, Steps) {
  lower = Steps.up_to(@low, @low + @width() / 2, grid)
  (lower, Steps { low: lower.high + grid, high: @high })
}

// `starts` are those of the day's first run.
pub data Block { count: Minutes, grid: Minutes, starts: Steps, lengths: Steps }

// Lengths go up from the minimum, and starts from midnight.
pub fn Block.whole(blower: Blower, count: Minutes, grid: Minutes) -> Block {
  require blower.min_run_minutes + blower.min_rest_minutes <= minutes_per_day / count

  longest = minutes_per_day / count - blower.min_rest_minutes
  Block {
    count,
    grid,
    starts: Steps.up_to(0, minutes_per_day.ceil_div(count) - 1, grid),
    lengths: Steps.up_to(blower.min_run_minutes, longest, grid),
  }
}

pub fn Block.size(self) -> Int {
  (@starts.width() / @grid + 1) * (@lengths.width() / @grid + 1)
}

// Returns the first run of the timetable that has the shortest runs, and of those the earliest.
pub fn Block.corner(self) -> Run { Run(@starts.low, @lengths.low) }

// Cuts the side that leaves more minutes in doubt. A run's start moves both of its ends.
pub fn Block.halves(self) -> List<Block> {
  if @size() == 1 { return [self] }
  if 2 * @starts.width() > @lengths.width() {
    (earlier, later) = @starts.halves(@grid)
    [Block { ..self, starts: earlier }, Block { ..self, starts: later }]
  } else {
    (shorter, longer) = @lengths.halves(@grid)
    [Block { ..self, lengths: shorter }, Block { ..self, lengths: longer }]
  }
}

// Returns air that every timetable in the block has.
pub fn Block.least_air(self) -> Timetable { @spread(@starts.high, @lengths.low - @starts.width()) }

// Returns air that none of them goes beyond.
pub fn Block.most_air(self) -> Timetable { @spread(@starts.low, @lengths.high + @starts.width()) }

// Returns evenly spaced runs, each of which ends where the next begins if it would be longer.
fn Block.spread(self, start: Int, minutes: Int) -> Timetable {
  if minutes <= 0 { return timetable.never_on() }
  Timetable {
    runs: List.filled_by(@count, i => {
      offset = i * minutes_per_day / @count
      room = (i + 1) * minutes_per_day / @count - offset
      Run(start + offset, min(minutes, room))
    }),
  }
}
