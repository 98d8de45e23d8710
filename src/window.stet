// The times of day at which rain may start.
import ./plant { Minute, Minutes, minutes_per_day }

// A time of day, which is read and printed as HH:MM.
pub data ClockTime { minute: Minute }

pub ClockTime is Shown {
  fn text(self) -> Text { "{(@minute / 60).zero_pad(2)}:{(@minute % 60).zero_pad(2)}" }
}

pub ClockTime is FromText {
  misfit = "must be a time from 00:00 to 23:59"

  fn read(text: Str) -> ClockTime? {
    (hours, some(minutes)) = text.cut(':') else return none
    ClockTime { minute: 60 * (try two_digits(hours, 24)) + (try two_digits(minutes, 60)) }
  }
}

fn two_digits(text: Str, below: u8) -> Int? {
  number = try text.parse_digits(10)
  if text.size == 2 and number < below { Int(number) } else { none }
}

// It runs through midnight if `last` is the earlier time of day.
pub data Window { first: Minute, last: Minute, step: Minutes }

// Returns how long after the window's beginning this time of day next comes.
fn Window.wait(self, minute: Minute) -> Minute { (minute - @first).floor_mod(minutes_per_day) }

// Returns how many minutes it holds, with both of its ends.
pub fn Window.minutes(self) -> Minutes { @wait(@last) + 1 }

// The time is inside the window, and a whole number of steps from its beginning.
pub spec fn Window.has_start(self, minute: Minute) -> Bool {
  if minute >= @first {
    (minute <= @last or @last < @first) and (minute - @first) % @step == 0
  } else {
    minute <= @last < @first and (minute + 1440 - @first) % @step == 0
  }
}

pub fn Window.starts(self) -> List<Minute> {
  claim every minute: Minute { result.has(minute) == @has_start(minute) }

  // They're in order from the window's beginning, so none comes twice.
  claim result.size > 0 and result[0] == @first
  claim every i in 1..result.size { @wait(result[i - 1]) < @wait(result[i]) }

  starts: List<Minute> =
    List.filled_by(@wait(@last) / @step + 1, i => (@first + i * @step) % minutes_per_day)
  prove every minute: Minute {
    if @has_start(minute) { starts.get(@wait(minute) / @step) == minute }
  }

  starts
}
