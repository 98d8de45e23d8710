// The times of day at which rain may start.
import ./plant { Minute, Minutes, minutes_per_day }

// A time of day, which is read and printed as HH:MM.
pub data ClockTime { minute: Minute }

pub ClockTime is Shown {
  fn text(self) -> Text { "{(@minute / 60).zero_pad(2)}:{(@minute % 60).zero_pad(2)}" }
}

pub ClockTime is FromText {
  misfit = "must be a time from 00:00 to 23:59"

  fn read(text: Str) -> ClockTime? {
    (hours, some(minutes)) = text.cut(':') else return none
    ClockTime { minute: 60 * (try two_digits(hours, 24)) + (try two_digits(minutes, 60)) }
  }
}

fn two_digits(text: Str, below: u8) -> Int? {
  number = try text.parse_digits(10)
  if text.size == 2 and number < below { Int(number) } else { none }
}

// It runs through midnight if `last` is the earlier time of day.
pub data Window { first: Minute, last: Minute, step: Minutes }

// Returns how long after the window's beginning this time of day next comes.
fn Window.wait(self, minute: Minute) -> Minute { (minute - @first).floor_mod(minutes_per_day) }

pub fn Window.starts(self) -> List<Minute> {
  List.filled_by(@wait(@last) / @step + 1, i => (@first + i * @step) % minutes_per_day)
}
