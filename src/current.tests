import ./plant { Minute }
import ./samples { listed }

test "runs are put in order of their on times, and may pass midnight" {
  expect in_order(listed([(1350, 60), (360, 555)])).runs == [Run(360, 195), Run(1350, 150)]
  expect in_order(listed([(1380, 0)])).runs == [Run(1380, 60)]
  expect in_order(listed([(420, 420)])).is_always_on()
  expect in_order([]) == timetable.never_on()
}

// Times are drawn near each eighth of the day, so that runs often touch or just miss.
type Eighth = Int where 0 <= it < 8
data Time { eighth: Eighth, is_early: Bool }
type Times = List<(Time, Time)> where it.size <= 4

fn Time.minute(self) -> Minute { (180 * @eighth - Int(@is_early)).floor_mod(1440) }

test "runs are accepted unless they share a time, and have the minutes that a walk passes" (
  drawn: Times,
) {
  times = drawn.map(((on, off)) => (on.minute(), off.minute()))
  var has_air = List.filled(1440, false), visits = List.filled(1440, 0)
  for (on, off) in times {
    var now = on
    loop {
      has_air[now] = true
      visits[now] += 1
      now = (now + 1) % 1440
      if now == off { break }
    }

    if off != on { visits[off] += 1 }
  }

  expect (Listing.of(listed(times)) is not none) == visits.all(count => count <= 1)
  mine = in_order(listed(times))
  expect List.filled_by(1440, minute => mine.is_on(minute)) == has_air
}
