import ./plant { Ceilings, Permit, Storm }
import ./samples { steady, village }
import ./timetable { Run, always_on, never_on }

const quick = Effort { grid: 120, rounds: 0 }

fn recommended(works: Plant) -> Timetable? {
  if search(works, quick).verdict is :recommended(choice) { choice.timetable } else { none }
}

fn with_ammonia_peak(peak: F64) -> Plant {
  Plant { ..village(), limits_mg_per_l: Permit { ammonia: Ceilings { peak, mean: none } } }
}

test "the blower runs just as much as the limit calls for" {
  expect recommended(with_ammonia_peak(22.0)) == never_on()
  expect recommended(with_ammonia_peak(1.1)) == always_on()
  expect recommended(with_ammonia_peak(0.9)) is none
}

test "a storm can rule out a timetable that passes on dry days" {
  storms: List<Storm> = [Storm { name: "flush", inflow: steady(100.0, 30.0, 0.0) }]
  expect recommended(Plant { ..with_ammonia_peak(22.0), storms }) is some(timetable)
    and timetable != never_on()
  expect recommended(Plant { ..with_ammonia_peak(1.1), storms }) is none
}

test "the blower runs when it's paid to" {
  works = Plant { ..with_ammonia_peak(22.0), prices_per_kwh: [0.1, -0.1, 0.1] }
  expect recommended(works) == Timetable { runs: [Run { start: 480, minutes: 480 }] }
}

test "when nothing passes, the nearest miss is given" {
  expect search(with_ammonia_peak(0.9), quick).verdict is :none_passed(nearest)
    and nearest[0].ammonia.peak.is_near(1.0, 0.001)
}

test "a wrong proposal is never recommended" {
  clean = plain.run(village(), always_on())
  dirty = plain.run(village(), never_on())
  blip = Timetable { runs: [Run { start: 0, minutes: 5 }] }
  expect confirm(village(), never_on(), clean) fails :unconfirmed
  expect recommend(village(), never_on(), dirty) fails :unconfirmed
  expect recommend(village(), blip, clean) fails :unconfirmed
}
