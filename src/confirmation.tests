import ./samples { village, with_slug }
import ./timetable { Run, always_on, never_on }

fn is_confirmed(works: Plant, fineness: Fineness) -> Bool {
  examine(works, Simulator(works, fineness), always_on(), fineness) is not none
}

test "the steps are only made shorter for a plant that needs it" {
  expect is_confirmed(village(), 1)
  expect not is_confirmed(with_slug(55.0), 1)
  expect is_confirmed(with_slug(55.0), 4)
}

// Returns the first fineness that's tried and is at least `needed`.
fn first_enough(coarsest: Fineness, needed: Int) -> Int {
  until_confirmed(coarsest, fineness => if fineness >= needed { some(fineness) } else { none })
}

test "the steps are halved until they're short enough, but only so far" {
  expect [1, 2, 3, 33].map(needed => first_enough(1, needed)) == [1, 2, 4, 64]
  expect first_enough(8, 1) == 8
  expect first_enough(1, 65) fails :unconfirmed
}

fn checkup_of(timetable: Timetable, forecast: Forecast) -> Checkup {
  Checkup { timetable, fineness: 1, from_lane: forecast, forecast }
}

test "a wrong proposal is never recommended" {
  clean = plain.run(village(), always_on())
  dirty = plain.run(village(), never_on())
  blip = Timetable { runs: [Run { start: 0, minutes: 5 }] }
  expect confirm(village(), never_on(), clean, 1) fails :unconfirmed
  expect recommend(village(), checkup_of(never_on(), dirty)) fails :unconfirmed
  expect recommend(village(), checkup_of(blip, clean)) fails :unconfirmed
}
