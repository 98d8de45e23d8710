import ./kernel { lane_count }
import ./plain
import ./plant { Minute, minutes_per_day }
import ./samples {
  Recipe, hasty, lagoon, rain_between, reaction, shower, steady, town, village, wet_days,
}
import ./timetable { Run, always_on, evenly_spaced, never_on }

// Returns a different timetable for each lane.
fn assortment(shift: Minute) -> List<Timetable> {
  [never_on(), always_on()] + List.filled_by(lane_count - 2, k => {
    period = minutes_per_day / (k + 1)
    evenly_spaced(k + 1, Run(shift * 7 % period, 1 + (shift + 600 * k) % (period - 1)))
  })
}

fn agrees(works: Plant, timetable: Timetable, from_lane: Forecast) -> Bool {
  from_lane.agrees_with(plain.run(works, timetable))
}

test "every lane agrees with a plain run of the example" {
  set_time_limit(120s)
  timetables = assortment(500)
  for k, forecast in Simulator(town()).run(timetables) {
    expect agrees(town(), timetables[k], forecast)
  }
}

test "a lane agrees with a plain run of any plant" (recipe: Recipe, shift: Minute, k: Lane) {
  set_time_limit(120s)
  timetables = assortment(shift)
  expect agrees(recipe.plant(), timetables[k], Simulator(recipe.plant()).run(timetables)[k])
}

test "a lane agrees at each start, when there are more starts than lanes" {
  set_time_limit(120s)
  var works = town()
  works.storms.insert(1, rain_between(1200, 600, 47, shower(1500, 500.0, 30.0)))
  timetable = assortment(500)[9]
  forecast = Simulator(works).run([timetable])[0]
  expect forecast.storms.map(starts => starts.size) == [1, 18, 1]
    and agrees(works, timetable, forecast)
}

test "a lane agrees when its steps are too small for 32 bits to add up plainly" {
  set_time_limit(120s)
  works = Plant { ..village(), nitrification: reaction(20.0, 0.05), dry: steady(2.0, 1000.0, 0.0) }
  expect agrees(works, never_on(), Simulator(works).run([never_on()])[0])
}

test "a lane's result doesn't depend on the other lanes" {
  set_time_limit(120s)
  simulator = Simulator(town())
  timetables = assortment(77)
  together = simulator.run(timetables)
  for k in [0, 1, 9] { expect simulator.run([timetables[k]]) == [together[k]] }
}

test "a run whose tanks never settle fails, on dry days or after a storm" {
  set_time_limit(120s)
  slug = wet_days(1, steady(100.0, 21.0, 0.0))
  clean = Plant { ..lagoon(), dry: steady(0.02, 0.0, 0.0) }
  expect Simulator { ..Simulator(clean), pace: hasty }.run([never_on()]) succeeds

  works = each(lagoon(), Plant { ..clean, storms: [slug] })
  expect Simulator { ..Simulator(works), pace: hasty }.run([never_on()]) fails :never_settles
}
