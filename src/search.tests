import ./limits
import ./plant { Blower, Ceilings, Minute, Permit, Rain }
import ./samples { rain_between, shower, steady, village, wet_days, with_ammonia_peak, with_slug }
import ./storm { Storm }
import ./tariff { Cost, Tariff }
import ./timetable { Run, always_on, never_on }

pub const quick = Effort { grid: 120, rounds: 0 }

fn recommended(works: Plant) -> Timetable? {
  if search(works, quick).verdict is :recommended(choice) { choice.timetable } else { none }
}

test "the blower runs just as much as the limit calls for" {
  expect recommended(with_ammonia_peak(22.0)) == never_on()
  expect recommended(with_ammonia_peak(1.1)) == always_on()
  expect recommended(with_ammonia_peak(0.9)) is none
}

test "a storm can rule out a timetable that passes on dry days" {
  storms: List<Storm> = [wet_days(1, steady(100.0, 30.0, 0.0))]
  expect recommended(Plant { ..with_ammonia_peak(22.0), storms }) is some(timetable)
    and timetable != never_on()
  expect recommended(Plant { ..with_ammonia_peak(1.1), storms }) is none
}

// Tries every timetable on the grid with a plain run, and with each start as a plant of its own.
fn cheapest_at_each(works: Plant, rain: Rain, starts: [Minute]) -> Cost? {
  var timetables: List<Timetable> = [never_on(), always_on()]
  for minutes in [720, 960, 1200] {
    for start in 0..1440 by 240 { timetables.push(Timetable { runs: [Run(start, minutes)] }) }
  }

  passing = timetables.filter(timetable => starts.all(start => {
    single = Plant { ..works, storms: [rain_between(start, start, 1, rain)] }
    worst = plain.run(single, timetable).worst()
    limits.excess(limits.supplied(works.limits_mg_per_l), [worst]) == 0.0
  }))

  passing.map(timetable => Tariff(works.prices_per_kwh).cost(timetable)).min()
}

test "the answer is the cheapest that passes at every start, and a wider window costs more" {
  set_time_limit(120s)
  blower = Blower { kilowatts: 10.0, min_run_minutes: 720, min_rest_minutes: 240 }
  works = Plant { ..with_ammonia_peak(21.5), blower }
  rain = shower(120, 100.0, 40.0)
  times: List<Minute> = [1380, 420, 900]
  var costs = List<Cost>()
  for count in [1, 2, 3] {
    starts = times[..count]
    storms: List<Storm> = [rain_between(1380, starts[count - 1], 480, rain)]
    finding = search(Plant { ..works, storms }, Effort { grid: 240, rounds: 0 })
    :recommended(choice) = finding.verdict else panic("always on passes")
    costs.push(Tariff(works.prices_per_kwh).cost(choice.timetable))
    expect costs.last() == cheapest_at_each(works, rain, starts)
    expect finding.tried == 20
  }

  expect costs[0] <= costs[1] <= costs[2] and costs[0] < costs[2]
}

test "the blower runs when it's paid to" {
  works = Plant { ..with_ammonia_peak(22.0), prices_per_kwh: [0.1, -0.1, 0.1] }
  expect recommended(works) == Timetable { runs: [Run { start: 480, minutes: 480 }] }
}

test "when nothing passes, the nearest miss is given" {
  expect search(with_ammonia_peak(0.9), quick).verdict is :none_passed(nearest)
    and nearest.dry.ammonia.peak.is_near(1.0, 0.001)
}

test "a peak that comes and goes in minutes is held to its limit" {
  expect recommended(with_slug(54.7)) == always_on()
  expect recommended(with_slug(54.6)) is none
  expect search(with_slug(55.0), quick).verdict is :recommended(choice)
    and choice.timetable == never_on()
    and choice.forecast.dry.ammonia.peak.is_near(54.781, 0.005)
}
