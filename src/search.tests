import ./plant { Blower, Ceilings, Minute, Permit, Rain, Storm }
import ./samples { listed, rain_between, shower, steady, village, with_ammonia_peak, with_slug }
import ./timetable { Cost, Run, Tariff, always_on, never_on }

const quick = Effort { grid: 120, rounds: 0 }

fn recommended(works: Plant) -> Timetable? {
  if search(works, quick).verdict is :recommended(choice) { choice.timetable } else { none }
}

test "the blower runs just as much as the limit calls for" {
  expect recommended(with_ammonia_peak(22.0)) == never_on()
  expect recommended(with_ammonia_peak(1.1)) == always_on()
  expect recommended(with_ammonia_peak(0.9)) is none
}

test "a storm can rule out a timetable that passes on dry days" {
  storms: List<Storm> = [Storm { name: "flush", inflow: steady(100.0, 30.0, 0.0) }]
  expect recommended(Plant { ..with_ammonia_peak(22.0), storms }) is some(timetable)
    and timetable != never_on()
  expect recommended(Plant { ..with_ammonia_peak(1.1), storms }) is none
}

// Tries every timetable on the grid with a plain run, and with each start as a plant of its own.
fn cheapest_at_each(works: Plant, rain: Rain, starts: [Minute]) -> Cost? {
  var timetables: List<Timetable> = [never_on(), always_on()]
  for minutes in [720, 960, 1200] {
    for start in 0..1440 by 240 { timetables.push(Timetable { runs: [Run(start, minutes)] }) }
  }

  passing = timetables.filter(timetable => starts.all(start => {
    single = Plant { ..works, storms: [rain_between(start, start, 1, rain)] }
    limits.excess(limits.supplied(works.limits_mg_per_l), plain.run(single, timetable)) == 0.0
  }))

  passing.map(timetable => Tariff(works.prices_per_kwh).cost(timetable)).min()
}

test "the answer is the cheapest that passes at every start, and a wider window costs more" {
  set_time_limit(120s)
  blower = Blower { kilowatts: 10.0, min_run_minutes: 720, min_rest_minutes: 240 }
  works = Plant { ..with_ammonia_peak(21.5), blower }
  rain = shower(120, 100.0, 40.0)
  times: List<Minute> = [1380, 420, 900]
  var costs = List<Cost>()
  for count in [1, 2, 3] {
    starts = times[..count]
    storms: List<Storm> = [rain_between(1380, starts[count - 1], 480, rain)]
    finding = search(Plant { ..works, storms }, Effort { grid: 240, rounds: 0 })
    :recommended(choice) = finding.verdict else panic("always on passes")
    costs.push(Tariff(works.prices_per_kwh).cost(choice.timetable))
    expect costs.last() == cheapest_at_each(works, rain, starts)
    expect finding.tried == 20
  }

  expect costs[0] <= costs[1] <= costs[2] and costs[0] < costs[2]
}

test "the blower runs when it's paid to" {
  works = Plant { ..with_ammonia_peak(22.0), prices_per_kwh: [0.1, -0.1, 0.1] }
  expect recommended(works) == Timetable { runs: [Run { start: 480, minutes: 480 }] }
}

test "when nothing passes, the nearest miss is given" {
  expect search(with_ammonia_peak(0.9), quick).verdict is :none_passed(nearest)
    and nearest[0].ammonia.peak.is_near(1.0, 0.001)
}

test "a peak that comes and goes in minutes is held to its limit" {
  expect recommended(with_slug(54.7)) == always_on()
  expect recommended(with_slug(54.6)) is none
  expect search(with_slug(55.0), quick).verdict is :recommended(choice)
    and choice.timetable == never_on()
    and choice.outflows[0].ammonia.peak.is_near(54.781, 0.005)
}

fn running(works: Plant, times: [(Minute, Minute)]) -> Plant {
  Plant { ..works, current_timetable: listed(times) }
}

test "the smallest saving counts, and so does one on a cost that's negative" {
  works = Plant { ..with_ammonia_peak(22.0), prices_per_kwh: [0.000001, -0.1, 0.1] }
  expect search(running(works, [(479, 960)]), quick).comparison == :dearer(-47_999_999, 1)
  expect search(running(works, []), quick).comparison == :dearer(0, 48_000_000)
  expect search(works, quick).comparison is none
}

fn is_kept(works: Plant, times: [(Minute, Minute)]) -> Bool {
  search(running(works, times), quick).comparison == :kept
}

test "a timetable that breaks a limit or a minimum isn't kept, and changes nothing else" {
  // Only the storm takes the first over its limit. The last rests too little across midnight.
  storms: List<Storm> = [Storm { name: "flush", inflow: steady(100.0, 30.0, 0.0) }]
  free = Plant { ..with_ammonia_peak(22.0), prices_per_kwh: [0] }
  cases: List<(Plant, List<(Minute, Minute)>, Bool)> = [
    (Plant { ..free, storms }, [], true),
    (with_ammonia_peak(0.9), [(0, 0)], true),
    (free, [(0, 239)], false),
    (free, [(60, 300), (1000, 1321)], false),
  ]

  for (works, times, is_over) in cases {
    (alone, compared) = (search(works, quick), search(running(works, times), quick))
    expect compared.verdict == alone.verdict and compared.tried == alone.tried
    expect if is_over {
      compared.comparison is some(:misses([_]))
    } else {
      compared.comparison == :breaks_minimums([])
    }
  }

  expect is_kept(free, []) and is_kept(free, [(0, 240)])
  expect is_kept(free, [(60, 300), (1000, 1320)])
}

test "the current timetable has to clear a limit by the tolerance, like any other" {
  expect is_kept(with_ammonia_peak(1.003), [(420, 420)])
  expect not is_kept(with_ammonia_peak(1.001), [(420, 420)])
}

test "a timetable that passes is kept even if nothing that was tried does" {
  // Nonstop air leaves too much nitrate, and the grid's one run, of 721 minutes, too much ammonia.
  works = Plant {
    ..village(),
    blower: Blower { kilowatts: 10.0, min_run_minutes: 721, min_rest_minutes: 1 },
    limits_mg_per_l: Permit {
      ammonia: Ceilings { peak: none, mean: 7.0 },
      nitrate: Ceilings { peak: none, mean: 17.0 },
    },
  }

  coarse = Effort { grid: 1440, rounds: 0 }
  expect search(works, coarse).verdict is :none_passed(_)
  finding = search(running(works, [(100, 1100)]), coarse)
  expect finding.comparison == :kept
  expect finding.verdict is :recommended(choice) and choice.timetable.runs == [Run(100, 1000)]
}
