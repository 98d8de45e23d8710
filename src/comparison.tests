import ./plant { Blower, Ceilings, Minute, Permit }
import ./samples { listed, steady, village, wet_days, with_ammonia_peak }
import ./search { Effort, quick, search }
import ./storm { Storm }
import ./timetable { Run }

fn running(works: Plant, times: [(Minute, Minute)]) -> Plant {
  Plant { ..works, current_timetable: listed(times) }
}

test "the smallest saving counts, and so does one on a cost that's negative" {
  works = Plant { ..with_ammonia_peak(22.0), prices_per_kwh: [0.000001, -0.1, 0.1] }
  expect search(running(works, [(479, 960)]), quick).comparison == :dearer(-47_999_999, 1)
  expect search(running(works, []), quick).comparison == :dearer(0, 48_000_000)
  expect search(works, quick).comparison is none
}

fn is_kept(works: Plant, times: [(Minute, Minute)]) -> Bool {
  search(running(works, times), quick).comparison == :kept
}

test "a timetable that breaks a limit or a minimum isn't kept, and changes nothing else" {
  // Only the storm takes the first over its limit. The last rests too little across midnight.
  storms: List<Storm> = [wet_days(1, steady(100.0, 30.0, 0.0))]
  free = Plant { ..with_ammonia_peak(22.0), prices_per_kwh: [0] }
  cases: List<(Plant, List<(Minute, Minute)>, Bool)> = [
    (Plant { ..free, storms }, [], true),
    (with_ammonia_peak(0.9), [(0, 0)], true),
    (free, [(0, 239)], false),
    (free, [(60, 300), (1000, 1321)], false),
  ]

  for (works, times, is_over) in cases {
    (alone, compared) = (search(works, quick), search(running(works, times), quick))
    expect compared.verdict == alone.verdict and compared.tried == alone.tried
    expect if is_over {
      compared.comparison is some(:turned_down([:misses_limit(_, _)]))
    } else {
      compared.comparison == :turned_down([:breaks_minimum])
    }
  }

  expect is_kept(free, []) and is_kept(free, [(0, 240)])
  expect is_kept(free, [(60, 300), (1000, 1320)])
}

test "the current timetable has to clear a limit by the tolerance, like any other" {
  expect is_kept(with_ammonia_peak(1.003), [(420, 420)])
  expect not is_kept(with_ammonia_peak(1.001), [(420, 420)])
}

test "a timetable that passes is kept even if nothing that was tried does" {
  // Nonstop air leaves too much nitrate, and the grid's one run, of 721 minutes, too much ammonia.
  works = Plant {
    ..village(),
    blower: Blower { kilowatts: 10.0, min_run_minutes: 721, min_rest_minutes: 1 },
    limits_mg_per_l: Permit {
      ammonia: Ceilings { peak: none, mean: 7.0 },
      nitrate: Ceilings { peak: none, mean: 17.0 },
    },
  }

  coarse = Effort { grid: 1440, rounds: 0 }
  expect search(works, coarse).verdict is :none_passed(_)
  finding = search(running(works, [(100, 1100)]), coarse)
  expect finding.comparison == :kept
  expect finding.verdict is :recommended(choice) and choice.timetable.runs == [Run(100, 1000)]
}
