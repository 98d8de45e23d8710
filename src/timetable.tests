const blower = Blower { kilowatts: 120.0, min_run_minutes: 30, min_rest_minutes: 20 }

fn of(runs: [(Minute, Minutes)]) -> Timetable {
  Timetable { runs: runs.map(((start, minutes)) => Run(start, minutes)) }
}

fn is_allowed(runs: [(Minute, Minutes)]) -> Bool { of(runs).keeps_minimums(blower) }

test is_allowed {
  []                     => true
  [(0, 1440)]            => true
  [(0, 30), (50, 30)]    => true
  [(0, 29)]              => false
  [(0, 30), (49, 30)]    => false
  [(0, 1420)]            => true
  [(0, 1421)]            => false
  [(40, 30), (1430, 30)] => true
  [(39, 30), (1430, 30)] => false
  [(500, 30), (100, 30)] => false
  [(100, 30), (100, 30)] => false
  [(0, 1440), (100, 30)] => false
}

test "a run goes on past midnight" {
  night = of([(1430, 30)])
  expect [1429, 1430, 1439, 0, 19, 20].map(minute => night.is_on(minute))
    == [false, true, true, true, true, false]
}

test "evenly spaced runs start on whole minutes" {
  expect evenly_spaced(7, Run { start: 205, minutes: 60 }).runs.map(run => run.start)
    == [205, 410, 616, 822, 1027, 1233, 1439]
}
