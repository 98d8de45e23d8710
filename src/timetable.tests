import ./plant { Price }

const blower = Blower { kilowatts: 120.0, min_run_minutes: 30, min_rest_minutes: 20 }

fn of(runs: [(Minute, Minutes)]) -> Timetable {
  Timetable { runs: runs.map(((start, minutes)) => Run(start, minutes)) }
}

fn is_allowed(runs: [(Minute, Minutes)]) -> Bool { of(runs).keeps_minimums(blower) }

test is_allowed {
  []                     => true
  [(0, 1440)]            => true
  [(0, 30), (50, 30)]    => true
  [(0, 29)]              => false
  [(0, 30), (49, 30)]    => false
  [(0, 1420)]            => true
  [(0, 1421)]            => false
  [(40, 30), (1430, 30)] => true
  [(39, 30), (1430, 30)] => false
  [(500, 30), (100, 30)] => false
  [(100, 30), (100, 30)] => false
  [(0, 1440), (100, 30)] => false
}

test "a run goes on past midnight" {
  night = of([(1430, 30)])
  expect [1429, 1430, 1439, 0, 19, 20].map(minute => night.is_on(minute))
    == [false, true, true, true, true, false]
}

test "evenly spaced runs start on whole minutes" {
  expect evenly_spaced(7, Run { start: 205, minutes: 60 }).runs.map(run => run.start)
    == [205, 410, 616, 822, 1027, 1233, 1439]
}

test "an hour at 0.10 and half an hour at 0.30 cost 30 with 120 kW" {
  cost = Tariff([0.10, 0.30]).cost(of([(1410, 90)]))
  expect bill(cost, blower) == 30.0
}

test "a negative price adds to what's at stake" {
  expect Tariff([0.10, -0.30]).stakes() == 720 * 400_000
}

test "a cost is the sum of each running minute's price" (
  prices: [Price; 6],
  start: Minute,
  length: Minute,
) {
  timetable = evenly_spaced(3, Run(start % 480, length % 480 + 1))
  var expected = 0
  for minute in 0..1440 {
    if timetable.is_on(minute) { expected += prices[minute / 240].units }
  }

  expect Tariff(copy prices[..]).cost(timetable) == expected
}
