import ./plant { Price }
import ./timetable { evenly_spaced }

test "an hour at 0.10 and half an hour at 0.30 cost 30 with 120 kW" {
  blower = Blower { kilowatts: 120.0, min_run_minutes: 30, min_rest_minutes: 20 }
  cost = Tariff([0.10, 0.30]).cost(Timetable { runs: [Run(1410, 90)] })
  expect bill(cost, blower) == 30.0
}

test "a cost is the sum of each running minute's price" (
  prices: [Price; 6],
  start: Minute,
  length: Minute,
) {
  timetable = evenly_spaced(3, Run(start % 480, length % 480 + 1))
  var expected = 0
  for minute in 0..1440 {
    if timetable.is_on(minute) { expected += prices[minute / 240].units }
  }

  expect Tariff(copy prices[..]).cost(timetable) == expected
}
