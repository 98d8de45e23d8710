import ./limits { Level }

const peak = Limit { pollutant: :ammonia, measure: :peak, mg_per_l: 10.0 }
const mean = Limit { pollutant: :ammonia, measure: :mean, mg_per_l: 5.0 }

fn ammonia(highest: F64, average: F64) -> Outflow {
  Outflow { ammonia: Level { peak: highest, mean: average } }
}

test "a threat lasts until the day of the storm's highest level" {
  var threats = List<Threat>(), outflows = [ammonia(4.0, 2.0), Outflow {}]
  for day, today in [ammonia(6.0, 1.0), ammonia(7.0, 2.0), ammonia(5.0, 1.0)] {
    note(edit threats, [peak, mean], outflows, 1, day + 1, today)
    outflows[1] = outflows[1].worst(today)
  }

  expect threats == [Threat { weather: 1, limit: peak, lift: 3.0, days: 2 }]
}

test "only the storms that may decide a limit are tried, with the worst first" {
  threats = [
    Threat { weather: 1, limit: peak, lift: 3.0, days: 2 },
    Threat { weather: 2, limit: peak, lift: 1.0, days: 1 },
    Threat { weather: 3, limit: mean, lift: 2.0, days: 1 },
  ]

  expect visits(threats, ammonia(4.0, 2.0)).is_empty()
  expect visits(threats, ammonia(7.0, 2.0)) == [Visit { weather: 1, days: 2, share: 1.0 }]
  expect visits(threats, ammonia(9.5, 8.0)).map(visit => visit.weather) == [3, 1]
}
