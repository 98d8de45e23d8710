const permit = Permit {
  ammonia: Ceilings { peak: 1.0, mean: 2.0 },
  nitrate: Ceilings { peak: 3.0, mean: 4.0 },
  total_nitrogen: Ceilings { peak: 5.0, mean: 6.0 },
}

// Returns an outflow that's clean apart from one level, by its place in the permit.
fn only(place: Int, mg_per_l: F64) -> Outflow {
  level = if place % 2 == 0 { Level { peak: mg_per_l } } else { Level { mean: mg_per_l } }
  match place / 2 {
    0 => Outflow { ammonia: level }
    1 => Outflow { nitrate: level }
    else => Outflow { total_nitrogen: level }
  }
}

test "each limit is enforced on its own level, in any weather" {
  place = each(0..6)
  limit = F64(place + 1)
  expect only(place, limit).meets(permit)
  expect not only(place, each(limit + 1e-9, -1e-9, F64.nan())).meets(permit)
  expect excess(supplied(permit), [Outflow {}, only(place, limit * 0.99)]) == 0.0
  expect excess(supplied(permit), [Outflow {}, only(place, limit)]) > 0.0
  expect excess(supplied(permit), [only(place, limit * 1.5), Outflow {}]).is_near(0.5, 0.003)
}

test "a limit that isn't supplied isn't enforced" {
  lenient = Permit { nitrate: Ceilings { peak: none, mean: 4.0 } }
  expect supplied(lenient) == [Limit { pollutant: :nitrate, measure: :mean, mg_per_l: 4.0 }]
  expect only(each(0, 1, 2, 4, 5), 1000.0).meets(lenient)
}

test "every level has to agree" {
  place = each(0..6)
  expect only(place, 10.0).agrees_with(only(place, each(9.99, 10.01)))
  expect not only(place, 10.0).agrees_with(only(place, each(9.98, 10.02, F64.nan())))
}

test "the worst of two outflows has the higher of each level" {
  place = each(0..6)
  expect only(place, 2.0).worst(only(place, 1.0)) == only(place, 2.0)
  expect only(place, 1.0).worst(only(place, 2.0)) == only(place, 2.0)
}

test "a level that isn't a number never passes" {
  expect not (excess(supplied(permit), [only(each(0..6), F64.nan()), Outflow {}]) == 0.0)
}
