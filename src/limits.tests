import ./samples { town_file }

const permit = Permit {
  ammonia: Ceilings { peak: 1.0, mean: 2.0 },
  nitrate: Ceilings { peak: 3.0, mean: 4.0 },
  total_nitrogen: Ceilings { peak: 5.0, mean: 6.0 },
}

// Returns an outflow that's clean apart from one level, by its place in the permit.
fn only(place: Int, mg_per_l: F64) -> Outflow {
  level = if place % 2 == 0 { Level { peak: mg_per_l } } else { Level { mean: mg_per_l } }
  match place / 2 {
    0 => Outflow { ammonia: level }
    1 => Outflow { nitrate: level }
    else => Outflow { total_nitrogen: level }
  }
}

test "each limit is enforced on its own level, in any weather" {
  place = each(0..6)
  limit = F64(place + 1)
  expect only(place, limit).meets(permit)
  expect not only(place, each(limit + 1e-9, -1e-9, F64.nan())).meets(permit)
  expect excess(supplied(permit), [Outflow {}, only(place, limit * 0.99)]) == 0.0
  expect excess(supplied(permit), [Outflow {}, only(place, limit)]) > 0.0
  expect excess(supplied(permit), [only(place, limit * 1.5), Outflow {}]).is_near(0.5, 0.003)
}

test "a limit that isn't supplied isn't enforced" {
  lenient = Permit { nitrate: Ceilings { peak: none, mean: 4.0 } }
  expect supplied(lenient) == [Limit { pollutant: :nitrate, measure: :mean, mg_per_l: 4.0 }]
  expect only(each(0, 1, 2, 4, 5), 1000.0).meets(lenient)
}

test "every level has to agree" {
  place = each(0..6)
  expect only(place, 10.0).agrees_with(only(place, each(9.99, 10.01)))
  expect not only(place, 10.0).agrees_with(only(place, each(9.98, 10.02, F64.nan())))
}

test "the worst of two outflows has the higher of each level" {
  place = each(0..6)
  expect only(place, 2.0).worst(only(place, 1.0)) == only(place, 2.0)
  expect only(place, 1.0).worst(only(place, 2.0)) == only(place, 2.0)
}

test "a level that isn't a number never passes" {
  expect not (excess(supplied(permit), [only(each(0..6), F64.nan()), Outflow {}]) == 0.0)
}

// What an operator might write for one pollutant, with the limits that it means if it's no mistake.
fn any_entry(pollutant: Pollutant) -> (Text, List<Limit>?) {
  measures = Measure.all.filter(_ => each(true, false))
  if measures.is_empty() { return (each("\{}", "null", "5", "[]"), none) }
  var fields = List<Text>(), meant = List<Limit>(), is_sound = true
  for measure in measures {
    value = each("5", "null", "0", `""`, "\{}")
    fields.push("\"{measure.name}\": {value}")
    meant.push(Limit { pollutant, measure, mg_per_l: 5.0 })
    is_sound = is_sound and value == "5"
  }

  ("\{{fields.join(", ")}}", if is_sound { meant } else { none })
}

test "whatever is written for a pollutant is either enforced, or refused by its name" {
  pollutant = each(Pollutant.all)
  (entry, meant) = any_entry(pollutant)

  // With a good limit beside it, the file isn't refused just for having none.
  other = if pollutant == :nitrate { Pollutant.ammonia } else { Pollutant.nitrate }
  (rest, _) = town_file.cut_bytes(`"limits_mg_per_l"`)
  written = "\"{pollutant.name}\": {entry}, \"{other.name}\": \{\"mean\": 9}"
  works = plant.parse(concat([rest, "\"limits_mg_per_l\": \{{written}}}"])) catch e {
    expect meant is none and "{e}".starts_with("\"limits_mg_per_l.{pollutant.name}")
    return
  }

  expect meant == supplied(works.limits_mg_per_l).filter(limit => limit.pollutant == pollutant)
}
