const town: [u8] = embed "../examples/town.json"

fn refusal(from: Str, to: Str) -> Text {
  _ = parse(town.replace(from, to)) catch e { return "{e}" }
  "accepted"
}

test "the example is read, with its defaults" {
  plant = parse(town)
  expect plant.tanks.map(tank => tank.aerated) == [false, true, true]
  expect plant.storms.map(storm => storm.days) == [1, 2]
  expect plant.dry.nitrate_mg_per_l == [0.0]
  expect plant.limits_mg_per_l.nitrate == Ceilings { peak: 8.0, mean: none }
}

test "a series is spread evenly over the day" {
  expect [0, 479, 480, 959, 960, 1439].map(minute => at_minute([1, 2, 3], minute))
    == [1, 1, 2, 2, 3, 3]
}

test refusal {
  `: 1000`, `: 0`           => `"tanks[0].volume_m3": must be from 0.000001 to 1e9`
  `: 1000`, `: 1e999`       => `"tanks[0].volume_m3": is out of range`
  `: 1000`, `: "NaN"`       => `"tanks[0].volume_m3": must be from 0.000001 to 1e9`
  `: 800`, `: -1`           => `"recycle_m3_per_hour": must be 0, or from 0.000001 to 1e9`
  `: 30,`, `: 30.5,`        => `"blower.min_run_minutes": must be a whole number`
  `: 20 `, `: 0 `           => `"blower.min_rest_minutes": must be 1 to 1440`
  `"days": 2`, `"days": 0`  => `"storms[1].days": must be at least 1`
  `[1]`, `[]`               => `"storms[1].inflow.nitrate_mg_per_l": needs a count that divides 1440`
  `[28, 26, `, `[`          => "accepted"
  `[28, `, `[`              => `"dry.ammonia_mg_per_l": needs a count that divides 1440`
  `: 8 `, `: 8, "peak": 9 ` => `"limits_mg_per_l.nitrate.peak": appears twice`
  `0.36`, `-0.36`           => "accepted"
}

test "a misspelled limit and a day without flow are refused" {
  expect refusal("total_nitrogen", "total_nitrogn").ends_with("Did you mean total_nitrogen?")
  expect refusal("[620, 660, 920, 840, 880, 800]", "[0]")
    == `"storms[1].inflow": needs some flow during the day`
}

test "a plant needs a tank and a limit" {
  expect parse(`{"tanks":[]}`) fails json.Error { path: "tanks", .. }
  expect parse(`{"limits_mg_per_l":{"ammonia":{}}}`) fails json.Error {
    path: "limits_mg_per_l",
    ..,
  }
}
